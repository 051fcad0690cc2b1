// Numbers the trail's discs. A signpost is the label beside a disc, and the stops that it stands
// for.
import ./braille { Code }
import ./geometry { Point, Rect }
import ./labels { Label }
import ./sheet { Ink, MinimumGap }
import ./trail { Stop, Trail }

// The stops are in walking order, and the label has the number of the first.
pub data Signpost { disc: Point, stops: List<Stop>, label: Label }

// In walking order. The trail has to be lined up already, since that can bring two stops together.
pub fn assign(trail: Trail, place_labels: [Label], code: Code) -> List<Signpost> {
  // Every stop is on a signpost at its own disc, and no disc has two.
  claim if succeeds {
    every stop in trail.stops {
      any sign in result {
        sign.disc == trail.corners[stop.corner] and sign.stops.has(stop)
      }
    }
  }

  claim if succeeds {
    every j in 0..result.size {
      every i in 0..j { result[i].disc != result[j].disc }
    }
  }

  // A signpost has just the stops that are made at its disc, in order, and the first one's number.
  claim if succeeds {
    every sign in result {
      sign.stops == trail.stops.filter(stop => trail.corners[stop.corner] == sign.disc)
        and sign.stops.size > 0
        and (sign.label.text == "s{sign.stops[0].number}"
          or sign.label.text == "st{sign.stops[0].number}")
    }
  }

  prefix = prefix_unlike(place_labels)
  trail.stops.group_by(stop => trail.corners[stop.corner]).map((disc, stops) => {
    text = "{prefix}{stops[0].number}"
    Signpost { disc, stops, label: Label { text, cells: code.spell(text) } }
  })
}

// A bare number is an aisle's label, and s4 may be Stall 4's. No place has two letters and a
// number.
fn prefix_unlike(place_labels: [Label]) -> Text {
  is_taken = place_labels.any(label => label.text.strip_prefix("s")?.to_u64() is not none)
  if is_taken { "st" } else { "s" }
}

// The paper that the label takes, measured from the middle of its disc, with y toward the back. Set
// diagonally, it's clear of the trail whichever ways that leaves the disc.
pub fn Signpost.label_box(self, gap: MinimumGap) -> Rect {
  corner = Point { x: Ink.bead.radius() + gap, y: Ink.stop.radius() + gap }
  braille.bounds_of(corner, @label.cells.size)
}

// The paper around a label's box that no other disc may have its middle inside.
pub fn territory_of(box: Rect) -> Rect {
  require box.x.low >= 0 and box.y.low >= 0

  // Wherever a finger is on the label, its own disc is nearer than one that isn't inside.
  claim every finger: Point {
    every other: Point {
      if box.holds(finger.bounds()) and not result.overlaps(other.bounds()) {
        squared(finger.x) + squared(finger.y)
          < squared(other.x - finger.x) + squared(other.y - finger.y)
      }
    }
  }

  reach = (box.x.high * box.x.high + box.y.high * box.y.high).isqrt() + 1

  // No part of the label is farther to the right of its disc than the far corner is.
  prove every x in 0..=box.x.high { squared(x) <= squared(box.x.high) }

  // Nor is any farther back, so all of it is within reach.
  prove every y in 0..=box.y.high { squared(y) <= squared(box.y.high) }

  // Another disc is out of reach, going by just one of the axes.
  prove every apart: Int {
    if apart >= reach or apart <= -reach { squared(apart) >= squared(reach) }
  }

  box.grown(reach)
}

spec fn squared(length: Int) -> Int {
  claim result >= 0

  length * length
}
