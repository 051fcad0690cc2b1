// Numbers the trail's discs. A signpost is the label beside a disc, and the stops that it stands
// for.
import ./braille { Code }
import ./geometry { Point, Rect }
import ./labels { Label }
import ./sheet { Ink, MinimumGap }
import ./trail { Stop, Trail }

// The stops are in walking order, and the label has the number of the first.
pub data Signpost { disc: Point, stops: List<Stop>, label: Label }

// In walking order. The trail has to be lined up already, since that can bring two stops together.
pub fn assign(trail: Trail, place_labels: [Label], code: Code) -> List<Signpost> {
  prefix = prefix_unlike(place_labels)
  trail.stops.group_by(stop => trail.corners[stop.corner]).map((disc, stops) => {
    text = "{prefix}{stops[0].number}"
    Signpost { disc, stops, label: Label { text, cells: code.spell(text) } }
  })
}

// A bare number is an aisle's label, and s4 may be Stall 4's. No place has two letters and a
// number.
fn prefix_unlike(place_labels: [Label]) -> Text {
  is_taken = place_labels.any(label => label.text.strip_prefix("s")?.to_u64() is not none)
  if is_taken { "st" } else { "s" }
}

// The paper that the label takes, measured from the middle of its disc, with y toward the back. Set
// diagonally, it's clear of the trail whichever ways that leaves the disc.
pub fn Signpost.label_box(self, gap: MinimumGap) -> Rect {
  corner = Point { x: Ink.bead.radius() + gap, y: Ink.stop.radius() + gap }
  braille.bounds_of(corner, @label.cells.size)
}

// The paper around a label's box that no other disc may have its middle inside.
pub fn territory_of(box: Rect) -> Rect {
  require box.x.low >= 0 and box.y.low >= 0

  box.grown((box.x.high * box.x.high + box.y.high * box.y.high).isqrt() + 1)
}
