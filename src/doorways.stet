// Follows each outside wall of the finished map, and finds the store's doors in its breaks.
import ./geometry { Point, Rect, Segment, Span, joined }
import ./labels { Label }
import ./mosaic { Mosaic }
import ./store { Kind, Side, Store }

// Where each of this wall's doors is in the mosaic, by its position in the store's list. Returns
// none unless the wall breaks just where it has doors, and each has its label and arrow outside.
pub fn find_in(side: Side, store: Store, labels: [Label], mosaic: Mosaic) -> Map<Size, Rect>? {
  (real_wall, wall) =
    (Wall { side, line: side.of(store.floor) }, Wall { side, line: side.of(mosaic.floor) })
  var doors = Map<Size, Span>()
  for at, place in store.places {
    opening = place.region.bounds()
    if place.kind.is_door and real_wall.line.holds(opening) {
      doors[at] = real_wall.span_of(opening)
    }
  }

  // Doors that touch share a break.
  real_breaks = joined(doors.values())
  breaks = wall.breaks(mosaic.walls)
  if real_breaks.map(span => real_wall.corners_at(span))
      != breaks.map(span => wall.corners_at(span)) {
    return none
  }

  var found = Map<Size, Rect>()
  for at, door in doors {
    number =
      real_breaks.find_where(span => span.holds(door)) else panic("the doors made the breaks")
    (real, drawn) = (real_breaks[number], breaks[number])
    boxes = try mosaic.labels.get(labels[at].cells)
    for box in boxes {
      is_outside = wall.distance_out(Point { x: box.x.middle(), y: box.y.middle() }) > 0
      is_at_break = is_outside and drawn.holds(wall.span_of(box))
      if not is_at_break or wall.kind_shown(box, mosaic.arrows) != store.places[at].kind {
        return none
      }
    }

    // Only their labels show where two doors in one break meet.
    labelled = wall.span_of(Rect.around(boxes))
    span = Span {
      low: if door.low == real.low { drawn.low } else { labelled.low },
      high: if door.high == real.high { drawn.high } else { labelled.high },
    }

    found[at] = Rect.on(side.axis, wall.line.along(side.axis), span)
  }

  found
}

data Wall { side: Side, line: Rect }

fn Wall.span_of(self, rect: Rect) -> Span { rect.along(@side.axis.other()) }

// Whether the span reaches the wall's first corner, and its second.
fn Wall.corners_at(self, span: Span) -> (Bool, Bool) {
  whole = @span_of(@line)
  (span.low == whole.low, span.high == whole.high)
}

// It's negative for a point on the store's side of the wall.
fn Wall.distance_out(self, point: Point) -> Int {
  beyond = point.along(@side.axis) - @line.along(@side.axis).low
  if @side.is_high { beyond } else { -beyond }
}

// The stretches of this wall that none of the strokes covers.
fn Wall.breaks(self, strokes: [Rect]) -> List<Span> {
  whole = @span_of(@line)
  var found = List<Span>(), reached = whole.low
  for solid in joined(
    strokes.filter(stroke => @line.holds(stroke)).map(stroke => @span_of(stroke))
  ) {
    if reached < solid.low { found.push(Span { low: reached, high: solid.low }) }
    reached = solid.high
  }

  if reached < whole.high { found.push(Span { low: reached, high: whole.high }) }
  found
}

// The kind of door that the arrowhead by this label shows. A plain door has no arrowhead.
fn Wall.kind_shown(self, label: Rect, arrows: [Segment]) -> Kind? {
  barbs = arrows.filter(barb => {
    @distance_out(barb.from) >= 0 and @span_of(barb.bounds()).overlaps(@span_of(label))
  })

  if barbs.is_empty() { return :door }
  [first, second] = barbs else return none
  if first.to != second.to { return none }
  if @distance_out(first.to) < @distance_out(first.from) { :entrance } else { :exit }
}
