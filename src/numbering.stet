// Reads the stops' numbers back from the finished sheets, and holds them up against the walk. It
// takes any label that isn't a place's to be a stop's.
import ./braille { Cell }
import ./geometry { Point, Rect, squared_distance }
import ./key_reader { Reading }
import ./labels { Label }
import ./mosaic { Mosaic, Tile }
import ./sheet { Sheet, Writing }
import ./store { Store }
import ./trail { Stop }

pub type Fault = wrong_count | label_astray(stop: Int) | wrong_entry(stop: Int)

data Found { line: Writing, tile: Tile }

pub fn find_fault(
  stops: [Stop],
  store: Store,
  place_labels: [Label],
  sheets: [Sheet],
  mosaic: Mosaic,
  key: [Reading],
) -> Fault? {
  of_places = Set.of(place_labels.map(label => label.cells))
  on_map = other_labels(of_places, sheets, mosaic)
  entries = key.filter(entry => entry.symbol is :label(cells) and not of_places.has(cells))
  discs = stops.group_by(stop => mosaic.trail_corners[stop.corner]).entry_list()
  if on_map.size != discs.size or entries.size != discs.size { return :wrong_count }

  for at, disc in discs {
    number = disc.value[0].number
    label = on_map.first_where(found => found.number() == number) else return :label_astray(number)
    if not label.is_beside(disc.key, mosaic) { return :label_astray(number) }

    words = disc.value.map(stop => "{stop.number}, {store.places[stop.place].name}")
    if entries[at].symbol != :label(label.line.cells)
        or not entries[at].says("Stop {words.join(", and stop ")}") {
      return :wrong_entry(number)
    }
  }

  none
}

fn other_labels(known: Set<List<Cell>>, sheets: [Sheet], mosaic: Mosaic) -> List<Found> {
  var found = List<Found>()
  for at, sheet in sheets {
    for line in sheet.writing {
      if line.is_label and not known.has(line.cells) {
        found.push(Found { line, tile: mosaic.tiles[at] })
      }
    }
  }

  found
}

const letters = ascii_set(braille.alphabet)

fn Found.number(self) -> Int? { @line.text.trim_chars(letters).to_int() }

// It's on the open floor of the disc's own sheet, and all of it is nearer that disc than any other.
fn Found.is_beside(self, disc: Point, mosaic: Mosaic) -> Bool {
  box = @tile.locate(@line.bounds())
  @tile.floor.holds(box)
    and @tile.floor.holds(disc.bounds())
    and not mosaic.outlines.any(sides => @tile.has_inside(sides, @line.bounds()))
    and mosaic.stops.all(other => other == disc or is_nearer(box, disc, other))
}

// What's nearer to one point lies on one side of a straight line, so the corners settle it.
fn is_nearer(box: Rect, own: Point, other: Point) -> Bool {
  [box.x.low, box.x.high].all(x => [box.y.low, box.y.high].all(y => {
    squared_distance(Point { x, y }, own) < squared_distance(Point { x, y }, other)
  }))
}
