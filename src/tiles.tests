// A square floor of tiles, with aisles of any shape and some doors. Tests read their answers off
// its tiles, so they share no geometry with the code.
import random
import ./geometry { Point, Rect, Segment }
import ./region { Region }
import ./store { Kind, Place, Store }

// A door is the tiles just outside the floor that it opens onto.
pub data TiledFloor { aisles: List<List<Tile>>, doors: List<List<Tile>> }

pub data Tile { x: Int, y: Int }

pub const tiles_across = 10

// Each aisle wanders in a few straight legs, which makes boxes, Ls, Us, steps and hooks.
pub fn TiledFloor.new(seed: Int) -> TiledFloor {
  var rng = random.new(seed), aisles = List<List<Tile>>()
  for _ in 0..rng.between(2, 16) {
    var tile = Tile { x: rng.below(tiles_across), y: rng.below(tiles_across) }
    if aisles.any(other => other.has(tile)) { continue }

    var tiles: List<Tile> = [tile]
    for _ in 0..rng.between(1, 5) {
      (across, along) = [(1, 0), (-1, 0), (0, 1), (0, -1)][rng.below(4)]
      for _ in 0..rng.between(1, 6) {
        next = Tile { x: tile.x + across, y: tile.y + along }
        is_inside = 0 <= next.x < tiles_across and 0 <= next.y < tiles_across
        if not is_inside or aisles.any(other => other.has(next)) { break }
        tiles.push_unique(next)
        tile = next
      }
    }

    aisles.push(tiles)
  }

  var floor = TiledFloor { aisles, doors: [] }
  for _ in 0..rng.below(12) {
    (first, length) = (rng.below(tiles_across - 1), rng.between(1, 2))
    (is_in_side, beyond) = (rng.chance(0.5), if rng.chance(0.5) { -1 } else { tiles_across })
    door = List.filled_by(length, at => {
      if is_in_side { Tile { x: beyond, y: first + at } } else { Tile { x: first + at, y: beyond } }
    })

    is_clear =
      door.all(tile => floor.owner(tile) is none and floor.owner(tile.nearest_inside()) is none)
    if is_clear { floor.doors.push(door) }
  }

  floor
}

pub fn Tile.nearest_inside(self) -> Tile {
  Tile { x: @x.clamp(0, tiles_across - 1), y: @y.clamp(0, tiles_across - 1) }
}

pub fn Tile.is_inside(self) -> Bool { self == @nearest_inside() }

// The aisles and then the doors, as in the store's list.
pub fn TiledFloor.places(self) -> List<List<Tile>> { @aisles + @doors }

pub fn TiledFloor.owner(self, tile: Tile) -> Int? {
  if tile.is_inside() { return @aisles.find_where(aisle => aisle.has(tile)) }
  @aisles.size + try @doors.find_where(door => door.has(tile))
}

// A place's name is its position in the list. The size of a tile is in millimetres.
pub fn TiledFloor.store(self, size: Int = 1000) -> Store {
  floor = Rect.at(0, 0, tiles_across * size, tiles_across * size)
  var places = List<Place>()
  for at, tiles in @places() {
    boxes = tiles.map(tile => Rect.at(tile.x * size, tile.y * size, size, size))
    (kind, region) = if at < @aisles.size {
      (Kind.aisle, Region.of(boxes))
    } else {
      opening = Rect.around(boxes).shared_with(floor) else panic("a door is next to the floor")
      ([Kind.entrance, :exit, :door][at % 3], Region.line(opening))
    }

    sides = region.outline().map(side => Segment {
      from: Point { x: side.x.low, y: side.y.low },
      to: Point { x: side.x.high, y: side.y.high },
    })

    places.push(Place { kind, name: "{at}", department: none, sides, region })
  }

  Store { name: "Shop", floor, departments: [], places }
}
