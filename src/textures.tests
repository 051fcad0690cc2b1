import ./geometry { Rect }
import ./region { Region }

// A block of square counters, each of which touches up to eight others.
fn patchwork(columns: Int, departments: [Size]) -> Store {
  places = List.filled_by(departments.size, at => Place {
    kind: :counter,
    name: "Counter",
    department: departments[at],
    sides: [],
    region: Region.of([Rect.at(at % columns, at / columns, 1, 1)]),
  })

  names = List.filled_by((departments.max() else 0) + 1, at => "Department {at}")
  Store { name: "Shop", floor: Rect.at(0, 0, 99, 99), departments: names, places }
}

test "seven departments all get their own texture" {
  expect Set.of(assign(patchwork(7, [0, 1, 2, 3, 4, 5, 6]))).size == 7
}

test "a hundred departments share them, but never with a neighbour" {
  textures = assign(patchwork(10, List.filled_by(100, at => at)))
  for a in 0..100 {
    for b in 0..a {
      if (a % 10 - b % 10).abs() <= 1 and a / 10 - b / 10 <= 1 { expect textures[a] != textures[b] }
    }
  }
}

test "two groups that all touch across, but not within, are still given textures" {
  var contacts = List<Contact>()
  for a in 0..8 {
    for b in 8..16 { contacts.extend([Contact { a, b }, Contact { a: b, b: a }]) }
  }

  expect choose(16, contacts, wants_variety: false) is not none
}

test "eight departments that all touch each other are refused" {
  var departments = List<Size>()
  for a in 0..8 {
    for b in 0..a { departments.extend([a, b]) }
  }

  expect assign(patchwork(2, departments)) fails Problem { .. }
}
