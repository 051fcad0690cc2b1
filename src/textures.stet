// Chooses a texture for each department, so that those that touch feel different.
import ./problem { Problem }
import ./store { Place, Store }

// The easiest to tell apart come first, since a small store only uses the first few.
pub table Texture | words: Str {
  dots            | "dots"
  level_lines     | "level lines"
  grid            | "a grid"
  upright_lines   | "upright lines"
  zigzags         | "zigzags"
  crosses         | "crosses"
  slanting_lines  | "slanting lines"
}

// Two different departments that touch, even if only at a corner.
data Contact { a: Size, b: Size } where a != b

// Returns a texture for each department. None is used twice until all have been used, unless that
// leaves none for some department in a crowded store.
pub fn assign(store: Store) -> List<Texture> {
  claim if succeeds {
    every p in store.places {
      every q in store.places {
        if p.department is some(a)
            and q.department is some(b)
            and a != b
            and p.region.touches(q.region) {
          a < result.size and b < result.size and result[a] != result[b]
        }
      }
    }
  }

  contacts = contacts_among(store.places)
  count = store.departments.size
  varied = choose(count, contacts, wants_variety: true)
  varied else choose(count, contacts, wants_variety: false) else fail Problem {
    message: "so many departments touch each other that {Texture.all.size} textures weren't enough, so merge some",
  }
}

fn contact_of(p: Place, q: Place) -> Contact? {
  (a, b) = (try p.department, try q.department)
  if a != b and p.region.touches(q.region) { Contact { a, b } } else { none }
}

fn contacts_among(places: [Place]) -> List<Contact> {
  claim every p in places {
    every q in places {
      if contact_of(p, q) is some(contact) { result.has(contact) }
    }
  }

  var contacts = List<Contact>()
  for p in places {
    for q in places {
      if contact_of(p, q) is some(contact) { contacts.push_unique(contact) }
    }
  }

  contacts
}

fn choose(count: Size, contacts: [Contact], wants_variety: Bool) -> List<Texture>? {
  require every c in contacts { c.a < count and c.b < count }

  claim if result is some(textures) {
    every c in contacts {
      c.a < textures.size and c.b < textures.size and textures[c.a] != textures[c.b]
    }
  }

  var chosen = List<Texture?>.filled(count, none)
  for department in crowded_first(count, contacts) {
    invariant every c in contacts { chosen[c.a] is none or chosen[c.a] != chosen[c.b] }

    free = Texture.all.filter(texture => is_free(texture, department, contacts, chosen))
    uses =
      free.map(texture => if wants_variety { chosen.count(other => other == texture) } else { 0 })
    chosen[department] = free[try uses.find_min_by(n => n)]
  }

  chosen.map(texture => texture else panic("every department has had its turn"))
}

fn is_free(texture: Texture, department: Size, contacts: [Contact], chosen: [Texture?]) -> Bool {
  contacts.all(c => {
    (c.a != department or chosen[c.b] != texture) and (c.b != department or chosen[c.a] != texture)
  })
}

// Leaves for last the department with the fewest neighbours, and orders the rest in the same way.
// Then few of a department's neighbours can have chosen before it.
fn crowded_first(count: Size, contacts: [Contact]) -> List<Size> {
  var waiting = List.filled_by(count, department => count - 1 - department), order = List<Size>()
  var neighbours = List.filled(count, 0)
  for contact in contacts { neighbours[contact.a] += 1 }
  while waiting.find_min_by(department => neighbours[department]) is some(at) {
    last = waiting.remove(at)
    order.push(last)
    for contact in contacts {
      if contact.b == last { neighbours[contact.a] -= 1 }
    }
  }

  order.reversed()
}
