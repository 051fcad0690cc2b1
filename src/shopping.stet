// Reads a shopping list, and finds the places in the store that its names stand for.
import unicode
import ./problem { Problem }
import ./store { Place, Store }

// A name as the list has it, and the positions of the places that it stands for. Any one will do.
pub data Errand { name: Text, places: List<Size> }

// Both are in the list's order, without repeats.
pub data ShoppingList { stops: List<Errand>, checkouts: List<Errand> }

pub fn is_checkout(place: Place) -> Bool {
  claim if result { place.kind is :counter }

  place.kind is :counter and unicode.name_key(place.name).starts_with("checkout")
}

pub fn ShoppingList.read(text: Str, store: Store) -> ShoppingList {
  claim if succeeds { result.has_only_real_checkouts(store) }

  var named = Map<Text, List<Size>>()
  for at, place in store.places { named.get_or_insert(key_of(place.name), []).push(at) }

  var list = ShoppingList { stops: [], checkouts: [] }, seen = Set<Text>()
  for line in text.lines() {
    (name, key) = (unicode.trim(line), key_of(line))
    if name.is_empty() or not seen.add(key) { continue }

    places = named.get(key)
      else fail Problem { message: "the store has no place called \"{name}\"" }
    checkouts = places.filter(at => is_checkout(store.places[at]))
    if checkouts.is_empty() {
      list.stops.push(Errand { name, places })
    } else {
      list.checkouts.push(Errand { name, places: checkouts })
    }
  }

  if seen.is_empty() { fail Problem { message: "the shopping list is empty" } }
  list
}

// The store's names have had their spaces evened out, so one that's copied from its file must too.
fn key_of(name: Str) -> Text { unicode.name_key(unicode.words(name).join(" ")) }

// The checkouts that you'd pay at: those on the list, or else all that the store has.
pub fn ShoppingList.places_to_pay(self, store: Store) -> List<Size> {
  claim if @has_only_real_checkouts(store) {
    every at in result { is_checkout_at(at, store) }
  }

  if @checkouts.is_empty() { return store.positions_where(place => is_checkout(place)) }
  @checkouts.flat_map(errand => errand.places)
}

spec fn ShoppingList.has_only_real_checkouts(self, store: Store) -> Bool {
  every errand in @checkouts {
    every at in errand.places { is_checkout_at(at, store) }
  }
}

spec fn is_checkout_at(at: Int, store: Store) -> Bool {
  0 <= at < store.places.size and is_checkout(store.places[at])
}
