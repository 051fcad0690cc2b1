// Gives each place a short label that suggests its name.
import unicode
import ./braille { Cell, Code, alphabet }
import ./store { Place }

pub data Label { text: Text, cells: List<Cell> }

// Spelled out, so that speech software says "B A" and doesn't try to pronounce it.
pub fn Label.spoken(self) -> Text {
  spaced = @text.chars.map(c => if c.is_digit() { "{c}" } else { "{c} " }).join("")
  spaced.trim().upper_ascii()
}

// A longer number in a name is more likely a year or a stock code than a sign over an aisle.
const longest_number = 3

// Returns a label for each place, in the same order.
pub fn assign(places: [Place], code: Code) -> List<Label> {
  claim if succeeds { result.size == places.size }

  // It's the cells that have to differ, since they're all that a finger can tell.
  claim if succeeds {
    every i in 0..result.size {
      every j in 0..i { result[i].cells != result[j].cells }
    }
  }

  var labels = List<Label>(), taken = Set<List<Cell>>()
  for place in places {
    invariant every label in labels { taken.has(label.cells) }

    free = first_free(wishes(place), taken, code)
    taken.add(free.cells)
    labels.push(free)
  }

  labels
}

fn first_free(wishes: [Text], taken: Set<List<Cell>>, code: Code) -> Label {
  claim if succeeds { not taken.has(result.cells) }

  var attempt = 0
  loop {
    text = if attempt < wishes.size { wishes[attempt] } else { nth_spare(attempt - wishes.size) }
    cells = code.spell(text)
    if not taken.has(cells) { return Label { text, cells } }
    attempt += 1
  }
}

// The labels that would suit a place, best first: "Aisle 7" is 7, "Checkout 2" is c2, "Fish
// counter" is fc and "Bakery" is ba. A lone letter is too easily taken for part of a texture.
fn wishes(place: Place) -> List<Text> {
  name = unicode.nfd(place.name).lower_ascii()
  letters = name.chars.filter(c => c is 'a'..='z')
  initials = name.words().filter_map(word => word.chars.first_where(c => c is 'a'..='z'))
  initial = letters.first() else Char(place.kind.name[0])

  var found = List<Text>()
  numbers = unicode.split_where(name, c => not c.is_digit())
  if numbers.first_where(digits => 1 <= digits.size <= longest_number) is some(number) {
    if place.kind is :aisle { found.push(number) }
    found.push("{initial}{number}")
  }

  for others in [initials, letters] {
    for at in 1..others.size { found.push("{initial}{others[at]}") }
  }

  for letter in alphabet.chars { found.push("{initial}{letter}") }
  found
}

// Counts aa, ab, … zz, aaa and so on, without end.
fn nth_spare(n: Int) -> Text {
  var text = "", left = n + alphabet.size + 1
  while left > 0 {
    text = "{Char(alphabet[(left - 1) % alphabet.size])}{text}"
    left = (left - 1) / alphabet.size
  }

  text
}
