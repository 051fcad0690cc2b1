import ./geometry { Rect }
import ./region { Region }
import ./samples { english }
import ./store { Kind }

fn labels_for(kind: Kind, names: [Text]) -> List<Text> {
  region = Region.of([Rect.at(0, 0, 1, 1)])
  places = names.map(name => Place { kind, name, department: none, sides: [], region })
  assign(places, english()).map(label => label.text)
}

test "an aisle keeps the number on its sign" {
  expect labels_for(:aisle, ["Aisle 7", "12 Tea", "Aisle 7 end", "Wine 2027"])
    == ["7", "12", "a7", "wi"]
}

test "other labels come from the name" {
  expect labels_for(:counter, ["Bakery", "Bags", "Fish counter", "Checkout 2", "Éclairs", "X", "!"])
    == ["ba", "bg", "fc", "c2", "ec", "xa", "ca"]
}

test "labels grow a letter when the short ones run out" {
  labels = labels_for(:obstacle, List.filled(26 * 26 + 2, "P"))
  expect Set.of(labels).size == labels.size
  expect labels[26] == "aa" and labels.last_items(3) == ["zz", "aaa", "aab"]
}
