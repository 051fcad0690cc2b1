// Saves an atlas as one folder, whole or not at all. An earlier atlas is replaced outright, since a
// sheet left over from it would have labels that the new key doesn't explain.
import file_trees
import io
import system
import ./atlas { Atlas }
import ./description
import ./directions
import ./key
import ./sheet { Sheet, is_title_of }
import ./svg
import ./words { capitalized }

pub data NotSaved { message: Text }

pub fn save(made: Atlas, folder: Path, inputs: [Path]) {
  obstacle = find_foreign_file(folder, inputs) catch e { fail NotSaved { message: e.unquoted() } }
  if obstacle is some(name) {
    fail NotSaved { message: "it holds {name}, which isn't part of a map" }
  }

  options = system.TreeOptions {
    max_total_bytes: Size.largest(),
    mode: 0o666,
    replace_target: true,
  }

  file_trees.save_tree_with(folder, options, (edit tree) => {
    add_sheets(edit tree, "map", made.drawing.sheets)
    add_sheets(edit tree, "key", made.key_sheets)
    tree.add_file("key.txt", add => add(made.key_text))
    tree.add_file("description.txt", add => add(made.description))
    if made.directions is some(text) { tree.add_file("route.txt", add => add(text)) }
  }) catch e {
    fail NotSaved { message: "{e}" }
  }
}

fn add_sheets(edit tree: file_trees.TreeWriter, kind: Str, sheets: [Sheet]) {
  for at, sheet in sheets {
    tree.add_file(sheet_name(kind, u64(at + 1)), add => add(svg.render(sheet)))
  }
}

// Sheets are numbered from 1.
fn sheet_name(kind: Str, number: u64) -> Text { "{kind}-{number}.svg" }

// Something in the folder that this program didn't write, and so mustn't remove.
fn find_foreign_file(folder: Path, inputs: [Path]) -> Text? {
  entries = io.list(folder) catch io.Error { reason: :missing, .. } { return none }
  for entry in entries {
    path: Path = "{folder}/{entry.name}"
    is_input = inputs.any(input => io.is_same_file(input, path))
    if is_input or entry.stat.kind is not :file or not is_ours(entry.name, path) {
      return entry.name
    }
  }

  none
}

// Anyone might call a file key.txt, so it also has to read like the one that's saved by that name.
fn is_ours(name: Str, path: Path) -> Bool {
  if name == "key.txt" { return key.is_plain_text(read(path)) }
  if name == "description.txt" { return description.is_description(read(path)) }
  if name == "route.txt" { return directions.is_directions(read(path)) }
  (kind, some(rest)) = name.cut('-') else return false
  digits = rest.strip_suffix(".svg") else return false
  number = digits.to_u64() else return false
  kind is "map" | "key"
    and number >= 1
    and name == sheet_name(kind, number)
    and svg.title_of(read(path)) is some(title)
    and is_title_of(title, capitalized(kind), number)
}

fn read(path: Path) -> Text { io.read(path).utf8_lossy() }
