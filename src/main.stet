// raised-map STORE BRAILLE --out FOLDER [--visit LIST]
//
// Reads the two lists, and saves the map, its key and the description in one folder. With a
// shopping list, it also plans a route, and saves its steps.
import cli
import io
import system
import ./atlas { Atlas }
import ./braille { Code }
import ./directions
import ./folder
import ./listing
import ./problem { Problem }
import ./route { Route }
import ./sheet { MinimumGap, Paper, Sheet }
import ./shopping { ShoppingList }

type Millimetres = Decimal(1) where 2 <= it <= 6, "must be from 2 to 6 millimetres"

// Makes a store map for swell paper, with a braille key and a description for speech software.
data Options {
  store: cli.File,       // the store's aisles, counters and doors, as CSV
  braille: cli.File,     // the table of braille cells, as CSV
  out: cli.File,         // the folder to save them in
  paper: Paper = :a4,    // the size of the sheets
  gap: Millimetres = 3,  // the least space between raised marks, in millimetres
  visit: cli.File?,      // a shopping list to plan a route for, with a place on each line
}

Options is cli.Cli {
  store as "STORE",
  braille as "BRAILLE",
  out as "-o --out FOLDER",
  paper as "--paper",
  gap as "--gap MM",
  visit as "--visit LIST"
}

// Each holds the message for the user.
type Failure = no_map(Text) | not_read(Text) | not_saved(Text)

fn read_input<T: Owned>(file: cli.File, parse: fn(Str) -> T fails Problem) -> T {
  text = io.read_text(file.path()) catch e { fail Failure.not_read(e.unquoted()) }
  parse(text) catch e { fail Failure.no_map("{file.text()}: {e.message}") }
}

fn run(options: Options) {
  store = read_input(options.store, text => listing.read_store(text))
  code = read_input(options.braille, text => Code.read(text))
  var inputs: List<Path> = [options.store.path(), options.braille.path()], route: Route? = none
  if options.visit is some(list) {
    inputs.push(list.path())
    route = read_input(list, text => Route.plan(store, ShoppingList.read(text, store)))
  }

  made = Atlas.new(store, code, options.paper, MinimumGap(options.gap.units), route) catch e {
    fail Failure.no_map(e.message)
  }

  folder.save(made, options.out.path(), inputs) catch e {
    fail Failure.not_saved("couldn't save to {options.out.text()}: {e.message}")
  }

  sheets = "{counted(made.drawing.sheets, "map")}, {counted(made.key_sheets, "key")}"
  if route is some(walk) {
    Console.print("Saved {sheets}, key.txt, description.txt and route.txt.")
    Console.print(directions.summary(walk, store))
  } else {
    Console.print("Saved {sheets}, key.txt and description.txt.")
  }
}

fn counted(sheets: [Sheet], kind: Str) -> Text {
  sheets.size.with_noun("{kind} sheet", "{kind} sheets")
}

fn main() -> u8 {
  options = cli.read<Options>("raised-map") catch e { return cli.report(e) }
  run(options) catch failure {
    return match failure {
      :no_map(message) => report(1, message)
      :not_read(message) => report(2, message)
      :not_saved(message) => report(3, message)
    }
  }

  0
}

fn report(exit_code: u8, message: Str) -> u8 {
  io.report(exit_code, "raised-map: {system.unquoted_line(message)}")
}
