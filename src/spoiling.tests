// Helpers for the tests that spoil a finished atlas, to see that its inspection notices.
import ./atlas { Atlas }
import ./inspection { Fault, find_fault }
import ./samples { english }
import ./sheet { Sheet }
import ./store { Store }
import ./trail { Trail }

// Holds the atlas up against a store and a trail, which needn't be those that it was made from.
pub fn inspect(made: Atlas, store: Store, trail: Trail = Trail {}, gap: Int = 30) -> Fault? {
  find_fault(store, made.legend.labels, made.drawing, made.key_sheets, english(), gap, trail)
}

// The position of the line of braille that has this text.
pub fn line_of(sheet: Sheet, text: Str) -> Size {
  sheet.writing.find_where(line => line.text == text) else panic("{text} is on the sheet")
}
