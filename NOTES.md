# Notes

## Open questions
- Should a message always give the file's own line? It's too low if an ignored heading in the store's list
  begins or ends with a line break, and any two headings are the same. With `"notes⏎",notes` among the
  headings, a mistake on line 3 is said to be on line 2. That looks like a slip, but mending it would change
  a message, so for now columns.stet keeps it.

## Rules that must always hold
The sheets keep these with or without a trail.

1. Braille is always the size that my fingers know, however big the store or small the paper.
2. Two raised marks that aren't joined are never closer than the minimum gap. A line of braille counts as
   one mark, so the gap is kept around it and not between its dots.
3. No two places or discs share a label, and each label on the map heads exactly one entry in the key. The
   same cells may still turn up in an entry's words, as in "aisle 7".
4. A place's label is inside its own fixture, or outside its own door, and the key says which place it is.
5. If I can walk between two things in the store, the map has a walkway between them for my finger,
   whatever the order of my list.
6. The aisles come in the same order on the map as in the store.
7. Departments that touch never feel the same.
8. The wall breaks at each door and nowhere else, and the doors come in their real order.
9. Each "From left to right" or "From front to back" sentence names the aisles in an order that I'd really
   pass them, along one straight line. Any two aisles that run the same way and stand side by side share
   one of those sentences.
10. If the description gives me a walkway, nothing stands in it before the thing that it names.
11. What I'm told is on a fixture's side is never measured from a face that looks straight at that same
    fixture.
12. A run never removes a file that an earlier run didn't save, or whose name no run saves. The one limit
    is a file that arrives during the save itself.
13. No column that I filled in is dropped from the store's list without my being told, except my notes.
14. A route never sends me through anything, or through a gap or a door under 60 cm.
15. Following the steps exactly takes me to every stop, the checkout and the way out, and the trail goes
    the same way.
16. I only ever pay at a checkout counter.
17. The map and both keys number the stops as route.txt does. The keys give every stop with its place, and
    a disc has the number of the first stop that's made there. A disc that's only for the checkout has none.
18. A stop's label is on the open floor, just above its disc and to the right, on the same sheet. Every
    part of it is nearer to that disc than to any other, even one on the next sheet.

## Other rules that a user would notice
### The lists and the folder
- Columns that are ignored in the store's list may share a heading, but a known heading can't be repeated.
  The braille table's other columns are all ignored.
- A blank row is skipped however many cells it has. One above the headings is refused, unless it's an
  empty line.
- The numbers in a corners cell are parted by ordinary spaces or tabs, and only those are ignored around a
  cell of the braille table.
- A column that would be lost is reported before any other mistake in the list, unless the file can't
  be split into cells at all, as with a stray quotation mark.
- No length may be over 10,000 metres.
- Departments' names are matched whatever their case. A door's department is ignored.
- A run of spaces inside a name counts as one, in the store's list and the shopping list.
- The output folder's parent has to exist.

### The map
- All the floor that's left free of fixtures is where I'd walk.
- The list is refused if squaring off would push a side out by a metre or more, or close a way past it, or
  fill in a metre or more of a dead end that's as wide as a walkway. That's measured to the nearest 5 cm,
  and even where the dead end can't be reached.
- A diagonal aisle's steps are drawn as they're listed, each with room for a label.
- Lining up removes notches of up to 20 cm, but a squared-off fixture keeps its narrow slits, since they
  may be wider in the store.
- No gap between places is ever closed, however narrow. A walkway is measured from left to right, or from
  front to back, and is drawn at least twice the minimum gap wide. So is every gap beside or inside a
  squared-off fixture, since it may be one.
- Each fixture grows to hold its label and a patch of texture. A store that then doesn't fit is cut into
  rows and columns of sheets, along walkways where it can be.
- There are seven textures, so a larger store uses some for several departments. Touching at a corner
  counts as touching. The search for them can refuse a store that seven would do for.

### Braille and labels
- Braille has dots 1.4 mm across, and lines 10 mm apart, or more if the gap needs it. It has no
  capitals or contractions. A character that's missing from the table is refused, and not skipped.
- A letter that could be read as a digit gets the letter sign after a number, even with punctuation
  between them, as in "3.a" or "4-b".
- The program's own words are English. The sheets have no print, since print would swell too.
- A numbered aisle is labelled with its number, and anything else with its initial and its number,
  or with two letters. Where two places want one label, the first in the list gets it.

### The description
- Where two squared shapes leave under 60 cm, but the listed outlines are nowhere that close, the gap is
  called "a slanted walkway of at least 0.6 metres".
- "From left to right" is about the aisles that are overall at least as deep as they're wide. A row
  is all of those that one line parallel to the front wall goes through, in the order that it first
  meets them. It goes by the squared-off shapes at real size, and a line along an aisle's very edge
  isn't a row. Each row of two or more gets a sentence, front row first, unless its aisles are all in
  a longer row or an earlier one. So an aisle may be in several. "From front to back" follows, and
  does the same for the wider aisles, leftmost row first.
- Aisles that share a name are still separate aisles, so two rows may read the same.

### A trip
- A list of nothing but checkouts isn't empty: I go in, pay and leave. A name that a checkout shares with
  another kind of place means the checkout.
- If only some of the checkouts on my list can be reached, I pay at one of those.
- Any door can be a stop, even one under 60 cm, since I only stand at it. A store whose exits are all too
  narrow or out of reach is refused, and I'm not sent back to an entrance.
- Where I'd stand on a half centimetre, that's rounded toward the left wall or the front. My middle is
  never beyond the ends of the side that I stand at.
- I never go out and in again. Where entrances lead to separate parts of the floor, "the longest side that
  I can get to" is judged from the entrance that I use. If each stop can be reached, but not all from one
  entrance, the refusal quotes the first that can't be reached along with those before it.
- Refusals come in this order: an empty list, an unknown name, no way in, a stop, the checkout, no way out.
- Turning to face the way out is free.
- With over 12 stops, the order is my list's or else always the nearest stop next, whichever is shorter.
- A step passes a fixture if I walk some way alongside it, a metre or less from my middle, even if it's
  behind another. It's named once for each hand, where I first draw level, and the nearer comes first.
- The trail starts and ends just inside the doors, and doesn't show which way I go. Its discs are 6 mm
  across. Stretches on one line are drawn as one, and stops at one spot share a disc. Lining up can also
  merge those that are within 20 cm of each other.
- An entry under "Stops" in a key names all the stops at its disc, even one that I come back for later,
  as in "Stop 1, Jars, and stop 2, Cans". It names no map sheet.
