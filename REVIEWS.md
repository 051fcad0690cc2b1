# Reviews

## 2027-01-07, at d919fbc
Two bugs were found. Both need unusual input. Every run below uses examples/english.csv.

### Bugs, worst first
**1. You're told to pay at something that isn't a checkout.** The shopping list is `Bread` and
`Checkout`, and the store is:

    kind,name,x,y,width,depth
    store,Shop,0,0,12,10
    entrance,Way in,1,0,1,0
    aisle,Bread,1,3,1,3
    aisle,Checkout,3,1,1,2
    counter,Checkout,9,6,1,2

- Right answer: pay at the counter, label C E, on a route of 27.8 metres, as happens when the list is
  just `Bread`. README.md says that a checkout is a counter, and NOTES.md that "a name that a checkout
  shares with another kind of place means the checkout".
- What it did: it exited with 0, and gave a route of 10.8 metres with "Pay here: Checkout, label C H".
  That's the shelving, and the route never goes to the counter.
- If the aisle's row is `exit,Checkout,3,0,1,0` instead, you're told to pay at the exit door.
- With `obstacle,Wall,7,0,0.2,10` added, the counter can't be reached, so the list should be refused.
  It gave the same 10.8 metre route.

**2. A file that no run saved is removed.** Save the example market to `out`, and keep a copy with
`cp out/map-1.svg out/map-01.svg`. Then save another store to `out`.

- Right answer: exit with 3 and leave the folder alone, as happens when the copy is called map-2.svg.
  Rule 12 in NOTES.md is "a run never removes a file that an earlier run didn't save", and no run saves
  a map-01.svg.
- What it did: it exited with 0, and deleted the copy without a word. A key-001.svg goes the same way.

### For the owner to decide
These follow the rules as they're written, but could hurt a user. The small stores have the first three
lines of the one above, and a `corners` column where they need it.

1. **Should a stop's disc be on the same sheet as its place?** In the example trip on A4, stop 2 is
   Aisle 3, which the key puts on map 1. Its disc is on map 2, where the nearest aisle is Aisle 4.
   Neither key says so, which bears on the second open question in NOTES.md.
2. **Should the description mention a narrow gap between two corners?** `aisle,Cans,0,4,5,1` and
   `aisle,Jars,5.3,5.3,6.7,1` bar the whole store, but for 42 cm from corner to corner. The sheet leaves
   7 mm there, where a walkway needs only 6, and the description mentions no narrow gap. So nothing
   tells you that you can't get through.
3. **Should a route use a slanted walkway?** Fixtures at `0 3; 4 3; 4.9 8; 0 8` and
   `5.1 3; 12 3; 12 8; 6 8` have a lane over a metre wide between them. A trip to
   `counter,Milk,1,9.5,2,0.5` is refused with `"Milk" can't be reached`, as if the store had no way there.
4. **Should a slanted lane be called too narrow because its sides meet somewhere else?** Fixtures at
   `3 3; 4 3; 4.9 8; 3.9 8` and `5.1 3; 7 3; 7 9; 3 9; 3 8; 6 8` leave a dead end that's over a metre
   wide and 5 deep. The description calls it "a gap of 0.2 metres, too narrow to walk through".
5. **Should route.txt say when you're facing a squared-off side?** At a triangular counter,
   `4 2; 5.4 2; 5.4 3.4`, it's "straight ahead", but the real side is a metre ahead and not 30 cm.
6. **Should a trip with no checkout say so?** If the only till is a counter called "Self checkout" or
   "Check-out", the route leaves without paying, and nothing remarks on it.
7. **Should a route.txt with your own notes in it be kept?** A later run deletes it without a word, even
   one without `--visit`.
8. **Is the wait all right when hundreds of bays share each of 12 names?** With rows of 1 metre bays,
   a list of all 12 took 13 s for 1,200 bays, 52 s for 2,400 and 168 s for 4,500, on one run each.
   With a 13th stop, the last took 4 s. It isn't counted as a bug, since such a store's list seems unlikely.

### Also tried, with nothing wrong
- About 14,500 random stores of boxes, Ls and Us, with up to 12 names on the list, against a separate
  model on a 10 cm grid. It agreed on every refusal, and on the cost of all 11,000 routes.
- About 45,000 more, to the centimetre, with round fixtures, up to 25 stops, every paper, and gaps from
  2 to 6 mm. Wherever either set gave a route, its words led to each place, and the discs' labels and
  both keys agreed with it. On a tenth, the braille and the gaps were measured in the SVG.
- 29,000 cramped stores of odd polygons, with no panic.
- Byte order marks, line endings, ragged rows, empty files, odd numbers, a name of 6,000 characters,
  circles of up to 360 corners, stores from 1 cm to 10 km, and lists read from pipes.
- An output folder that's a link, the working folder, has another map's folder inside it or has an
  emptied key.txt. Six runs at once, and a run that's killed.
