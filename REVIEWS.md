# Reviews

## 2027-01-07, at d919fbc
Two bugs were found. Both need unusual input. Every run below uses examples/english.csv.

### Bugs, worst first
**1. You're told to pay at something that isn't a checkout.** The shopping list is `Bread` and
`Checkout`, and the store is:

    kind,name,x,y,width,depth
    store,Shop,0,0,12,10
    entrance,Way in,1,0,1,0
    aisle,Bread,1,3,1,3
    aisle,Checkout,3,1,1,2
    counter,Checkout,9,6,1,2

- Right answer: pay at the counter, label C E, on a route of 27.8 metres, as happens when the list is
  just `Bread`. README.md says that a checkout is a counter, and NOTES.md that "a name that a checkout
  shares with another kind of place means the checkout".
- What it did: it exited with 0, and gave a route of 10.8 metres with "Pay here: Checkout, label C H".
  That's the shelving, and the route never goes to the counter.
- If the aisle's row is `exit,Checkout,3,0,1,0` instead, you're told to pay at the exit door.
- With `obstacle,Wall,7,0,0.2,10` added, the counter can't be reached, so the list should be refused.
  It gave the same 10.8 metre route.

**2. A file that no run saved is removed.** Save the example market to `out`, and keep a copy with
`cp out/map-1.svg out/map-01.svg`. Then save another store to `out`.

- Right answer: exit with 3 and leave the folder alone, as happens when the copy is called map-2.svg.
  Rule 12 in NOTES.md is "a run never removes a file that an earlier run didn't save", and no run saves
  a map-01.svg.
- What it did: it exited with 0, and deleted the copy without a word. A key-001.svg goes the same way.

### For the owner to decide
These follow the rules as they're written, but could hurt a user. The small stores have the first three
lines of the one above, and a `corners` column where they need it.

1. **Should a stop's disc be on the same sheet as its place?** In the example trip on A4, stop 2 is
   Aisle 3, which the key puts on map 1. Its disc is on map 2, where the nearest aisle is Aisle 4.
   Neither key says so, which bears on the second open question in NOTES.md.
2. **Should the description mention a narrow gap between two corners?** `aisle,Cans,0,4,5,1` and
   `aisle,Jars,5.3,5.3,6.7,1` bar the whole store, but for 42 cm from corner to corner. The sheet leaves
   7 mm there, where a walkway needs only 6, and the description mentions no narrow gap. So nothing
   tells you that you can't get through.
3. **Should a route use a slanted walkway?** Fixtures at `0 3; 4 3; 4.9 8; 0 8` and
   `5.1 3; 12 3; 12 8; 6 8` have a lane over a metre wide between them. A trip to
   `counter,Milk,1,9.5,2,0.5` is refused with `"Milk" can't be reached`, as if the store had no way there.
4. **Should a slanted lane be called too narrow because its sides meet somewhere else?** Fixtures at
   `3 3; 4 3; 4.9 8; 3.9 8` and `5.1 3; 7 3; 7 9; 3 9; 3 8; 6 8` leave a dead end that's over a metre
   wide and 5 deep. The description calls it "a gap of 0.2 metres, too narrow to walk through".
5. **Should route.txt say when you're facing a squared-off side?** At a triangular counter,
   `4 2; 5.4 2; 5.4 3.4`, it's "straight ahead", but the real side is a metre ahead and not 30 cm.
6. **Should a trip with no checkout say so?** If the only till is a counter called "Self checkout" or
   "Check-out", the route leaves without paying, and nothing remarks on it.
7. **Should a route.txt with your own notes in it be kept?** A later run deletes it without a word, even
   one without `--visit`.
8. **Is the wait all right when hundreds of bays share each of 12 names?** With rows of 1 metre bays,
   a list of all 12 took 13 s for 1,200 bays, 52 s for 2,400 and 168 s for 4,500, on one run each.
   With a 13th stop, the last took 4 s. It isn't counted as a bug, since such a store's list seems unlikely.

### Also tried, with nothing wrong
- About 14,500 random stores of boxes, Ls and Us, with up to 12 names on the list, against a separate
  model on a 10 cm grid. It agreed on every refusal, and on the cost of all 11,000 routes.
- About 45,000 more, to the centimetre, with round fixtures, up to 25 stops, every paper, and gaps from
  2 to 6 mm. Wherever either set gave a route, its words led to each place, and the discs' labels and
  both keys agreed with it. On a tenth, the braille and the gaps were measured in the SVG.
- 29,000 cramped stores of odd polygons, with no panic.
- Byte order marks, line endings, ragged rows, empty files, odd numbers, a name of 6,000 characters,
  circles of up to 360 corners, stores from 1 cm to 10 km, and lists read from pipes.
- An output folder that's a link, the working folder, has another map's folder inside it or has an
  emptied key.txt. Six runs at once, and a run that's killed.

## 2027-01-07, at 75fd6fc
This one looked where the last didn't: the description, good lists that are refused, doors, names,
braille tables and very long trips. It found six more bugs, of which the last three are small. The code
hasn't changed, so the two above still stand. Every run below uses examples/english.csv, and each store
begins:

    kind,name,department,x,y,width,depth,corners
    store,Shop,,0,0,12,10,
    entrance,Way in,,1,0,1,0,

### Bugs, worst first
**1. A counter's left side, which has a 2 metre walkway, is called too narrow to walk through.** Deli is
a U, with a pillar inside it, near its right arm.

    counter,Deli,,,,,,3 3; 9 3; 9 8; 8 8; 8 4; 4 4; 4 8; 3 8
    obstacle,Pillar,,7.1,6,0.5,0.5,
    aisle,Bread,,0,3,1,5,

- Right answer: on Deli's left is a walkway of 2 metres, and then Bread, as Bread's own paragraph says.
  No part of the pillar is to the left of Deli, or even of its middle.
- What it did: it exited with 0, and said of Deli, "On its left is a gap of 0.4 metres, too narrow to
  walk through, and then Pillar." That's true of the right arm's inner face, so the claims permit it, but
  nothing tells a listener that the inside is meant.

**2. Two fixtures that only touch along a slanted side are refused.** These meet in a mitred corner:

    counter,Deli,,,,,,4 4; 8 4; 7.2 4.8; 4 4.8
    counter,Fish,,,,,,8 4; 8 8; 7.2 8; 7.2 4.8

- Right answer: a map. README.md says that fixtures "may touch, but not overlap", and none of the reasons
  in NOTES.md for refusing a slanted side applies. Each counter is accepted alone.
- What it did: it exited with 1, and said "line 5: Fish is in the way of Deli", as it does for an overlap.
  That doesn't mention squaring off, or what to change.
- A join that's 1 cm askew is enough: `4 2; 5 2; 5 5.01; 4 5` and `4 5; 5 5.01; 5 8; 4 8`.
- A bevelled counter, `5 3.8; 5.4 4.2; 5.4 6; 5 6`, is accepted against the box `4,2,1,6`. List that box
  as two bays, `4,2,1,2` and `4,4,1,4`, and it's refused for closing a way, though there's none to close.

**3. An L is refused when its inner corner is measured 1 cm out.** This is the Deli from README.md, with
`11 8` changed:

    counter,Deli,,,,,,7 8; 10.99 7.99; 11 4; 12 4; 12 9; 7 9

- Right answer: an L, as with `11.01 8.01`. README.md says that a slanted side "is replaced by the box
  around it", which moves each of these by 1 cm, where NOTES.md allows up to a metre.
- What it did: it exited with 1, and said "a slanted or curved side is too long to square off".
- Of 500 such Ls, with every corner moved at random by up to 2 cm each way, 188 were refused.

**4. A no-break space isn't blank in some known columns.** End `aisle,Cans,,4,2,1,6,` with U+00A0, as a
table that's pasted from a web page may.

- Right answer: a map. NOTES.md says that a cell "that has only spaces, of any kind, is blank".
- What it did: it exited with 1, and said "give either corners, or x, y, width and depth, but not both".
- One in the x of a row with corners is refused too. One after the heading `department` gets that column
  refused as unknown, though README.md says that the spaces around a heading don't matter.

**5. Making an entrance 1 cm wider shuts you out.** Change its width to 1.21, add
`obstacle,Gate,,1.9,0.1,0.1,0.5,` and `aisle,Cans,,4,2,1,6,`, and visit Cans.

- Right answer: the 13.6 metre route that a width of 1.2 gives. NOTES.md rounds a middle on a half toward
  the left wall, so you stand at 1.6 either way, and your square just touches the gate.
- What it did: it exited with 1, and said "you can't get in".

**6. A file that arrives during a save is deleted.** Save the example trip to `out` twice, and have a
script write `out/mine.txt` as soon as the second run's `.partial-tree-of-out` appears.

- Right answer: the file is kept, by rule 12 in NOTES.md.
- What it did: it exited with 0, and the file was gone, every time. The window was only about 2 ms here,
  or 15 ms for 64 sheets, so a person is unlikely to hit it.

### For the owner to decide
1. **Should every gap that's too narrow be described, and not just the nearest thing on each side?** Aisles
   at `0 4; 5.8 4; 5.8 5; 1 5; 1 10; 0 10` and `6.2 4; 12 4; 12 10; 11 10; 11 5; 6.2 5` leave 40 cm as the
   only way to `counter,Milk,,1,9,10,1,`. The sheet leaves 7.3 mm there, which is more than a walkway needs.
   Both aisles touch Milk, so the description mentions no narrow gap. Nor does it mention a 40 cm mouth
   between two arms of one counter.
2. **Should a label be allowed to read as another place's name?** With Aisles A1 to A3 and then B1 to B3,
   Aisle B1 is labelled a1, and route.txt says "Aisle B1, label A 1". An aisle called "7 Up" takes the
   label 7 from an Aisle 7 that's listed after it.
3. **Should a disc be nearest to its own place?** In the example trip on A4, stop 3 is 30 cm from its
   place, Aisle 5, and 60 cm from Aisle 4. On map 2, its middle is 24 mm from Aisle 5 and 7 mm from Aisle 4.
4. **Should there be a way to say which side of a counter is the staff's?** Add `exit,Out,,1,10,1,0,`,
   `counter,Deli,,3,8.2,6,1,` and `aisle,Milk,,11,9,1,1,`, and visit Deli and Milk. You stop for Deli in
   the 80 cm strip between it and the back wall.

### Also tried, with nothing wrong
- About 133,000 random stores, with no panic. They had touching doors on every wall and in the corners,
  stepped fixtures with slits down to 1 cm, up to 30 departments to choose from, names of up to 60 words
  that resemble the key's own, shuffled braille tables, every paper and every gap. About 85,000 gave a map,
  14,000 of them with a route. The rest were refused for having no route, which wasn't checked.
- On 21,000 of those maps, the dots in the SVG were read back into text by the table. They spelled what
  they should, the braille key agreed with key.txt, and each label was on just the sheets that the key names.
- Names with `&`, `</title>` and `]]>` in them, which still gave well-formed SVG.
- A store of 9,000 bays (20 s), a list of over 1,080 stops (18 s, for 2,140 sheets), and a corner of the store cut
  off in 200 steps (under a second).
- An output path that's a file, a dangling link or goes through `..`, and a folder that holds a hidden
  file, a pipe, a link, or a name that isn't UTF-8. Each was refused.
