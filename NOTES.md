# Notes

## Open questions about the spec
- **Is an "aisle" the shelving, or the lane beside it?** Here it's the run of shelving, and all the
  floor that's left free is walkway.
- **How big is the minimum gap?** The spec gives no number. It's 3 mm, as tactile graphics
  guidelines usually ask, and `--gap` changes it. None of the sizes has been tried on real swell
  paper, or by a blind reader.
- **What does "exactly once in the key" count?** The key's entries. The label 7 heads one entry,
  though the same cells may turn up in the words beside a label, as in "aisle 7".

## Rules that must always hold
1. Braille is always the size that my fingers know, however big the store or small the paper.
2. Two raised marks that aren't joined are never closer than the minimum gap.
3. No two places share a label, and each label on the map has exactly one entry in the key.
4. If I can walk between two things in the store, my finger can pass between them on the map.
5. The aisles come in the same order on the map as in the store.
6. Departments that touch never feel the same.
