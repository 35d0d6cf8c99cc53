# Notes

## Open questions
None.

## Rules that must always hold
1. No collection loses or changes an object that I can still reach, even if an extension linked it in without reporting the write. So exposing or lending an old object takes effect before the extension can touch it, and a write during a loan is safe both before and after the return.
2. A full collection leaves exactly what the roots and the open loans reach, whatever the objects' ages or protection.
3. An object never moves, and never shares its memory with another.
4. A young collection skips the old objects that I haven't written to, and rescans every exposed object that an old one reaches.
5. The ranking charges each type for just the rescans of its exposed objects, with the costliest first.
6. An object that's exposed for life is never protected again, and one with an open loan is neither protected nor reclaimed. One that was only lent is protected by the first collection that it survives with no loan open and no link to a reclaimed object.
7. A returned loan never touches an object again.
8. A copy gives the destination's run what the source's run held, however the two overlap. It changes no other slot, age, protection, loan or total, and starts no collection. It panics if it would give a protected object a link to a reclaimed one, though a lent or exposed destination takes that link. A copy that's refused changes nothing.
9. A full collection of a small heap is quick, however large the heap once was.

## Other rules
- Two types may have the same name, and are ranked separately.
- A type is in the ranking from its first loan or exposure, even at no cost, and its totals outlast its objects.
- A rescan is charged in full, even if the object was given a young link, and so would have been scanned had it been protected.
- A reported write or a copy is remembered for each stretch of 512 slots in which it gives an old, protected object a link to a young one. A young collection scans that stretch, and its report counts the stretch's slots and one header.
- Reading a returned object's slots to see whether it can be protected isn't counted as a scan, in the report or the ranking.
- A young collection keeps the memory of emptied pages for the next objects. It frees an object of 512 slots or more at once, and a full collection frees every empty page.
- Between two collections, objects of up to 7 slots and larger ones go in separate pages, so a heap with both reserves at least two.
