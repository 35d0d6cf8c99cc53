# Notes

## Open questions
None.

## Rules that must always hold
1. No collection loses or changes an object that I can still reach, even if an extension linked it in without reporting the write. That covers a write during a loan, both before and after the return.
2. Exposing or lending an old object takes effect before the extension can touch it.
3. A full collection leaves exactly what the roots and the open loans reach, whatever the objects' ages or protection.
4. An object never moves, and never shares its memory with another.
5. A young collection skips the old objects that I haven't written to, and rescans every exposed object that an old one reaches.
6. The ranking charges each type for just the rescans of its exposed objects, with the costliest first.
7. A returned loan never touches an object again, and an object with an open loan is never protected or reclaimed.
8. An object that's exposed for life is never protected again. One that was only lent is protected by the first collection that it survives with no loan open and no link to a reclaimed object.
9. After a copy, the destination's run holds what the source's run held before it, however the two overlap.
10. A copy changes no slot outside the destination's run. It starts no collection, and leaves ages, protection, loans and the ranking as they were.
11. A copy that's refused changes nothing. One that would give a protected object a link to a reclaimed one panics, and a lent or exposed destination takes that link.
12. A full collection of a small heap is quick, however large the heap once was.

## Other rules
- Two types may have the same name, and are ranked separately.
- A type is in the ranking from its first loan or exposure, even at no cost, and its totals outlast its objects.
- A rescan is charged in full, even if the object was given a young link, and so would have been scanned had it been protected.
- A reported write is remembered for a stretch of 512 slots. A young collection scans that stretch, and its report counts the stretch's slots and one header.
- A copy is remembered as the same writes would be: just for the stretches of an old, protected destination that it gives a link to a young object.
- A collection also reads a returned object's slots to see whether it can be protected. That isn't counted as a scan, in the report or the ranking.
- A young collection keeps the memory of emptied pages for the next objects. It frees an object of 512 slots or more at once, and a full collection frees every empty page.
- Between two collections, objects of up to 7 slots and larger ones go in separate pages, so a heap with both reserves at least two.
- A `Collector` is a value, so a copy of one is a separate heap with the same objects and loans. Returning a loan to one leaves it open in the other.
