# Notes

## Open questions
- Does an extension's hold on an object keep it alive? The spec doesn't say. Here it doesn't, since nothing exposed could then be reclaimed. The interpreter lists what an extension holds among the roots.
- Can an exposed object be protected again? Here it can't, since an old extension may have kept its access.
- What does an exposure "cost"? Here it's the words that young collections scan in exposed objects that had already survived a collection. A protected object would be scanned the first time too, and by every full collection, so those scans aren't charged.
- Should the ranking leave out rescans that protection wouldn't have saved? A protected object that's given a young link before every collection is scanned every time too. Here such an object's type is charged in full, so it can rank first though fixing its extension would save little. Leaving those out would mean tracking the writes to exposed objects.
- Should a mix-up between collectors always panic? Here it doesn't, and one collector's object can name another's. A link has no bits to spare, so a tag for the collector would shrink the heap's limit or the next one.
- Is it enough that a stale reference is refused for 2^31 − 1 collections? That's 25 days at 1,000 a second. It's then taken for a new object only if one is made at its address in just that epoch. The alternative is to stop the interpreter at that count.

## Rules that must always hold
1. No collection loses or changes an object that I can still reach, even if an extension linked it in without reporting the write.
2. Exposing an old object takes effect before the extension can touch it.
3. A full collection leaves exactly the reachable objects, whatever their ages or protection.
4. An object never moves, and never shares its memory with another.
5. A young collection skips the old objects that I haven't written to, and rescans every exposed object that an old one reaches.
6. The ranking charges each type for just the rescans of its exposed objects, with the costliest first.

## Other rules
- Two types may have the same name, and are ranked separately.
- A type is in the ranking from its first exposure, even at no cost, and its totals outlast its objects.
- A reported write is remembered for a stretch of 512 slots. A young collection scans that stretch, and its report counts the stretch's slots and one header.
- A young collection keeps the memory of emptied pages for the next objects. It frees an object of 512 slots or more at once, and a full collection frees every empty page.
- A `Collector` is a value, so a copy of one is a separate heap with the same objects.
