# Reviews

## 2027-01-08, at 2c0d4e9
I found one bug, which is only about speed. I saw no lost object, wrong answer or undocumented panic.

### Bug
**A long copy from a lent or exposed object to a protected one takes over half as long as the loop.**
- **Input:** X and Y have a million slots each, and each of X's links to a 0-slot object of its own. A young collection with X and Y as roots makes them all old. Lend X, or expose it for life. In a `stet build` of a program that has added the package, time these two in turn, 101 times, both written directly in `main`:
  ```stet
  heap.copy_slots(x, 0, y, 0, n)
  for i in 0..n { heap.write(y, i, heap.slots(x)[i]) }
  ```
- **Right answer:** at most 50%. The ticket on copies says "A long run should take at most half as long as my loop", puts that loop at about 12 ms, and lets either object be lent or exposed.
- **What it did:** the copy took about 8 ms and the loop 10 to 11 ms. The median was 73% to 78% in each of twelve runs. With a young Y it was 52% to 55%. With a protected X it's 37% or less, which is fine.
- **To see it, time the quick loop.** The same loop in a function of its own, as bench/copies has it, took 17 to 23 ms here, and against that the copy passes. README.md gives 17 ms for the loop, and 5 to 7 ms for this copy.

### For the owner to decide
README.md or NOTES.md names each of these gaps, and I saw each happen.
1. **Is it all right that mixing up two collectors can silently lose data?** Make collectors A and B, each with one 1-slot object. `B.write` with A's object changes B's. Lend both objects, and return A's loan to B. That ends B's own loan, and B's next collection reclaims the object while its extension still holds it. Nothing panics. Collectors that start alike hand out the same references, so this is likely in a program that has one for each interpreter.
2. **Should a copy panic over a link that an extension left dangling?** Store a link to a reclaimed object through a loan, return the loan, and copy that slot to a new object. It panics, though collections and a copy within the source accept the link. So an extension's slip ends the interpreter later, when it grows the array. The ticket doesn't list this panic, but a loop of `write` has it too. This is the open question in NOTES.md.
3. **Are 2^31 − 1 collections enough to tell references apart?** They're counted from when the object was made, and not from when it was reclaimed. I kept X through 2^31 − 2 young collections (three minutes, with nothing else to do), dropped it, collected and allocated Y. At once `has(X)` was true again, and a write to X changed Y. That takes 25 days at 1,000 collections a second, and needs the same address at just that collection, so it's very unlikely.

### What I tried
All of it was from a separate program that added the package.
- About 4,200 random runs of allocations, writes, copies, loans, exposures, dangling links and both collections, against a model of my own. They had up to 376,000 live objects, with sizes on both sides of 512, 1,024 and 2,048 slots. Survivors, slots, ages, protection, reports and the ranking all agreed. The largest runs gave the same results on one core and on four.
- Chains of 3 million small or 100,000 large objects that were protected, exposed, alternating, lent or returned, and graphs of 2,000 wide layers. No collection took over 0.4 s.
- Short copies between objects of 8 to 4 million slots, long ones in both directions within an object, and 5 million allocations in each of five patterns that fragment the heap.
- All 2^24 types, and counts and sizes of 2^56.
- Forging or retargeting an access or a loan, writing through `slots`, and keeping raw slots across a return or a collection. The compiler refused each.
- slow/release.sh, which passes.

I didn't fill all 2^22 pages, which would take nearly all of this machine's memory.
