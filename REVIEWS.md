# Reviews

## 2027-01-08, at 2c0d4e9
I found one bug, which is only about speed. I saw no lost object, wrong answer or undocumented panic.

### Bug
**A long copy from a lent or exposed object to a protected one takes over half as long as the loop.**
- **Input:** X and Y have a million slots each, and each of X's links to a 0-slot object of its own. A young collection with X and Y as roots makes them all old. Lend X, or expose it for life. In a `stet build` of a program that has added the package, time these two in turn, 101 times, both written directly in `main`:
  ```stet
  heap.copy_slots(x, 0, y, 0, n)
  for i in 0..n { heap.write(y, i, heap.slots(x)[i]) }
  ```
- **Right answer:** at most 50%. The ticket on copies says "A long run should take at most half as long as my loop", puts that loop at about 12 ms, and lets either object be lent or exposed.
- **What it did:** the copy took about 8 ms and the loop 10 to 11 ms. The median was 73% to 78% in each of twelve runs. With a young Y it was 52% to 55%. With a protected X it's 37% or less, which is fine.
- **To see it, time the quick loop.** The same loop in a function of its own, as bench/copies has it, took 17 to 23 ms here, and against that the copy passes. README.md gives 17 ms for the loop, and 5 to 7 ms for this copy.

### For the owner to decide
README.md or NOTES.md names each of these gaps, and I saw each happen.
1. **Is it all right that mixing up two collectors can silently lose data?** Make collectors A and B, each with one 1-slot object. `B.write` with A's object changes B's. Lend both objects, and return A's loan to B. That ends B's own loan, and B's next collection reclaims the object while its extension still holds it. Nothing panics. Collectors that start alike hand out the same references, so this is likely in a program that has one for each interpreter.
2. **Should a copy panic over a link that an extension left dangling?** Store a link to a reclaimed object through a loan, return the loan, and copy that slot to a new object. It panics, though collections and a copy within the source accept the link. So an extension's slip ends the interpreter later, when it grows the array. The ticket doesn't list this panic, but a loop of `write` has it too. This is the open question in NOTES.md.
3. **Are 2^31 − 1 collections enough to tell references apart?** They're counted from when the object was made, and not from when it was reclaimed. I kept X through 2^31 − 2 young collections (three minutes, with nothing else to do), dropped it, collected and allocated Y. At once `has(X)` was true again, and a write to X changed Y. That takes 25 days at 1,000 collections a second, and needs the same address at just that collection, so it's very unlikely.

### What I tried
All of it was from a separate program that added the package.
- About 4,200 random runs of allocations, writes, copies, loans, exposures, dangling links and both collections, against a model of my own. They had up to 376,000 live objects, with sizes on both sides of 512, 1,024 and 2,048 slots. Survivors, slots, ages, protection, reports and the ranking all agreed. The largest runs gave the same results on one core and on four.
- Chains of 3 million small or 100,000 large objects that were protected, exposed, alternating, lent or returned, and graphs of 2,000 wide layers. No collection took over 0.4 s.
- Short copies between objects of 8 to 4 million slots, long ones in both directions within an object, and 5 million allocations in each of five patterns that fragment the heap.
- All 2^24 types, and counts and sizes of 2^56.
- Forging or retargeting an access or a loan, writing through `slots`, and keeping raw slots across a return or a collection. The compiler refused each.
- slow/release.sh, which passes.

I didn't fill all 2^22 pages, which would take nearly all of this machine's memory.

## 2027-01-08, at 4d8ecd9
This review looked where the one above didn't. I found three bugs: one about time, and two small ones about memory. I saw no lost object, wrong answer or undocumented panic. The code hasn't changed, so the bug and the questions above are still open.

Each input is for a `stet build` of a program that has added the package. Memory is the process's resident size.

### Bugs
**1. Once the heap has been large, every full collection stays slow, however little is left.**
- **Input:** keep one 1-slot object as the only root. Time this load, then make a million 512-slot objects, drop them with one full collection, and time the load again.
  ```stet
  for i in 1..=10_000_000 {
    _ = heap.allocate(node, 3)
    if i % 10_000 == 0 { _ = heap.collect_full(roots) }
  }
  ```
- **Right answer:** about the same time. Both runs start with one object in the heap, and do the same work. README.md says that past pages cost memory, but gives a collection's time only by the objects that the heap has now. An interpreter that collects when its heap has grown will collect often while it's small, so one large job slows all that follow.
- **What it did:** 0.12 s before, and **115 s** after. With 60 million 3-slot objects as the burst, which is the size in the README's table, it took 13.6 s after. A full collection of the one object takes 117 ms or 14 ms, against under a microsecond before. Young collections stay quick.

**2. One open loan makes a collection take 8 more bytes for each root.**
- **Input:** make 10 million roots, of which one is a link and the rest are integers, and collect. Lend one 1-slot object, and collect again with the same roots.
- **Right answer:** the same memory. README.md says that an open loan takes "up to 24 more" bytes during a collection, and lists no memory for roots.
- **What it did:** the peak went from 78 MiB to 154 MiB, and either kind of collection from 25 ms to 50 ms. With a million roots it went from 9 MiB to 19 MiB. So it only matters with very many roots, such as a deep stack.

**3. Objects of 640 to 2,048 slots can take a quarter more memory than README.md says.**
- **Input:** make 200,000 objects of 640 slots, and write an integer to every 64th slot.
- **Right answer:** about 1,115 MiB, by the README's list: 5,136 bytes for each object, and about 700 for its page's tables.
- **What it did:** it took 1,400 MiB, and `reserved_bytes` said 978. For 782 MiB of objects with 1,024 or 2,048 slots, it took 975 and 1,016 MiB, where the list gives 850 and 815. Objects of 3 or 512 slots, or of 16,384 and more, were within 8% of the list.

### For the owner to decide
README.md or NOTES.md names both of these gaps, and I saw each happen.
1. **Is it all right that the process keeps its peak memory?** After the burst of 60 million objects and a full collection, `reserved_bytes` was under 1 MiB, and the process still held 1,927 MiB. Later objects of other sizes do reuse freed memory.
2. **Should going back to a saved copy of the collector reopen a returned loan?** Make X, and save `copy heap`. Lend X and return the loan, and make A. Put the saved copy back, lend X and make B. The returned loan is open again, and A equals B, with no panic. This is the mix-up in the review above, but an interpreter that undoes a failed request this way could meet it with what looks like one collector.

### What I tried
These all behaved as documented.
- Filling all 2^22 pages, which took 20 GiB. `allocate` failed with `HeapFull` only then. The very last cell could be linked to, exposed and kept, the reports were exact, and either kind of collection made room again.
- Whether objects move in the machine's memory, which no test or proof covers. Objects of 3, 511, 512 and 100,000 slots stayed at their addresses through five rounds of growth, copies, loans and both collections.
- Eight collectors at once, each with millions of objects, in a parallel loop and in tasks, and others that were stopped partway by limits on time or memory. The reports were the same on 2, 3, 4 and 16 threads, and in a `--dev` build.
- Copies of 400, 10,000 and a million slots from a protected object: nil, integers, old, young or shuffled links, and a mix, to a young object, to an old one and within one. None took over 28% of the quick loop's time.
- 60 million allocations of mixed sizes with a steady number of survivors, in three patterns, and phases of 17 different sizes. Memory leveled off in each.
- The README's memory for exposed objects and open loans, with 20 million and 4 million of them.
- Releasing a program with a claim and 14 more kinds of unreported write, such as through a port, a stored function or a closure, in recursion, and just after `copy_slots`. Also the package's own release, the README's example and the demo.
