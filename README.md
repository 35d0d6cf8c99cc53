# generations

This Stet package is a nonmoving generational garbage collector. It's for an interpreter whose older extensions change objects without reporting their writes.

Young collections are quick because they skip old objects. That's only safe for a *protected* object, whose writes are all reported. So before an extension touches an object, you *expose* it for life or *lend* it for a while, and young collections then scan it again each time. The collector ranks the types whose exposure costs the most scanning, so that you know which extension to fix first.

## Using it

Add the package with `stet add PATH/TO/THIS/FOLDER gc/generations`, and put this in your src/main.stet.

```stet
import gc/generations { Collector, Exposed, Loan, Value }

// Two extensions, which don't report their writes.
fn remember(edit heap: Collector, loan: Loan, value: Value) { heap.loan_slots(loan)[0] = value }
fn reset(edit heap: Collector, access: Exposed) { heap.raw_slots(access)[0] = Value.int(0) }

fn main() {
  var heap = Collector.new()
  cache = heap.allocate(heap.declare_type("Cache"), 8)
  roots = [Value.link(cache)]
  _ = heap.collect_young(roots)  // The cache survives, and is now old.

  // The interpreter reports its writes.
  entry = heap.allocate(heap.declare_type("Entry"), 1)
  heap.write(entry, 0, Value.int(42))

  // This extension needs the cache for just one call, so it gets a loan.
  loan = heap.lend(cache)
  remember(edit heap, loan, Value.link(entry))
  heap.return_loan(loan)

  _ = heap.collect_young(roots)
  Console.print("kept: {heap.has(entry)}")
  Console.print("exposed: {heap.is_exposed(cache)}")

  // One call moves a run of slots. This shifts seven of the cache's up by one.
  heap.copy_slots(cache, 0, cache, 1, count: 7)

  // This extension never says when it's done, so the entry is exposed for life.
  access = heap.expose(entry)
  reset(edit heap, access)

  _ = heap.collect_young(roots)
  for cost in heap.exposure_costs() {
    Console.print("{cost.name}: {cost.words_rescanned} words")
  }
}
```

`stet run` then prints this:

```text
kept: true
exposed: false
Cache: 9 words
Entry: 2 words
```

**Choose a loan whenever you know when the extension is done with the object,** as at the end of a call. The loan keeps the object alive until you return it, and the rescans end with the next collection. Expose an object for life only if the extension may keep its access and never say so. Then the rescans last as long as the object does, and keeping it alive is up to you.

| Call | What it does |
|-|-|
| `declare_type(name)` | Declares a type of object, for the ranking. |
| `allocate(type, slot_count)` | Makes a young, protected object whose slots are nil. |
| `slots(object)` | Returns its slots for reading. Each is a `Value`: nil, a 63-bit integer or a link. Read one with `is_nil()`, `to_int()` or `to_object()`. |
| `write(object, slot, value)` | Stores a value, and reports the write. |
| `copy_slots(source, source_slot, destination, destination_slot, count)` | Copies a *run* of `count` slots, and reports the writes. The two runs may overlap. |
| `expose(object)` | Makes the object unprotected for life, and returns the access to give to an extension. |
| `raw_slots(access)` | Returns an exposed object's slots for unreported writes. |
| `lend(object)` | Exposes the object, and returns a `Loan` to give to an extension. An object may have any number open. |
| `loan_slots(loan)` | Returns the slots of `loan.object` for unreported writes. |
| `return_loan(loan)` | Ends the loan, and every copy of it, for good. |
| `is_open(loan)` | Says whether the loan is still to be returned. It never panics. |
| `collect_young(roots)` | Reclaims the young objects that no root, open loan or old object reaches. |
| `collect_full(roots)` | Reclaims every object that no root or open loan reaches. Both return `objects_reclaimed` and `words_scanned`. |
| `exposure_costs()` | Ranks the exposed or lent types by the words that young collections have scanned *again*. Ties go to the type that was declared first. Each entry also has `open_loans`, and `objects_exposed`, which counts each time that an object went from protected to exposed. |
| `has`, `is_dangling`, `type_of`, `is_old`, `is_exposed`, `object_count`, `reserved_bytes` | Describe an object, a value or the heap. |

demo/main.stet is a longer example, with two careless extensions.

## Rules to know

- **You decide when to collect.** Allocation never does. Pass every value that you still need as the roots, including those that extensions hold through an exposure. An open loan is a root already.
- **A protected object is old once it survives a collection.** One that stays exposed only becomes old when a collection finds a protected object linking to it. Exposing or lending an old object leaves it old. Only a full collection reclaims an old object, or makes an exposed one young again.
- **Protection comes back at the first collection that a lent object survives with no loan open.** That collection scans it one last time, and leaves it old, along with all that it links to. It stays exposed if it has ever been exposed for life, or for as long as it links to a reclaimed object.
- **A copy works between any two live objects, or within one,** and needs no loan or access. It panics if either run goes past its object's last slot or either object has been reclaimed, even with a count of 0. It also panics if it would give a protected object a link to a reclaimed one. Later collections scan just what they would after a `write` to each slot.
- **Using a reclaimed object panics,** as does a slot that's out of range, or using or returning a loan that has been returned. If an extension stores a link to a reclaimed object, collections ignore that link.
- **Use objects, types and loans only with the collector that made them.** A mix-up isn't always detected, and can read or change the wrong object.
- **A saved copy of a collector counts as another collector.** It starts with the same objects and loans, and returning a loan to one leaves it open in the other. After going back to it, don't use the objects or loans that were made since.
- **If your program has claims, its release proves this package's too,** which takes a minute or two the first time. It also proves that each write through `raw_slots` or `loan_slots` stays in its object. If that's slow or fails in a long function, move the write to a small one, as the example does.

## Limits

A link, and an object's header, each have to fit in one word, which sets these limits.
- A heap has at most 2^22 pages. A page holds 16 KiB of small objects, or one object of 512 slots or more. Once they're all in use, an `allocate` that needs another fails with `HeapFull`. Running out of the machine's memory is a panic.
- A collector has at most 2^24 types.
- A reference to a reclaimed object could be taken for a new one at the same address, if the two were made a multiple of 2^31 − 1 collections apart. An exposed object that's still young at exactly such an age isn't charged for that one rescan.

## Memory

An object needs 8 bytes for its header and 8 for each slot. What it takes depends on its size:
- **Under 512 slots,** that's rounded up to a multiple of 16, and objects share pages of 16 KiB. A page holds only whole objects, so one of 408 slots takes a quarter of a page, or 4,096 bytes.
- **From 512 slots,** an object is a page by itself, and Stet's allocator rounds it up:

  | Slots | Bytes |
  |-|-|
  | 512 to 519 | 4,370 |
  | 520 to 639 | 5,460 |
  | 640 to 767 | 6,550 |
  | 768 to 895 | 7,280 |
  | 896 to 1,031 | 9,360 |
  | 1,032 to 1,279 | 10,920 |
  | 1,280 to 1,535 | 13,110 |
  | 1,536 to 2,047 | 16,380 |
  | 2,048 or more | The next multiple of 4 KiB. Over 4 MiB, and where the system has huge pages, it's the next multiple of 2 MiB if that's under 964 KiB away. |

- **The collector's tables** take about 850 bytes more for each page that the heap has ever had.

So 200,000 objects of 640 slots take 200,000 × (6,550 + 850) bytes, or 1,411 MiB. The process needs about 3 MiB besides. These figures were measured on Linux, in a program that collects. One that never does is built with another allocator, which hardly rounds.

`reserved_bytes` counts the shared pages, and what each larger object needs, but not the allocator's rounding or the tables. Memory is also used in these ways, of which it counts only the gaps:
- While it marks, a large collection takes about as much again as the tables. It also takes up to 100 MiB for the links that it's following, and 4 bytes for each object that's waiting to be scanned.
- Listing an exposed object takes up to about 16 bytes.
- An open loan and its object's entry take about 70 to 140 bytes, and up to 24 more during a collection, however many roots there are. A collection gives that memory back once three quarters of it is out of use.
- Scattered gaps in a page that's over three-quarters full aren't reused until more of it dies, or a full collection finds that no page can be added.
- Narrow gaps are slow to fill, so a young collection also sets aside a page that's under 9/16 free in gaps of under 1 KiB, until the next full collection. It stops once such gaps are a sixth of the heap. So a heap whose survivors are scattered takes up to about a fifth more memory.

Freed pages go back to Stet's allocator, so the process may not shrink.

## Speed

With 10 million old objects, a young collection takes about 0.1 ms, or 0.9 ms if 1% of them are exposed, and a full one takes about 0.1 s. A loan of any object takes about 50 ns, and a copy of 4 slots about 20 ns. [bench/README.md](bench/README.md) has more times.

- A collection with much to scan, or a copy of over 32,768 slots, uses several threads, and gives the same answers on any number. `STET_CORES=1` keeps it to one.
- A huge object that's lent before nearly every collection is cheaper to expose for life, since protecting it again reads its slots twice more. For 2 million links, a young collection takes 7 ms with loans, and 1.2 ms with an exposure.
- A heap of millions of objects can take up to about four times as long to mark if it once had many times as many pages.
- A long copy usually takes under half as long as a loop of `write`. On one core, shuffled links from a lent or exposed object can take four fifths as long.
- The first writes to a huge object wait for the system to supply its memory, which can add several milliseconds.

## What's proved, and what's only tested

**These are proved** for every heap that the calls can make, whatever extensions have stored through `raw_slots` or `loan_slots`:
- No collection loses an object that the roots or the open loans reach, or changes its slots, even if an extension linked it in without reporting the write. No collection makes a root, or a survivor's link, dangle.
- A full collection leaves exactly what the roots and the open loans reach. A young one also leaves the old objects and what they reach, and nothing more. After either, every protected survivor is old, and so is all that it links to.
- Exposure takes effect before `expose` or `lend` returns, and every young collection scans every object that's both old and exposed.
- An object with an open loan is alive and exposed. Only `return_loan` ends a loan, and it ends just that one and changes no object. A returned loan is never open again, and no write gets through it.
- A collection protects a lent object again exactly when it survives with no loan open and no link to a reclaimed object. One that has been exposed for life is never protected again.
- Objects never overlap. `allocate` makes one protected object of the type and size that you asked for, with nil in each slot. It changes no other object, even if it fails.
- A write changes just its slot, whether or not it's reported. A copy leaves the destination's run as the source's run began, and changes no other slot, age, protection, loan or total. It's refused if either object has been reclaimed or either run doesn't fit.
- `has`, `is_dangling`, `slots` and `write` agree on which objects are alive. The last two refuse a reclaimed object, and `write` never stores a link to one.
- A young collection charges a type one rescan, of the header and all the slots, for each of its exposed objects that survives, unless this is the object's first collection. The counts of exposures and open loans are exact, and nothing else changes a type's totals.
- `exposure_costs` lists exactly the types that have had a loan or an exposure, with the most words first, and ties in the order of declaration.
- A reference to a reclaimed object isn't taken for a new one until 2^31 − 1 collections after the first was *made*. So the longer an object lived, the sooner that can happen once it's reclaimed.
- Nil, integers and links read back from a `Value` as they went in, and none is taken for another.

The proofs say what's true when a call returns, and not that it will return. They can't know of a root that you didn't pass, and don't rule out a mix-up between collectors. They treat a parallel loop as if it ran in order, and rely on Stet to give that result on threads.

**These are checked on every call:** an object or a root hasn't been reclaimed, a slot or a run is in range, a copy gives a protected object no link to a reclaimed one, a type has been declared, an access is to an exposed object, and a loan is open. The compiler also stops callers from making an access or a loan themselves, or writing through `slots`.

**These are only tested,** by examples, by benchmarks and against a plain collector that searches the whole graph:
- A valid call ends and doesn't panic, and `allocate` fails only when no page can be added.
- Young collections skip the protected old objects that weren't written to, and scan each exposed object just once. A copy causes no more scanning than the same writes.
- An object that stays exposed becomes old, or young again, just when the rules above say.
- The numbers in a `Report`, `object_count` and `reserved_bytes` are right.
- Memory is reused and freed, and a collection takes no more than the list above allows. That list gives the process's peak to within a tenth, for objects of one size.
- The calls that describe an object or the heap are quick enough to make after every allocation. A small heap's collections are quick however large it once was, and new objects seldom have to use narrow gaps.
- A loan takes no longer for a large object or with many open, and costs nothing for each root. Past loans cost neither time nor memory.
- A long copy is quicker than a loop, and a short one takes no longer in a large object.

**Two things are neither proved nor tested:**
- That a refused copy changes nothing rests on the order of its checks, which all come before its first write.
- That an object never moves in the machine's memory rests on a page's words never being resized.

## Working on the package

generations.stet has the calls and their claims, and proved.stet has the claims about several calls. space.stet keeps the objects, and lists its parts at the top. tracer.stet and search.stet find what a collection has to keep. graph.stet and starts.stet define what's reachable, and proofs/ has most of the invariants and lemmas.

The gate is .ci/run, and its first proof takes three or four minutes on four cores. [bench/README.md](bench/README.md) says what its scripts check. It doesn't run slow/release.sh, which releases each sample program from outside the package as a user would, so run that after changing a proof.
