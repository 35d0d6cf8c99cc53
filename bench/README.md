# Benchmarks

Each folder has one program. To run one, such as growth, build it from the project's top with `stet build bench/growth/main.stet -o tmp/growth`, and run `tmp/growth`. The top of each file gives its arguments.

The gate relies on every one but growth, through the script in test/ that has its name. So a change to what one prints, or to when it panics, changes what the gate checks.

| Benchmark | Its load | The gate fails if |
|-|-|-|
| bursts | A small heap is collected often, after a burst of objects has come and gone. | A report is wrong, or the burst makes the load three times as slow. |
| copies | A million links are copied, and so are a million runs of 4 slots. | A copy is wrong, the long one takes over half as long as a loop on one core, or the short ones take 10 s. |
| growth | Collections run on a heap of any size. | The gate doesn't run it. |
| loans | Up to 2 million objects are lent. | An answer changes, or a million loans take 10 s. |
| memory | A heap is filled with objects of one size, of up to 500,000 slots. | The process's peak is over a tenth away from the list in ../README.md. It's skipped without Linux's /proc. |
| requests | An interpreter with extensions makes 50 million objects over 5 million old ones. | An answer differs from those that the collector gave before it was tuned. |
| survivors | An interpreter with no extensions keeps two objects of each request. | Garbage survives, or the heap reserves over 242 MiB. Its time isn't checked. |

The gate's copies have links in the order that their objects were made. slow/copies.sh also holds five other kinds of contents to half of the loop's time, and needs four idle cores.

## Rough times

These are for four cores, unless they say otherwise.

**bursts** makes 10 million allocations and 1,000 full collections in 30 ms, both before and after a burst of 200,000 large objects.

**copies** takes these times for a million links from a lent or exposed object to an old, protected one, which is the copy that has the most to check. From a protected object to a young one, any million slots take 0.6 ms.

| The links | `copy_slots` | On one core | A loop of `write` |
|-|-|-|-|
| To objects in the order that they were made | 0.9 ms | 1.5 ms | 4.5 ms |
| In a random order | 1.6 ms | 4 ms | 5 ms |
| Scattered over pages of mixed ages | 6 ms | 22 ms | 45 ms |

**growth** has objects of three slots. Each young collection follows 100,000 allocations, of which 1,000 survive.

| Old objects | Young collection | The same, with 1% of the old objects exposed | Full collection, with random links |
|-|-|-|-|
| 100,000 (3 MiB) | 0.07 ms | 0.08 ms | 1 ms |
| 10 million (305 MiB) | 0.1 ms | 0.9 ms | 0.1 s |
| 60 million (1.8 GiB) | 0.15 ms | 6 ms | 0.7 s |

**loans** lends an object, writes to it and returns it in about 50 ns. With 2 million other loans open, cache misses make that about 160 ns. With 2 million old records and 400 loans between collections, a young collection takes 0.05 ms, however many loans there have been.

**requests** takes about 8 s and 600 MiB, or 12 s on one core. Most of that time is spent making, writing and reading objects. A young collection takes 3 ms, and a full one 0.11 s.

**survivors** makes 50 million allocations in about 1.5 s, and leaves 230 MiB reserved.
