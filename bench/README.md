# Benchmarks
This page has the measurements behind the advice in [README.md](../README.md). Build a benchmark from the package's folder, as in `stet build bench/server.stet -o tmp/server`. Those that read their memory need Linux.

## Beside a plain List
main.stet compares a PackList with a plain List, on integers and short words.

| | PackList | A List of integers and Texts |
|-|-:|-:|
| **Five million lists of 8 entries** | | |
| Memory for a list | 120 bytes | 300 bytes |
| Build a list | 115 ns | 275 ns |
| Walk a list | 31 ns | 27 ns |
| **One list of ten million** | | |
| Memory for an entry | 8 bytes | 34 bytes |
| Push at the back | 16 ns | 10 ns |
| Walk, for each entry | 3 ns | 2 ns |
| Get at a random index | 270 ns | 30 ns |
| Insert at a random index | 560 ns | 7 ms |
| Splice out half, and put it back | 18 µs | |

## A cache and queue server
server.stet times the work of a cache and queue server, on an unpredictable mix of counts, timestamps and words, with a long string once in a thousand. Most of the time is spent waiting for memory, and it varied by about a fifth between runs.

| Two million lists of 1 to 32 entries, in 690 MB | |
|-|-:|
| Push on a random list | 80 ns |
| Push, and trim the other end | 185 ns |
| Walk, for each entry | 18 ns |
| Search by cursor, and replace | 600 ns |
| Thin by cursor, for each entry | 27 ns |

| One list of ten million, in 114 MB, or 160 MB once edited all over | |
|-|-:|
| Push at either end | 27 ns |
| Walk, for each entry | 6 ns |
| Read 50 entries from a random index | 800 ns |
| Get at a random index | 270 ns |
| Insert, replace or remove at a random index | 500 ns |
| Splice out up to 100,000 entries, and put them back | 15 µs |
| Thin by cursor, for each entry | 17 ns |
| Read and remove the first entry | 20 ns |

With `short-snapshot` or `long-snapshot`, it stops before the thinning. It compacts and saves the lists, and then drops them and loads them back.

| | Two million short lists | One list of ten million |
|-|-:|-:|
| Compact | 100 ns a list | 65 ms |
| Compact again | 10 ns a list | 2 ms |
| Save | 120 ns a list | 35 ms |
| Load | 430 ns a list | 220 ms |
| The entries | 344 MB | 104 MB |
| The snapshot | 361 MB | 104 MB |
| What the lists hold, before compacting and after | 554 MB, 439 MB | 145 MB, 109 MB |
| What the process holds, before compacting and after | 689 MB, 803 MB | 161 MB, 163 MB |
| What the process holds, once they're loaded back | 414 MB | 135 MB |

The process's figures are its growth since the benchmark set up its inputs. The benchmark doesn't print what the lists hold, which was added up from their buffers as the allocator rounds them, with 32 bytes for a list and 72 for a block of a chain.

## Limits
limits.stet measures any limit that you give it. The ones in bold are good choices.

| Limit | Ten million 8-byte strings | `get` at a random index, among a million of 0 to 99 |
|-|-:|-:|
| 64 | 232 MB | 0.1 µs |
| **512** | 116 MB | 0.1 µs |
| **1,024** | 110 MB | 0.15 µs |
| 1,030 | 143 MB | 0.15 µs |
| **1,360** | 108 MB | 0.2 µs |
| 1,400 | 155 MB | 0.2 µs |
| **2,048** | 106 MB | 0.2 to 0.3 µs |
| **4,096** | 104 MB | 0.4 µs |
| 65,535 | 102 MB | 5 to 6 µs |

## Changing the limit
With `short-retune` or `long-retune`, server.stet makes these changes in turn, on the lists that are described above. Beside each time is what the process then holds.

| Change of limit | Two million short lists | One list of ten million |
|-|-:|-:|
| 2,048 to 2,048 | 5 ns a list, 641 MB | no time, 161 MB |
| 2,048 to 2,100 | 15 ns, 641 MB | 7 ms, 161 MB |
| 2,100 to 2,048 | 15 ns, 641 MB | 1 ms, 161 MB |
| 2,048 to 2,560 | 15 ns, 641 MB | 15 ms, 161 MB |
| 2,560 to 1,024 | 25 ns, 643 MB | 105 ms, 169 MB |
| 1,024 to 65,535 | 40 ns, 668 MB | 160 ms, 138 MB |
| 65,535 to 2,048 | 35 ns, 668 MB | 155 ms, 172 MB |
| 2,048 to 64 | 1.2 µs, 1,220 MB | 280 ms, 222 MB |

These are the ways in which a change has been seen to grow the process:
- **A low limit takes more memory,** since it makes more blocks, and turns short lists into chains. Ten million entries go from 95 MB to 920 MB at a limit of 1, in 0.9 seconds. A limit that the allocator rounds up takes more too, as under "Limits".
- **The allocator keeps small buffers' pages for a while when they're joined into large ones.** Raising the limit from 2,048 to between 8,192 and 65,535, a list of 95 MB peaked at up to 170 MB and ended at about 130 MB. One of 1,090 MB peaked at up to 1,580 MB.
- **Lowering a large limit has a peak too.** From 65,535 to 2,048, ten million 8-byte strings went from 102 MB to a peak of 122 MB.
- **Many changes leave the process at several times the list's size.** An 11 MB list was given 2,000 random limits, and compacted after a quarter of them. That left the process at 45 MB, or 69 MB in a program that uses tasks.

## Small splices
splices.stet prints how many times as long a small splice takes as the same edit entry by entry, for 3,500 loads.

## Slow cases
- With a limit of 1, a push at the front takes 0.2 µs among 100,000 entries and 2 µs among four million, and a large splice takes 10 µs and 450 µs. A chain's groups of blocks are one flat list, so edits slow down in proportion to their number.
- In a program that uses tasks, a list of 600 MB that was thinned to 60 kB left the process at 647 MB, and at 5 MB after a five-second sleep. Without tasks, it fell to 35 MB during the thinning.
