# Reviews

## 2027-01-07, at 72d3b67
I found one bug, which costs time. I found no wrong order, lost record or panic.

### Bug: a few large records that begin alike sort over 100 times slower with more scratch
**Input.** Four `:le32` records, whose payloads are all zeros but for the last byte, which is 1, 2, 4 and 3. Snapshots or raw frames that differ only near the end are like that. Call `sort(edit buffer, :le32, edit scratch)` in an optimized build.

**The right answer** is to exchange the last two, in about the time that it takes with no scratch. Four records need a handful of comparisons, and README.md gives no reason to hold scratch back.

**What it did.** The order was right, and the bytes moved were half the buffer each time, but:

| Each payload | With no scratch | With a quarter of a payload's size as scratch |
|-|-:|-:|
| 16 MiB | 0.03 s | 4 s |
| 64 MiB | 0.09 s | 17 s |
| 256 MiB | 0.35 s | 57 s |

`sort_page_with` does the same. Sorting 16 MiB payloads that end in 4, 3, 1 and 2 downward, it called its comparison 6 times with no scratch, and 1,028 times with 4 MiB. The order needn't be picked: sixteen such payloads of 64 MiB, shuffled, took 1.6 s with no scratch and 28 s with 16 MiB.

### For the owner to decide
README.md or NOTES.md names each of these gaps, but they could hurt a user.
- **A write that's cut short reads as a whole record.** With TLV and the filler `ff`, `09 04 70 65 ff ff ff ff` gives the payload `70 65 ff ff`, and no failure. If only the type byte reached a page of 4,096, it reads as a record with 255 bytes of `ff`. That follows from the ticket's rule, but only NOTES.md warns of it, and README.md's example is erased flash.
- **A key's own `Malformed` looks like damage to the buffer.** It's easy to get, from a key that walks records nested in its payload. I sorted 61 whole records by how many they hold, and the last had the payload `05 07`. The sort failed with "the record at byte 0 runs past the end of the buffer", after it had moved records. A caller who cuts the buffer off at the damage would lose all 61. The compiler does refuse a `catch e` on that call, but not on a function that makes it.
- **`BlankGoesLast` can stop a page from ever being sorted** (NOTES.md's open question). It isn't only for empty records or downward sorts. With a one-byte length and the filler `ff`, a payload of 255 `ff` in front of `01 61` makes a plain `sort_page` fail.

### What I tried
- 38,000 random cases against a parser and a sort in Python, from an optimized program that imports the package. They covered every length form, layouts up to their limits, fillers, blank records, many ties, damage, scratch from none to 2 MiB, and comparisons that fail partway or contradict themselves. `sort_page` moved as many bytes as sorting its records alone.
- 10,000 mixes of tiny and huge records, with large headers and up to 8 MiB of scratch. None took a second, or moved a byte more than log²(buffer ÷ scratch) + 16 times.
- A page with one varint record of over 4 GiB and two million small ones, sorted by a tuple with a slice in it. It took 1.5 s, and the key wasn't copied.
- test/stack.sh with `sort_page` and `sort_page_by` in place of `sort_framed_by`. Both stayed within its limits.
- Releases of programs that import the package, with tuple keys, NaNs and a key that fails. They passed. But proving `claim never allocates` of a caller of `sort_page_by`, with the key `(header[0], payload)`, reached the search's limit in proofs/stability.stet.
