# Reviews

## 2027-01-07, at 72d3b67
I found one bug, which costs time. I found no wrong order, lost record or panic.

### Bug: a few large records that begin alike sort over 100 times slower with more scratch
**Input.** Four `:le32` records, whose payloads are all zeros but for the last byte, which is 1, 2, 4 and 3. Snapshots or raw frames that differ only near the end are like that. Call `sort(edit buffer, :le32, edit scratch)` in an optimized build.

**The right answer** is to exchange the last two, in about the time that it takes with no scratch. Four records need a handful of comparisons, and README.md gives no reason to hold scratch back.

**What it did.** The order was right, and the bytes moved were half the buffer each time, but:

| Each payload | With no scratch | With a quarter of a payload's size as scratch |
|-|-:|-:|
| 16 MiB | 0.03 s | 4 s |
| 64 MiB | 0.09 s | 17 s |
| 256 MiB | 0.35 s | 57 s |

`sort_page_with` does the same. Sorting 16 MiB payloads that end in 4, 3, 1 and 2 downward, it called its comparison 6 times with no scratch, and 1,028 times with 4 MiB. The order needn't be picked: sixteen such payloads of 64 MiB, shuffled, took 1.6 s with no scratch and 28 s with 16 MiB.

### For the owner to decide
README.md or NOTES.md names each of these gaps, but they could hurt a user.
- **A write that's cut short reads as a whole record.** With TLV and the filler `ff`, `09 04 70 65 ff ff ff ff` gives the payload `70 65 ff ff`, and no failure. If only the type byte reached a page of 4,096, it reads as a record with 255 bytes of `ff`. That follows from the ticket's rule, but only NOTES.md warns of it, and README.md's example is erased flash.
- **A key's own `Malformed` looks like damage to the buffer.** It's easy to get, from a key that walks records nested in its payload. I sorted 61 whole records by how many they hold, and the last had the payload `05 07`. The sort failed with "the record at byte 0 runs past the end of the buffer", after it had moved records. A caller who cuts the buffer off at the damage would lose all 61. The compiler does refuse a `catch e` on that call, but not on a function that makes it.
- **`BlankGoesLast` can stop a page from ever being sorted** (NOTES.md's open question). It isn't only for empty records or downward sorts. With a one-byte length and the filler `ff`, a payload of 255 `ff` in front of `01 61` makes a plain `sort_page` fail.

### What I tried
- 38,000 random cases against a parser and a sort in Python, from an optimized program that imports the package. They covered every length form, layouts up to their limits, fillers, blank records, many ties, damage, scratch from none to 2 MiB, and comparisons that fail partway or contradict themselves. `sort_page` moved as many bytes as sorting its records alone.
- 10,000 mixes of tiny and huge records, with large headers and up to 8 MiB of scratch. None took a second, or moved a byte more than log²(buffer ÷ scratch) + 16 times.
- A page with one varint record of over 4 GiB and two million small ones, sorted by a tuple with a slice in it. It took 1.5 s, and the key wasn't copied.
- test/stack.sh with `sort_page` and `sort_page_by` in place of `sort_framed_by`. Both stayed within its limits.
- Releases of programs that import the package, with tuple keys, NaNs and a key that fails. They passed. But proving `claim never allocates` of a caller of `sort_page_by`, with the key `(header[0], payload)`, reached the search's limit in proofs/stability.stet.

## 2027-01-07, at 1266bb0
I found no new bug. I looked where the review above didn't, and its findings are still open, since the code hasn't changed.

### For the owner to decide
README.md names each of these gaps, but they could hurt a user.
- **One large record can make a sort by a text key take minutes.** README.md says to keep a key cheap, but a key that reads its payload is cheap until one payload is large, and that one may be compared thousands of times. The input was `:le32` records: 16 MiB of `z`, and then `line 00000000` to `line 00019999`, with 4 KiB of scratch, in an optimized build. The order was right in every run that finished.

  | Sort | Time |
  |-|-:|
  | `sort_by`, with the key `payload.utf8_lossy().lower_ascii()` | 88 s, with 6,408 calls on the large record |
  | The same, with no scratch or with 1,000,000 bytes | stopped after 150 s |
  | The same, with random lines and the large record anywhere | 11 s or 55 s, by where it belongs |
  | The same, without the large record | 0.002 s |
  | `sort_by`, with the key `payload.utf8() else ""` | 11 s |
  | `sort` | 0.003 s |
  | A list's `sort_by` on those texts, with the key `text.lower_ascii()` | 0.024 s |

- **README.md's `append` loses an empty message, and reports success.** With `Layout(:varint)` and the filler `00`, I appended `01 61`, `00` and `01 62`. The walk then gave two records, at 0 and 2. That follows from the ticket's rule, and README.md says so further down, but callers copy the example. A protobuf message whose fields all have their defaults is such a record.
- **A program that says `must not panic` can't be released with `sort`.** With that line above the call in README.md's first example, the release is refused for the recursion's depth, the count's overflow and the package's other guards. README.md gives those facts, but not what follows from them. `must only panic explicitly` works.

### What I tried
- 18 kinds of key, on 300 random buffers each, in a development build and an optimized one. They included F32, u64, i128, Text, Duration, and NaNs inside arrays, slices, records, boxes and nested lists. All gave the order of a rank that I worked out separately. A key with both a float and a 4 MB slice wasn't slow.
- 1,320 timed sorts of 300,000 records, with 11 orders, 4 mixes of sizes, 3 sizes of scratch and 10 comparisons. Most of those were mistakes that a caller could make, such as `<=`, a subtraction that wraps, or a random answer. None panicked, took over 0.6 s, or made over 26 comparisons a record.
- Keys that wait, that run a sort of their own, or that fail with either of two types at about 1,000 points in a page's sort. Each failure came back as it was, and no record was lost.
- The stack of `sort`, `sort_framed`, and sorts by text, tuples and 256-byte keys. All stayed over 3 KiB under README.md's figure.
- A layout against its plain prefix, on 96 buffers of 8 MiB, some with records of a byte or two. It took up to 1.9 times as long, which is within the ticket's "about twice" and a little over README.md's 1.7. `sort_page` gave the same bytes and count as `sort_framed`.
- The package's tests as Wasm and as JavaScript. All 103 passed in each.
- Releases of five programs that import the package, with a prefix or a layout chosen at run time, and keys that allocate, hash or look in a Map. They passed, and so did `stet prove deps` in one of them.
