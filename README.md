# recordsort
A Stet package that sorts length-prefixed records inside their own packed buffer. It's for when there's no room for an index or a second copy. The sort is stable, uses no heap, and works with whatever scratch area you can spare, even if some records are larger than that. Records may have real headers, as in TLV, MQTT or pcap, and may lie in a page that's only partly used. The package can walk through them too.

Add it with `stet add DIR local/recordsort`, where DIR is this folder.

```stet
import local/recordsort

fn main() {
  // Each record is a one-byte length and then its payload.
  var buffer = concat([[4], "pear", [3], "fig", [5], "apple"])
  var scratch = [u8(0); 4096]

  moved = recordsort.sort(edit buffer, :byte, edit scratch)
  Console.print("{buffer[1..6].utf8_lossy()} is first, and {moved} bytes were moved")
}
```
That prints `apple is first, and 30 bytes were moved`. demo/main.stet sorts by a key, walks through the result and handles a damaged buffer. Build it with `stet build demo/main.stet -o tmp/demo`.

| Call | It sorts by |
|-|-|
| `sort(edit buffer, prefix, edit scratch)` | Whole payloads, a byte at a time |
| `sort_by(edit buffer, prefix, edit scratch, key)` | `key(payload)`, such as a number or a slice of the payload. It's worked out for each comparison, so keep it cheap (see "Large records"). A key that is or contains a NaN goes last |
| `sort_with(edit buffer, prefix, edit scratch, before)` | `before(a, b)`, which says whether payload a goes strictly before b |

- **`prefix`** is `:byte`, `:le16`, `:be16`, `:le32`, `:be32` or `:varint` (LEB128). A length counts the payload alone, and may be 0.
- **`scratch`** may be any size, and is overwritten. Below 256 bytes, the sort works in 256 bytes of stack instead. Allow it 6 KiB of stack, plus 384 bytes for each doubling of the buffer past 1 KiB, plus what your key or comparison needs. Most sorts use far less. Those figures are measured, and not proved.
- **The result** is the number of bytes moved. Every copy counts, so a byte that goes to the scratch area and back counts twice. It's 0 just when the buffer was sorted already.
- **A damaged buffer** fails with `Malformed` before anything is compared or moved. That's `:overrun(offset)` if a length runs past the end, or `:bad_prefix(offset)` if it can't be read. The offset is where that record starts.
- **If `key` or `before` fails,** so does the sort, with the same failure. The buffer then has all of its records, in no particular order. The same goes for the buffer if `before` contradicts itself. Give your key a failure type of its own, since a `Malformed` from it can't be told from the sort's. "A key that walks", below, shows how.
- **If `key` or `before` panics,** records may be lost. So fail on a payload that you can't read.

## Records with headers
A `Layout` describes records that are more than a length and a payload.

```stet
import local/recordsort { Layout }

// Each record is a type, a one-byte length and then its payload.
const tlv = Layout(:byte, before_length: 1)

fn main() {
  var buffer = concat([[9, 4], "pear", [2, 3], "fig", [2, 5], "apple"])
  var scratch = [u8(0); 4096]

  _ = recordsort.sort_framed_by(edit buffer, tlv, edit scratch, record => record.header[0])
  for record in recordsort.walk_framed(buffer, tlv) {
    Console.print("type {record.header[0]} at {record.offset}: {record.payload.utf8_lossy()}")
  }
}
```
That prints `type 2 at 0: fig`, `type 2 at 5: apple` and `type 9 at 12: pear`.

`Layout` takes the length's form, which is one of the six prefixes, and any of these:

| Option | What it gives | Default |
|-|-|-|
| `before_length` | The bytes before the length, from 0 to 255 | 0 |
| `after_length` | The bytes between the length and the payload, from 0 to 255 | 0 |
| `counts_from` | Where the length starts counting: at the first byte of the `:payload`, the `:length` or the `:record`. It always counts to the payload's end, and a varint takes as many bytes as it's written in | `:payload` |
| `trailer_size` | The bytes after the payload, from 0 to 255 | 0 |
| `alignment` | 1, 2, 4 or 8. After the trailer comes the least padding that makes the record's size a multiple of it | 1 |

It fails with `BadLayout` if a number is outside those limits. A layout may be chosen at run time.

| Format | Layout |
|-|-|
| TLV, with a byte each for the type and the length | `Layout(:byte, before_length: 1)` |
| MQTT packets | `Layout(:varint, before_length: 1)` |
| pcap packets, after the file's 24-byte header | `Layout(:le32, before_length: 8, after_length: 4)` |
| netlink messages | `Layout(:le32, after_length: 12, counts_from: :record, alignment: 4)` |
| netlink attributes | `Layout(:le16, after_length: 2, counts_from: :record, alignment: 4)` |
| PNG chunks, after the file's 8-byte signature | `Layout(:be32, after_length: 4, trailer_size: 4)` |

pcap and netlink are in the byte order of the machine that wrote them, so use `:be32` or `:be16` for a big-endian one.

`sort_framed`, `sort_framed_by` and `sort_framed_with` take a layout in place of the prefix, and all that's said above holds for them too.
- **A key or comparison** is given a `RecordParts` for each record, which has its `header`, `payload` and `trailer`. The header is everything before the payload, including the length. `sort_framed` looks at payloads alone, so headers don't break ties.
- **Headers, trailers and padding** may hold any bytes. They travel with their record unchanged, and count as bytes moved.
- **It's a `:bad_prefix`** if the buffer ends before the length does, the varint can't be read, or the length is less than the bytes of the header that it counts. Otherwise it's an `:overrun` if any part of the record lies past the end, even the last record's padding.

## Walking
`walk(buffer, prefix)` and `walk_framed(buffer, layout)` go through the records in order, with no heap and no copying. Each record is a `PlacedRecord`, which has its `offset`, and its `header`, `payload` and `trailer` as slices of the buffer.

In a damaged buffer, the walk gives the whole records before the damage, and then fails with the `Malformed` that a sort would. If you stop before that, you see no failure.

### A key that walks
If a key walks records that are nested in its payload, it has to catch the walk's `Malformed`. Otherwise that comes out of the sort as if the buffer were damaged, with an offset in some payload, and perhaps after records have moved. The same goes for a comparison.

```stet
import local/recordsort { Malformed }

data BadPayload { problem: Malformed }

fn nested_count(payload: [u8]) -> Int fails BadPayload {
  recordsort.walk(payload, :byte).count() catch problem { fail BadPayload { problem } }
}

fn sort_by_nested_count(edit buffer: [u8]) -> Int {
  var scratch = [u8(0); 256]
  recordsort.sort_by(edit buffer, :byte, edit scratch, nested_count)
}
```
Now a `Malformed` means that the buffer is damaged and nothing has moved. A `BadPayload` means that the buffer is whole, and still has all of its records. Since the key lists its failures, the compiler refuses it if it lets a `Malformed` through.

## Pages with an unused end
A page is a block of fixed size whose unused end is all one byte, the filler, such as the `ff` of erased flash. Its records end at the first place where a record would start and every byte from there on is filler.

```stet
import local/recordsort { Layout }

const tlv = Layout(:byte, before_length: 1)
const erased: u8 = 0xff

data NotOneRecord {}
data AllFiller {}
data PageIsFull {}

fn append(edit page: [u8], layout: Layout, filler: u8, record: [u8]) {
  count = recordsort.walk_framed(record, layout).count() catch _ { fail NotOneRecord {} }
  if count != 1 { fail NotOneRecord {} }

  // No walk would find such a record, and the next would be written over it.
  if record.all(byte => byte == filler) { fail AllFiller {} }
  at = recordsort.filler_start(page, layout, filler)
  if record.size > page.size - at { fail PageIsFull {} }
  page[at..at + record.size].copy_from(record)
}

fn main() {
  var page = [erased; 64], scratch = [u8(0); 256]
  append(edit page, tlv, erased, concat([[9, 4], "pear"]))
  append(edit page, tlv, erased, concat([[2, 3], "fig"]))

  _ = recordsort.sort_page_by(edit page, tlv, erased, edit scratch, record => record.header[0])
  append(edit page, tlv, erased, concat([[5, 5], "apple"]))
  for record in recordsort.walk_page(page, tlv, erased) {
    Console.print("{record.payload.utf8_lossy()} at {record.offset}")
  }
}
```
That prints `fig at 0`, `pear at 5` and `apple at 11`.

**A write that's cut short can read as a whole record.** If the power fails after `09 04 70 65`, the page holds `09 04 70 65 ff ff ff ff`. That's a record with the payload `70 65 ff ff`, so no call here reports any damage, unless the length can't be read or runs past the page's end. Only a check of your own can catch it, such as a checksum in the trailer.

| Call | What it does |
|-|-|
| `sort_page`, `sort_page_by`, `sort_page_with` | Take the filler after the layout, and otherwise do to the records what `sort_framed`, `sort_framed_by` and `sort_framed_with` would, with the same count of bytes moved. The filler is never changed, or given to a key or comparison |
| `walk_page(page, layout, filler)` | Walks through the records, and ends at the filler |
| `filler_start(page, layout, filler)` | Returns where the filler begins, or the page's size if there's none left. It walks through the page to find that, so keep count yourself while you add many records |

- **The filler** is a `u8`. There may be any amount of it, whatever the header's size and the alignment. For a plain prefix, use a layout such as `Layout(:byte)`.
- **A byte with the filler's value** inside a record belongs to that record, even if it's the first or the last.
- **Damage in front of the filler** is the same `Malformed` from all five calls.
- **A blank record** has no other byte, as with an empty one after a one-byte length, under the filler `00`. It's only a record while one that isn't blank comes after it, which is why `append` refuses one. If a sort would put one last, and so lose it, the sort fails with `BlankGoesLast`. The page then has all of its records, in no particular order. To let such records go, sort `page[..filler_start(…)]` with `sort_framed` or its kin.

## How it works
1. One walk checks every length (framing.stet).
2. The buffer is divided into sorted runs (sorting.stet). A run is either records that are in order already, or a stretch that fits in the scratch area with an index of it, and is sorted there (stretch.stet, index_sort.stet).
3. Two runs are merged by cutting both at a pivot record (merging.stet), and rotating the two inner pieces past one another (rotation.stet). That leaves two smaller merges. Short ones are finished through the scratch area (short_merge.stet).
4. Records can only be found by walking forward. So the sort keeps a sparse list of boundaries, and searches that first (marks.stet). It takes up to a quarter of a scratch area of over 1 KiB, and otherwise 256 bytes of stack. A long merge with too few of them makes a short list of its own on the stack, and up to five of those may nest. After that, it finds its pivots by walking.
5. Runs that have a record of over 1 MiB are cut at pivots that are placed by a galloping search, until no such record is left to merge (large_merge.stet). If the scratch area can hold the left run, they're merged in one pass that gallops too (block_merge.stet).

A page's sort first finds the filler, with one more walk (paging.stet), and then sorts what's in front of it.

The sort is compiled for each prefix and comparison (records.stet), so a constant `prefix` keeps your program smaller. All layouts share one more version, which reads the layout as it runs. So choosing among many adds nothing to the sort, though that version is about 250 KiB larger than one prefix's. Each call in your source adds some seconds to a first build.

## Speed
Each byte is moved on the order of log²(buffer ÷ scratch) times. All of these times are for one core of a busy, shared Xeon, and a quiet one takes about a third less.

These are message buffers, where most payloads have 8 to 120 bytes and a few have up to 60 KiB:

| Key | 256 of 64 KiB, with 512 bytes of scratch | 16 of 1 MiB, with 4 KiB | One of 32 MiB, with 64 KiB |
|-|-:|-:|-:|
| A random id | 53 ms | 37 ms | 151 ms |
| A priority with four values | 38 ms | 23 ms | 91 ms |
| A timestamp, nearly in order | 23 ms | 19 ms | 55 ms |
| A timestamp, in eight sorted batches | 21 ms | 18 ms | 66 ms |
| The whole payload, which begins with a topic | 63 ms | 76 ms | 181 ms |

The sorts in the first row use under 4 KiB of stack. And this is 64 MiB of records in random order, with four-byte keys:

| Memory besides the buffer | Payloads of 4 to 56 bytes | Of 4 to 500 bytes | Moves for each byte |
|-|-:|-:|-:|
| No scratch | 1,430 ms | 1,170 ms | 146 to 193 |
| 4 KiB | 750 ms | 680 ms | 100 |
| 64 KiB | 480 ms | 370 ms | 45 |
| 1 MiB | 630 ms | 320 ms | 20 |
| Over 64 MiB, for an ordinary sort with an index and a second buffer | 510 ms | 140 ms | 1 |

A layout that describes a plain prefix takes 1.1 to 1.7 times as long as that prefix.

To measure your own machine, run `stet build bench/messages.stet -o tmp/messages && tmp/messages 5` for the first table, and `stet build bench/main.stet -o tmp/bench && tmp/bench 64` for the second. `stet build bench/layouts.stet -o tmp/layouts && tmp/layouts 5` compares layouts with prefixes.

### Large records
A key or comparison may read all of a record each time that it's called, so the sort limits how often it's given a large one. **A record of over 1 MiB is compared at most 500 times among 20,000 small ones, and at most 1,000 times among 200,000.** That holds wherever it starts and belongs, and with any scratch area, even one that could hold it. The count grows with the logarithms of the sizes, and is usually under 200.

**That leaves out records of 1 MiB or less,** counting their header, trailer and padding. One of those may be compared with every record that it passes, so if you have some near that size, use a key that reads only what it needs.

More scratch doesn't add many comparisons. Sixteen records of 4 MiB take at most 200 in all, with any scratch area.

## What's proved
These rules are proved for every prefix and layout, so `sort`, `sort_by` and `sort_with` also stand for `sort_framed`, `sort_framed_by` and `sort_framed_with`. A record includes its header, trailer and padding.

`sort_with` is proved for any comparison, and `sort_by` for any key that's an Int. `sort_by` only hands `sort_with` a comparison of two keys, so no other type of key can lose a record. But that it orders other types correctly, such as slices, tuples and text, is only tested.
- **No record is lost.** Given whole records, each of the three sorts leaves a buffer of the same length with the same records, byte for byte. That holds for any scratch area, and even if your key or comparison fails or contradicts itself. It says nothing of a call that panics.
- **The records come back in order, and ties keep their order.** No record goes before an earlier one, and those that tie with any one record are in the order that they had. That holds whenever `sort` returns. For `sort_by` and `sort_with`, it holds if the call succeeds, and your key or comparison has no effects and doesn't contradict itself on the buffer's records.
- **NaNs go last, and don't upset the other float keys.** That's proved for one example: `sort_by` with the `:byte` prefix, and a key that reads any F64 from the payload.
- **The count of bytes moved** is never less than the number of bytes that changed, whatever your comparison answers. Where the order is proved, the count is 0 just when the buffer was sorted already.
- **Every sort ends,** as long as your key or comparison does. How long it takes, and how many comparisons it makes, aren't proved.
- **All three recursions are shallow.** Each goes one call deeper for each doubling of the buffer, and a merge two more for each of its five lists of marks. What a call takes in bytes is only measured.
- **A damaged buffer is refused and left unchanged.** The failure has the right case, and the offset of the first bad record. `sort` fails on no other buffer. A `Malformed` from your own key or comparison isn't covered: it may come after records have moved, and its offset isn't the buffer's.
- **`sort` never panics,** whatever the bytes, prefix and scratch area, unless the stack runs out or the count reaches 2⁶³. Nor does `sort_with`, which `sort_by` calls, unless your comparison panics itself. That holds even if it contradicts itself.
- **The walk and the sorts agree,** whatever the bytes. The walk gives the whole records that the buffer begins with, in order, with their offsets and the parts that the order is judged by. It fails on just the buffers that the sorts refuse, and with the same failure. In any other buffer, those records end to end are all of it.
- **A step of a walk** never panics or allocates, and always ends.
- **A page's sorts keep its filler.** Its bytes are unchanged, and it begins where it did, even if the sort fails. That your key or comparison never sees it is only tested.
- **The rules above hold for a page's records too,** except that its sorts may also fail with `BlankGoesLast`. It's proved that they only do so if the page has a blank record. That they succeed when that record doesn't go last is only tested.
- **`walk_page` and `filler_start` agree with those sorts,** whatever the bytes. The walk gives the records in front of the filler, `filler_start` returns the first place where a record would start and only filler is left, and both fail on just the pages that the sorts refuse as damaged, with the same failure. `filler_start` never panics or allocates, and always ends.
- **A layout is refused** just when it's outside the limits, and otherwise has what you gave it.
- The sort reads each length just as the check did, and only reads one where a record starts.
- A rotation exchanges exactly its two ranges.
- `sort` compares 32 bytes at a time, and always gets the same answer as comparing two slices.
- `sort` and `sort_page` never allocate. Nor do `sort_by` and `sort_with` with the integer keys in bench/stack.stet. It isn't proved for other keys, or for `sort_page_by` and `sort_page_with`.

packing.stet defines a record's parts, "whole records" and "the same records" for these claims, stability.stet defines the order, counting.stet the bytes that changed, and paging.stet where the filler begins. The lemmas are in proofs/. `sort_by` is also proved for the number keys in proved.stet, bench/ and demo/ that have no effects. The proofs are checked again for each prefix, for layouts and for each key, so a first `stet prove` takes about half an hour on four cores. A release of your own program proves some of them again for your comparison, which adds a few minutes the first time.

## What's only tested
- **The order under a comparison that has effects,** such as one that counts its calls.
- **Keys that are slices, tuples, lists or text,** and F64 keys beyond that one example. Slices are tried on fixed cases, and the rest are compared with a list's `sort_by`.
- **The built code.** Its results are compared with sorting a list, for every prefix, for scratch areas from none upward, and for records far larger than those. test/large.sh and test/messages.sh do so on up to 32 MiB, in an optimized build.
- **The exact count of bytes moved** matches cases worked by hand.
- **The bound on moves.** test/lopsided.sh allows log²(buffer ÷ scratch) + 16 moves a byte, on random keys, on 200 large records among small ones, and on 600 random mixes of tiny and huge records. A record of up to 32 MiB that passes all the others is allowed 2.
- **The limits on comparisons.** comparisons.tests counts them for up to eight large records among 20,000 small ones, for one among 200,000, and for up to sixteen records by themselves.
- **The examples `append` and `nested_count`** are run word for word by readme.tests, on random records and damage.
- **The stack.** test/stack.sh measures it from C, on buffers of up to 35 MiB, including 3,000 random mixes of tiny and huge records, and one that uses all five lists of marks. It does so by a prefix and by a layout. It's skipped if there's no C compiler.
- **Layouts, in the built code.** Sorts and walks are compared with a plain parser and a list's sort, for random layouts and random damage. test/pcap.sh sorts 16 MiB of pcap records, and has the key fail partway. Each layout in the table above is tried on a sample of its format.
- **Pages, in the built code.** Their walks are compared with the plain parser, and their sorts with sorting the records alone, for random layouts, fillers and damage. That's the only check that the counts of bytes moved are equal, and that no comparison sees the filler. test/pcap.sh sorts 12 MiB of pcap records in a block of 16 MiB, and has the key fail partway.
- Your own failure reaches you, and nothing is compared in a damaged buffer.
- A program that imports the package can be released. slow/importer.sh tries that, and has to be run by hand.

## What's checked at run time
`stet add` reports 105 guards that could panic, and 12 loops that may not end, since it counts them without the proofs above. The loops and the recursions are proved to end in all nine sorts. `stet check` warns that the input decides how deep the recursions go, since it doesn't use the limit that's proved. The guards stay in the built code, and all but the count's and the stack's are proved not to fail.
