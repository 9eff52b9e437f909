# recordsort
This Stet package sorts length-prefixed records inside their own packed buffer. It's for when there's no room for an index or a second copy. The sort is stable, uses no heap, and works with whatever scratch area you can spare, even if some records are larger than that. The package can also walk through the records.

## Sorting a buffer
Add the package to your project with `stet add DIR local/recordsort`, where DIR is this folder. Then put this in src/main.stet, and run it with `stet run`.

```stet
import local/recordsort

fn main() {
  // Each record is a one-byte length and then its payload.
  var buffer = concat([[4], "pear", [3], "fig", [5], "apple"])
  var scratch = [u8(0); 4096]

  moved = recordsort.sort(edit buffer, :byte, edit scratch)
  for record in recordsort.walk(buffer, :byte) { Console.print(record.payload.utf8_lossy()) }
  Console.print("{moved} bytes were moved")
}
```
That prints `apple`, `fig`, `pear` and `30 bytes were moved`.

There are nine sorts. Choose the row by how your records are written, and the column by what decides their order.

| Your records | By whole payloads | By a key | By a comparison | Arguments |
|-|-|-|-|-|
| Each is a length and then a payload | `sort` | `sort_by` | `sort_with` | `edit buffer, prefix, edit scratch` |
| They have [headers, trailers or padding](#records-with-headers), as in TLV, MQTT or pcap | `sort_framed` | `sort_framed_by` | `sort_framed_with` | `edit buffer, layout, edit scratch` |
| They're in [a page](#pages-with-an-unused-end), whose unused end is all one filler byte, such as the `ff` of erased flash | `sort_page` | `sort_page_by` | `sort_page_with` | `edit page, layout, filler, edit scratch` |

A key or a comparison goes last, as in `sort_by(edit buffer, :byte, edit scratch, payload => payload.size)`. For a longer example, demo/main.stet sorts by a key, walks through the result and handles a damaged buffer. Build it with `stet build demo/main.stet -o tmp/demo`.

## What's proved
Unless it names fewer, each rule is proved of all nine sorts, for every prefix, layout, filler and scratch area. That's for any comparison, and for any key that's an Int.
- **No record is lost.** Given whole records, a sort leaves a buffer of the same length with the same records, byte for byte with their headers, trailers and padding. That holds even if your key or comparison fails or contradicts itself, but not if it panics. A key is only used through a comparison, so no other type of key can lose a record either.
- **The records come back in order, and ties keep their order.** That holds if the call succeeds, and your key or comparison has no effects and doesn't contradict itself on the buffer's records.
- **A damaged buffer is refused and left unchanged.** The failure says what's wrong with the first bad record, and where that starts. A sort reports no other buffer as damaged, though it passes on any failure of your own.
- **The count of bytes moved is never less than the number of bytes that changed.** Where the order is proved, the count is 0 just when the buffer was sorted already.
- **A page keeps its filler,** unchanged and in the same place, even if the sort fails. A sort only fails with `BlankGoesLast` if some record is all filler.
- **The walks and `filler_start` agree with the sorts,** whatever the bytes. They find the same records, which end to end are the whole buffer up to any filler, or else the same damage. They always end, and never panic or allocate.
- **Every sort ends,** as long as your key or comparison does.
- **The sorts by whole payloads or by a comparison never panic,** unless your comparison does, the stack runs out or the count reaches 2⁶³. That holds for any bytes, and even if your comparison contradicts itself. A sort by a key calls one of those, but has no such claim of its own.
- **The three sorts by whole payloads never allocate.** For the others, that's only proved of `sort_by` and `sort_framed_by` with the integer keys in bench/stack.stet, which covers the sorts that they call.
- **A layout is refused just when it's outside the limits,** and otherwise has what you gave it.

## What's only tested
- The order is only tested for keys that are slices, tuples, lists or text, and for a key or comparison that has effects, such as counting its calls. For floats, it's proved of one example and otherwise tested.
- The time, the bytes of stack, the number of comparisons and the upper limit on bytes moved are only measured or tested. So is the exact count.
- It's only tested that your own failure reaches you, and that your key or comparison never sees a damaged buffer or a page's filler.
- It's only tested that a page's sort moves as many bytes as a sort of its records alone, and that it succeeds if a record that's all filler doesn't go last.

The last two sections say where the proofs and the tests are.

## Arguments, results and failures
- **`prefix`** is `:byte`, `:le16`, `:be16`, `:le32`, `:be32` or `:varint` (LEB128). A length counts the payload alone, and may be 0.
- **Whole payloads** are compared a byte at a time.
- **`key(payload)`** returns something such as a number or a slice of the payload. It's worked out for each comparison, so keep it cheap (see "Large records"). A key that is or contains a NaN goes last.
- **`before(a, b)`** is a comparison, which says whether payload a goes strictly before b.
- **`scratch`** may be any size, and is overwritten. Below 256 bytes, the sort works in 256 bytes of stack instead.
- **The result** is the number of bytes moved. Every copy counts, so a byte that goes to the scratch area and back counts twice.
- **A damaged buffer** fails with `Malformed` before anything is compared or moved. That's `:overrun(offset)` if a length runs past the end, or `:bad_prefix(offset)` if it can't be read.
- **If `key` or `before` fails,** so does the sort, with the same failure. The records are then in no particular order, as they are if `before` contradicts itself.
- **Give your key or comparison a failure type of its own.** A `Malformed` from it can't be told from the sort's, though it may come after records have moved, and its offset isn't the buffer's. "A key that walks" shows how.
- **If `key` or `before` panics,** records may be lost. So fail on a payload that you can't read.

## Records with headers
A `Layout` describes records that are more than a length and a payload.

```stet
import local/recordsort { Layout }

// Each record is a type, a one-byte length and then its payload.
const tlv = Layout(:byte, before_length: 1)

fn main() {
  var buffer = concat([[9, 4], "pear", [2, 3], "fig", [2, 5], "apple"])
  var scratch = [u8(0); 4096]

  _ = recordsort.sort_framed_by(edit buffer, tlv, edit scratch, record => record.header[0])
  for record in recordsort.walk_framed(buffer, tlv) {
    Console.print("type {record.header[0]} at {record.offset}: {record.payload.utf8_lossy()}")
  }
}
```
That prints `type 2 at 0: fig`, `type 2 at 5: apple` and `type 9 at 12: pear`.

`Layout` takes the length's form, which is one of the six prefixes, and any of these:

| Option | What it gives | Default |
|-|-|-|
| `before_length` | The bytes before the length, from 0 to 255 | 0 |
| `after_length` | The bytes between the length and the payload, from 0 to 255 | 0 |
| `counts_from` | Where the length starts counting: at the first byte of the `:payload`, the `:length` or the `:record`. It always counts to the payload's end, and a varint takes as many bytes as it's written in | `:payload` |
| `trailer_size` | The bytes after the payload, from 0 to 255 | 0 |
| `alignment` | 1, 2, 4 or 8. After the trailer comes the least padding that makes the record's size a multiple of it | 1 |

It fails with `BadLayout` if a number is outside those limits. A layout may be chosen at run time.

| Format | Layout |
|-|-|
| TLV, with a byte each for the type and the length | `Layout(:byte, before_length: 1)` |
| MQTT packets | `Layout(:varint, before_length: 1)` |
| pcap packets, after the file's 24-byte header | `Layout(:le32, before_length: 8, after_length: 4)` |
| netlink messages | `Layout(:le32, after_length: 12, counts_from: :record, alignment: 4)` |
| netlink attributes | `Layout(:le16, after_length: 2, counts_from: :record, alignment: 4)` |
| PNG chunks, after the file's 8-byte signature | `Layout(:be32, after_length: 4, trailer_size: 4)` |

pcap and netlink are in the byte order of the machine that wrote them, so use `:be32` or `:be16` for a big-endian one.

A layout adds these rules to a sort.
- **A key or comparison** is given a `RecordParts` for each record, which has its `header`, `payload` and `trailer`. The header is everything before the payload, including the length. `sort_framed` looks at payloads alone, so headers don't break ties.
- **Headers, trailers and padding** may hold any bytes. They travel with their record unchanged, and count as bytes moved.
- **It's a `:bad_prefix`** if the buffer ends before the length does, the varint can't be read, or the length is less than the bytes of the header that it counts. Otherwise it's an `:overrun` if any part of the record lies past the end, even the last record's padding.

## Walking
`walk(buffer, prefix)` and `walk_framed(buffer, layout)` go through the records in order, without copying them. Each record is a `PlacedRecord`, which has its `offset`, and its `header`, `payload` and `trailer` as slices of the buffer.

In a damaged buffer, the walk gives the whole records before the damage, and then fails with the `Malformed` that a sort would. If you stop before that, you see no failure.

### A key that walks
If a key walks records that are nested in its payload, it has to catch the walk's `Malformed`. Otherwise that comes out of the sort as if the buffer were damaged. The same goes for a comparison.

```stet
import local/recordsort { Malformed }

data BadPayload { problem: Malformed }

fn nested_count(payload: [u8]) -> Int fails BadPayload {
  recordsort.walk(payload, :byte).count() catch problem { fail BadPayload { problem } }
}

fn sort_by_nested_count(edit buffer: [u8]) -> Int {
  var scratch = [u8(0); 256]
  recordsort.sort_by(edit buffer, :byte, edit scratch, nested_count)
}
```
Now a `Malformed` means that the buffer is damaged and nothing has moved. A `BadPayload` means that the buffer is whole, and still has all of its records. Since the key lists its failures, the compiler refuses it if it lets a `Malformed` through.

## Pages with an unused end
A page's records end at the first place where a record would start and every byte from there on is filler.

```stet
import local/recordsort { Layout }

const tlv = Layout(:byte, before_length: 1)
const erased: u8 = 0xff

data NotOneRecord {}
data AllFiller {}
data PageIsFull {}

fn append(edit page: [u8], layout: Layout, filler: u8, record: [u8]) {
  count = recordsort.walk_framed(record, layout).count() catch _ { fail NotOneRecord {} }
  if count != 1 { fail NotOneRecord {} }

  // No walk would find such a record, and the next would be written over it.
  if record.all(byte => byte == filler) { fail AllFiller {} }
  at = recordsort.filler_start(page, layout, filler)
  if record.size > page.size - at { fail PageIsFull {} }
  page[at..at + record.size].copy_from(record)
}

fn main() {
  var page = [erased; 64], scratch = [u8(0); 256]
  append(edit page, tlv, erased, concat([[9, 4], "pear"]))
  append(edit page, tlv, erased, concat([[2, 3], "fig"]))

  _ = recordsort.sort_page_by(edit page, tlv, erased, edit scratch, record => record.header[0])
  append(edit page, tlv, erased, concat([[5, 5], "apple"]))
  for record in recordsort.walk_page(page, tlv, erased) {
    Console.print("{record.payload.utf8_lossy()} at {record.offset}")
  }
}
```
That prints `fig at 0`, `pear at 5` and `apple at 11`.

**A write that's cut short can read as a whole record.** If the power fails after `09 04 70 65`, the page holds `09 04 70 65 ff ff ff ff`. That's a record with the payload `70 65 ff ff`, so no call here reports any damage, unless the length can't be read or runs past the page's end. Only a check of your own can catch it, such as a checksum in the trailer.

| Call | What it does |
|-|-|
| `sort_page`, `sort_page_by`, `sort_page_with` | Do to the records what `sort_framed`, `sort_framed_by` and `sort_framed_with` would, with the same count of bytes moved. The filler is never changed, or given to a key or comparison |
| `walk_page(page, layout, filler)` | Walks through the records, and ends at the filler |
| `filler_start(page, layout, filler)` | Returns where the filler begins, or the page's size if there's none left. It walks through the page to find that, so keep count yourself while you add many records |

- **The filler** is a `u8`. There may be any amount of it, whatever the header's size and the alignment. For a plain prefix, use a layout such as `Layout(:byte)`.
- **A byte with the filler's value** inside a record belongs to that record, even if it's the first or the last.
- **Damage in front of the filler** is the same `Malformed` from all five calls.
- **A blank record** has no other byte, as with an empty one after a one-byte length, under the filler `00`. It's only a record while one that isn't blank comes after it, which is why `append` refuses one. If a sort would put one last, and so lose it, the sort fails with `BlankGoesLast`. The page then has all of its records, in no particular order. To let such records go, sort `page[..filler_start(…)]` with `sort_framed` or its kin.

## Limits
### The stack
Allow a sort 6 KiB of stack, plus 384 bytes for each doubling of the buffer past 1 KiB, plus what your key or comparison needs. Most sorts use far less, and those of message buffers by a random id, under "Speed", use under 4 KiB.

### Large records
A key or comparison may read all of a record each time that it's called, so the sort limits how often it's given a large one. **A record of over 1 MiB is compared at most 500 times among 20,000 small ones, and at most 1,000 times among 200,000.** That holds wherever it starts and belongs, and with any scratch area, even one that could hold it. The count grows with the logarithms of the sizes, and is usually under 200.

**That leaves out records of 1 MiB or less,** counting their header, trailer and padding. One of those may be compared with every record that it passes, so if you have some near that size, use a key that reads only what it needs.

More scratch doesn't add many comparisons. Sixteen records of 4 MiB take at most 200 in all, with any scratch area.

### Building and releasing your program
**A program that says `must not panic` can't be released with a sort, but one that says `must only panic explicitly` can.** The first is refused for the recursions' depth, the count's overflow and the package's other guards.

`stet add` reports 103 guards that could panic, and 12 loops that may not end, since it counts them without the proofs. The guards stay in the built code, though all but the count's and the stack's are proved not to fail. `stet check` warns that the input decides how deep the recursions go, since it doesn't use the limit that's proved.

The sort is compiled for each prefix and comparison, so a constant `prefix` keeps your program smaller. All layouts share one more version, which reads the layout as it runs. So choosing among many adds nothing to the sort, though that version is about 250 KiB larger than one prefix's. Each call in your source adds some seconds to a first build. A release proves some of the package's claims again for your comparison, which adds a few minutes the first time.

## Speed
Each byte is moved on the order of log²(buffer ÷ scratch) times. All of these times are for one core of a busy, shared Xeon, and a quiet one takes about a third less.

These are message buffers, where most payloads have 8 to 120 bytes and a few have up to 60 KiB:

| Key | 256 of 64 KiB, with 512 bytes of scratch | 16 of 1 MiB, with 4 KiB | One of 32 MiB, with 64 KiB |
|-|-:|-:|-:|
| A random id | 53 ms | 37 ms | 151 ms |
| A priority with four values | 38 ms | 23 ms | 91 ms |
| A timestamp, nearly in order | 23 ms | 19 ms | 55 ms |
| A timestamp, in eight sorted batches | 21 ms | 18 ms | 66 ms |
| The whole payload, which begins with a topic | 63 ms | 76 ms | 181 ms |

This is 64 MiB of records in random order, with four-byte keys:

| Memory besides the buffer | Payloads of 4 to 56 bytes | Of 4 to 500 bytes | Moves for each byte |
|-|-:|-:|-:|
| No scratch | 1,430 ms | 1,170 ms | 146 to 193 |
| 4 KiB | 750 ms | 680 ms | 100 |
| 64 KiB | 480 ms | 370 ms | 45 |
| 1 MiB | 630 ms | 320 ms | 20 |
| Over 64 MiB, for an ordinary sort with an index and a second buffer | 510 ms | 140 ms | 1 |

A layout that describes a plain prefix takes 1.1 to 1.9 times as long as that prefix.

To measure your own machine, run `stet build bench/messages.stet -o tmp/messages && tmp/messages 5` for the first table, and `stet build bench/main.stet -o tmp/bench && tmp/bench 64` for the second. `stet build bench/layouts.stet -o tmp/layouts && tmp/layouts 5` compares layouts with prefixes.

## How it works
1. One walk checks every length (framing.stet).
2. The buffer is divided into sorted runs (sorting.stet). A run is either records that are in order already, or a stretch that fits in the scratch area with an index of it, and is sorted there (stretch.stet, index_sort.stet).
3. Two runs (runs.stet) are merged by cutting both at a pivot record (merging.stet), and rotating the two inner pieces past one another (rotation.stet). That leaves two smaller merges. Short ones are finished through the scratch area (short_merge.stet).
4. Records can only be found by walking forward. So the sort keeps a sparse list of boundaries, and searches that first (marks.stet). It takes up to a quarter of a scratch area of over 1 KiB, and otherwise 256 bytes of stack. A long merge with too few of them makes a short list of its own on the stack, and up to five of those may nest. After that, it finds its pivots by walking.
5. Runs that have a record of over 1 MiB are cut at pivots that are placed by a galloping search, until no such record is left to merge (large_merge.stet). If the scratch area can hold the left run, they're merged in one pass that gallops too (block_merge.stet).

A page's sort first finds the filler, with one more walk (paging.stet), and then sorts what's in front of it.

## Where the proofs are
The sorts' claims are in recordsort.stet, in the words that promises.stet defines. Behind those, packing.stet defines a record's parts, "whole records" and "the same records", stability.stet the order, counting.stet the bytes that changed, and paging.stet where the filler begins. proved.stet has the claims that need a caller, and the lemmas are in proofs/.

These are proved too:
- The sorts by a key keep their claims for the number keys in proved.stet, bench/ and demo/ that have no effects.
- NaNs go last, and don't upset the other keys. That's the one example for floats: `sort_by` with the `:byte` prefix, and a key that reads any F64 from the payload.
- A walk gives each record's offset, and the same parts that the order is judged by.
- Each of the three recursions goes one call deeper for each doubling of the buffer, and a merge two more for each of its five lists of marks.
- The sort reads each length just as the check did, and only reads one where a record starts.
- A rotation exchanges exactly its two ranges.
- Comparing whole payloads 32 bytes at once always gets the same answer as comparing two slices.

The proofs are checked again for each prefix, for layouts and for each key, so a first `stet prove` takes about half an hour on four cores.

## Where the tests are
`stet test --scripts` runs all but the last of these. The scripts in test/ use optimized builds.

| What | How it's tested |
|-|-|
| Sorts by a prefix | They're compared with sorting a list, for every prefix, for scratch areas from none upward, and for records far larger than those. test/large.sh and test/messages.sh do so on up to 32 MiB |
| Other types of key | Slices are tried on fixed cases, and the rest are compared with a list's `sort_by` |
| Layouts | Sorts and walks are compared with a plain parser and a list's sort, for random layouts and damage. Each format's layout above is tried on a sample. test/layouts.sh compares each prefix with its layout |
| Pages | Walks are compared with the plain parser, and sorts with sorting the records alone, for random layouts, fillers and damage |
| pcap records | test/pcap.sh sorts 16 MiB of them, and 12 MiB in a page of 16 MiB. It also has the key fail partway |
| The exact count of bytes moved | It matches cases that were worked by hand |
| The limit on moves | test/lopsided.sh allows log²(buffer ÷ scratch) + 16 moves a byte, on random keys, on 200 large records among small ones, and on 600 random mixes of very uneven records. A record of up to 32 MiB that passes all the others is allowed 2 |
| The limits on comparisons | comparisons.tests counts them for up to eight large records among 20,000 small ones, for one among 200,000, and for up to sixteen records by themselves |
| The stack | test/stack.sh measures it from C, by a prefix and by a layout, on buffers of up to 35 MiB. Those include 3,000 random mixes of very uneven records, and one that uses all five lists of marks. It's skipped if there's no C compiler |
| The examples `append` and `nested_count` | readme.tests runs them word for word, on random records and damage |
| Releasing a program that imports the package | slow/importer.sh tries that, and has to be run by hand |
