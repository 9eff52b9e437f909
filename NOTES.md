# Notes

## Open questions
None.

## Rules that must always hold
1. With any prefix, layout or filler, I get back every record that I passed in, byte for byte with its header, trailer and padding, in a buffer of the same length. That's so even if my comparison fails or contradicts itself, though not if it panics.
2. The records come back in order, and those with equal keys keep the order that they had.
3. If a length can't be read or any part of a record lies past the end, I'm told where, and not one byte has moved.
4. It sorts with whatever scratch area I can spare, even if my records are larger than that.
5. Neither a sort nor a walk takes memory from the heap, unless my own key or comparison does.
6. The count of bytes moved is honest: it's zero just when my buffer was already sorted, and never less than the number of bytes that changed.
7. The walk, the sorts and `filler_start` agree, whatever the bytes. They see the same records, which end to end are the whole buffer up to any filler, or else the same first damage.
8. A layout that's outside the limits is refused before any buffer is touched.
9. If I name a filler, the records end at the first place where a record would start and every byte from there on is filler. The filler is never moved or changed, and is never given to my key or comparison.
10. If I name no filler, my program compiles as it did before there were fillers, and gets the same answers as fast.
11. If README.md's way of adding a record to a page succeeds, a walk finds that record. If it fails, the page is unchanged.
12. A record is blank if every byte of it is the filler. A sort that would put one last fails with `BlankGoesLast`, and keeps every record.
13. Sparing more scratch never makes a sort of large records many times slower.
14. A record of over 1 MiB is compared a few hundred times at most among 20,000 small ones, wherever it starts and belongs. Ten times as many small ones at most double that.

## Other rules
- A varint may be padded with zeros to as many as ten bytes, and keeps its padding. One that's longer, or has over 64 bits, is a `:bad_prefix`.
- If several records are damaged, the first is the one that's reported.
- Keys that are or contain a NaN tie with each other, so their records keep the order that they had.
- Every copy of a record's byte counts as a move, so the count changes when the sort is tuned. The surplus that's copied along with a short record isn't counted.
- If several of a layout's numbers are outside their limits, the first in the record's order is the one that's reported.
- Padding depends on a record's size alone, and not on where the buffer is in memory.
- A walk that has failed stays at the damage, and fails in the same way if it's asked again.
