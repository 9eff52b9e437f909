# Notes

## Open questions
None.

## Rules that must always hold
1. With any prefix, layout or filler, I get back every record that I passed in, byte for byte with its header, trailer and padding, in a buffer of the same length. That's so even if the sort fails, or my comparison fails or contradicts itself, though not if my comparison panics.
2. The records come back in order, and those with equal keys keep the order that they had.
3. The walks, the sorts and `filler_start` agree, whatever the bytes. They see the same records, which end to end are the whole buffer up to any filler, or else the same first damage. If a length can't be read or any part of a record lies past the end, I'm told where, and not one byte has moved.
4. If I name a filler, it begins at the first place where a record would start and every byte from there on is filler. It's never moved or changed, and is never given to my key or comparison. A record that's all filler would become part of it by going last, so a sort that would put one there fails with `BlankGoesLast`.
5. If README.md's way of adding a record to a page succeeds, a walk finds that record. If it fails, the page is unchanged.
6. A layout that's outside the limits is refused before any buffer is touched.
7. It sorts with whatever scratch area I can spare, even if my records are larger than that. Sparing more never makes a sort of large records many times slower.
8. A record of over 1 MiB is compared a few hundred times at most among 20,000 small ones, wherever it starts and belongs. Ten times as many small ones at most double that.
9. Neither a sort nor a walk takes memory from the heap, unless my own key or comparison does.
10. The count of bytes moved is honest: it's zero just when my buffer was already sorted, and never less than the number of bytes that changed.

## Other rules
- A varint may be padded with zeros to as many as ten bytes, and keeps its padding. One that's longer, or has over 64 bits, is a `:bad_prefix`.
- Keys that are or contain a NaN tie with each other, so their records keep the order that they had.
- The count of bytes moved may change when the sort is tuned. It leaves out the surplus that's copied along with a short record.
- If several of a layout's numbers are outside their limits, the first in the record's order is the one that's reported.
- A walk that has failed stays at the damage, and fails in the same way if it's asked again.
