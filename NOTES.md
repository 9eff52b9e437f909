# Notes

## Open questions
SPEC.md leaves these open. Each has the answer that the package gives today.
- **What does a length look like?** The caller picks one of six prefixes. A length counts only the bytes after its prefix, so a format whose length counts the prefix too isn't supported.
- **What is a record's key?** The caller says, as with a list's `sort`, `sort_by` and `sort_with`.
- **What counts as a byte moved?** Each copy of a record's byte, so one that goes to the scratch area and back counts twice. It measures work, and not how many bytes end up somewhere new, so it changes when the sort is tuned. The surplus that's copied along with a short record isn't counted.
- **Must the records survive a comparison that panics?** Today they may not, since some are in the scratch area and no code runs after a panic. A caller that carries on, as C can, finds a damaged buffer. The alternative is never to compare while records are held there, which would give up the fast short merges. A comparison that fails, and doesn't panic, loses nothing.
- **Should a key's own `Malformed` be told apart from the buffer's?** Today it reaches the caller unchanged, perhaps after records have moved, and with the key's offset. The alternative is to wrap every key's failure in a type of the package's.

## Rules that must always hold
1. I get back every record that I passed in, byte for byte, in a buffer of the same length, even if my comparison fails or contradicts itself.
2. The records come back in order, and those with equal keys keep the order that they had.
3. If a length runs past the end, I'm told where, and not one byte has moved.
4. It sorts with whatever scratch area I can spare, even if my records are larger than that.
5. It never takes memory from the heap, unless my own key or comparison does.
6. The count of bytes moved is honest: it's zero just when my buffer was already sorted, and never less than the number of bytes that changed.

## Other rules
- A varint may be padded with zeros to as many as ten bytes, and keeps its padding. One that's longer, or has over 64 bits, is a `:bad_prefix`.
- If several records are damaged, the first is the one that's reported.
- Keys that are or contain a NaN tie with each other, so their records keep the order that they had.
