# Notes

## Open questions about the spec
- **May an object be larger than a block?** The spec doesn't say. For now it may not: the caller
  chooses the block size, and a larger object is refused with a message that names that option.
- **Does a survivor that stays where it is count as copied?** For now it doesn't, since no byte of
  it moves. The bytes that survived are reported too, for anyone who wants the stricter measure.

## Rules that must always hold
1. An object that I can reach is never lost, and its bytes and references stay as I left them.
2. Survivors keep their age order.
3. A collection moves nothing outside its window.
4. Every reference into the window is known without scanning the rest of the heap, and a reference
   is remembered only if its target will be collected before its source.
5. My allocation is never refused for lack of room until a full collection has cleared all that's
   dead, including cycles that span several windows.
6. The bytes that are reported as copied and as freed are the bytes that were.
