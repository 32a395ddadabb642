# Notes

## Open questions
- **Should alignment be a layout fact?** SPEC.md names sizes, offsets and pointer positions, so those are the only facts. A compiler that copies with aligned loads would need a fourth.
- **Can a summary depend on what a type means, and not on its layout,** as a float addition or a call of the type's own method does? For now it can't, and the command trusts each summary to be complete.
- **Should the report list every pair of bodies?** A routine with 1,000 bodies has half a million refused merges. So by default each body is compared with the one before it, and the other pairs are there on request.
- **Should `scans T.a` and `calls f<T.a>` depend on where the field is?** For now they use only its type, and a summary has to add `addresses T.a`. One that forgets to gets a merge of copies whose field is at different offsets. Always using the offset would be safer, but would keep apart copies that only ask about the type.
- **Should a layout say how wide a pointer is, and which fields are a union?** It says neither, so `size 8 pointers 6 7` is accepted, and so is a pointer in the middle of a `u64` field. With those facts, both could be refused as contradictions.
- **How large an input has to work?** SPEC.md gives no size, so no valid input is refused for its cost. README.md lists the kinds that take far more time or memory than their size, and a few hundred bytes can ask for more copies than fit in memory. The alternatives are a limit on the copies, and an option that leaves out near matches.
- **Can the input come from someone who isn't trusted?** A report prints names as they are, even with non-ASCII control characters or marks that reverse the text. They could be escaped or refused.

## Rules that must always hold
1. Two copies share a body only when every layout fact that they use agrees, including the facts that their callees use, however deep or recursive the calls are.
2. A field that a routine never depends on can't keep its copies apart. If all that two copies use agrees, they share a body.
3. Every refused merge comes with a concrete difference, which is really there and which the copies really use.
4. A near match is reported exactly when passing one offset would unite the bodies.
5. The bytes saved are those of the copies that are no longer needed, and no copy is lost or counted twice.
6. Input that's incomplete or contradicts itself is refused with its line number. It never gives a report, a crash or an endless run.

## Other rules
- Only copies of the same routine are merged, and each has the size that its `routine` line gives.
- Routines are listed by the bytes that they save, and then in the input's order. One with no copies is left out.
- Copies and bodies are in the order in which they're found: the `use` lines first, and then breadth first.
- The difference that's shown is the fewest calls away, and of those, the first in the summaries' order.
- An offset counts from the start of the whole object, so `T.a.b` depends only on the sum of the two offsets.
- A type needs a layout if it's a field's type, is passed to a routine, or has its size or pointers used. So a recursion over ever larger types is an error, and `*void` needs no layout for `void`.
- A type that a summary names has to appear in a `type` line, if only as a part of another type's name.
- Fields may overlap, as in a union, and a layout needn't list the fields that no summary names.
- A type can't contain itself, directly or through other types' fields, even if its size is 0.
- A pointer position exists only if a layout lists it, so a pointer type that lists none is one that the collector ignores.
- A summary's fields and types are only checked in the copies that are made of it.
- A name can have any characters but spaces, ASCII control characters and `< > , . * #`. A parameter hides a type of the same name.
- A space can come before a path's `.`, but not after it.
- A carriage return with text on both sides is refused, even in a comment.
- Types can nest 1,000 deep, and numbers go up to 2^63 - 1.
- Only one mistake is reported, and it needn't be the first in the file.
- `why` exits with 0 whether or not the copies can merge, and with 2 if the program has no such copy.
