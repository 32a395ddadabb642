# Notes

## Open questions
There are none.

## Rules that must always hold
1. Two copies share a body only when every layout fact that they use agrees, including the facts that their callees use, however deep or recursive the calls are.
2. A field that a routine never depends on can't keep its copies apart. If all that two copies use agrees, they share a body.
3. Every refused merge comes with a concrete difference, which is really there and which the copies really use.
4. A near match is reported exactly when passing one offset would unite the bodies.
5. The bytes saved are those of the copies that are no longer needed, and no copy is lost or counted twice.
6. Input that's incomplete or contradicts itself is refused with its line number. That includes input that stops in the middle of a line, and a `*` field whose type leaves out a pointer that its holder lists, as README.md describes. It never gives a report, a plan, a crash or an endless run.
7. A plan can be built: one offset unites each group of two or more, and the same call from any two copies in a group lands in one group.
8. Every copy is in exactly one group of a plan, along with all that share its body, and is given its own offset.
9. A plan's bytes are exact, stubs included, and it never makes the program larger.
10. A hot routine is never given an argument or a stub.
11. Marking a routine never changes which copies share a body.
12. No near match or saving is given up for speed.

## Other rules
- Only copies of the same routine are merged, and each has the size that its `routine` line gives.
- Routines are listed by the bytes that they save, and then in the input's order. One with no copies is left out.
- Copies and bodies are in the order in which they're found: the `use` lines first, and then breadth first.
- The difference that's shown is the fewest calls away, and of those, the first in the summaries' order.
- An offset counts from the start of the whole object, so `T.a.b` depends only on the sum of the two offsets.
- A type needs a layout if it's a field's type, is passed to a routine, or has its size or pointers used. So a recursion over ever larger types is an error, and `*void` needs no layout for `void`.
- A type that a summary names has to appear in a `type` line, if only as a part of another type's name.
- Fields may overlap, as in a union, and a layout needn't list the fields that no summary names.
- A pointer has no width, so `size 8 pointers 6 7` is accepted, and so is a pointer in the middle of a `u64` field.
- A type can't contain itself, directly or through other types' fields, even if its size is 0.
- A pointer position exists only if a layout lists it, so a pointer type that lists none is one that the collector ignores, where README.md's rule on such fields accepts it. If several positions break that rule in one field, the lowest is named.
- A summary's fields and types are only checked in the copies that are made of it.
- A name can have any characters but spaces, ASCII control characters and `< > , . * #`. It's printed as it is. A parameter hides a type of the same name.
- A space can come before a path's `.`, but not after it.
- A carriage return with text on both sides is refused, even in a comment.
- Types can nest 1,000 deep, and numbers go up to 2^63 - 1. No valid input is refused for the time or memory that it takes.
- Only one mistake is reported, and it needn't be the first in the file. A last line without its LF is reported before any other.
- Input that's empty, or only a byte order mark, has no last line, and is accepted.
- `why` exits with 0 whether or not the copies can merge, and with 2 if the program has no such copy.
- A plan takes the near matches with the largest "save up to" first, and ties in the report's order. It keeps one's joins only if the program is then smaller than it was just before them, so breaking even isn't enough.
- Two bodies aren't joined if the same calls lead them to different bodies of a hot routine, at any depth, since rules 7 and 10 couldn't both hold. They can be joined if those calls lead to one body.
- A plan doesn't say which mark ruled a join out.
- The mark is exactly `hot`, in lower case. Any other word there, or anything but a comment after it, is a mistake.
- A plan lists routines and bodies in the report's order, and not by what the plan saves. Groups go by their first body.
- A group's offset is the one that the report would name for just its bodies, which is where the first two of them differ first.
- Each body in a group of two or more has a stub, even if only shared code calls it.
- `--stub` takes a whole number from 0 to 2^63 - 1, in decimal and with or without a sign. Anything else exits with 2.
