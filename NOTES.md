# Notes

## Rules that must always hold
1. Two copies of a routine share a body exactly when every layout fact that they use agrees, including the facts that their callees use, however deep or recursive the calls are. So neither a field that the routine never depends on nor a hot mark changes which copies share one.
2. Every refused merge comes with a concrete difference, which is really there and which the copies really use.
3. A near match is reported exactly when passing one offset would unite the bodies.
4. The bytes saved are those of the copies that are no longer needed, and no copy is lost or counted twice.
5. Input that's incomplete or contradicts itself is refused with its line number. It never gives a report, a plan, a crash or an endless run.
6. A plan can be built. Every copy is in exactly one group, along with all that share its body. One offset unites each group of two or more, and each of its copies is given its own value of that offset. The same call from any two copies in a group lands in one group.
7. A plan's bytes are exact, stubs included, and it never makes the program larger.
8. A hot routine is never given an argument or a stub.

## Other rules

### Layouts and summaries
- An offset counts from the start of the whole object, so `T.a.b` depends only on the sum of the two offsets.
- A type needs a layout if it's a field's type, is passed to a routine, or has its size or pointers used. So a recursion over ever larger types is an error, and `*void` needs no layout for `void`. Any other type that a summary names has to appear in a `type` line, if only as a part of another type's name.
- Fields may overlap, as in a union, and a layout needn't list the fields that no summary names.
- A pointer is only a position that a layout lists. It has no width, so `size 8 pointers 6 7` is accepted, and so is a pointer in the middle of a `u64` field. A `*` type that lists none is one that the collector ignores, where README.md's rule on such fields accepts it.
- A type can't contain itself, directly or through other types' fields, even if its size is 0.
- A summary's fields and types are only checked in the copies that are made of it.

### Spelling and limits
- A name can have any characters but spaces, ASCII control characters and `< > , . * #`. It's printed as it is. A parameter hides a type of the same name.
- A space can come before a path's `.`, but not after it.
- The mark is exactly `hot`, in lower case. Any other word there, or anything but a comment after it, is a mistake.
- A carriage return with text on both sides is refused, even in a comment.
- Input that's empty, or only a byte order mark, has no last line, and is accepted.
- Types can nest 1,000 deep, and numbers go up to 2^63 - 1. No valid input is refused for the time or memory that it takes.
- `--stub` takes a whole number from 0 to 2^63 - 1, in decimal and with or without a sign. Anything else exits with 2.

### Answers
- Only one mistake is reported, and it needn't be the first in the file. A last line without its LF is reported before any other. If several positions break the rule on pointers in one field, the lowest is named.
- Copies and bodies are in the order in which they're found: the `use` lines first, and then breadth first.
- The report lists routines by the bytes that they save, and then in the input's order. One with no copies is left out.
- A plan follows the report's order, and not what the plan saves. That goes for its routines, for its bodies, and for trying near matches whose "save up to" is the same. Groups go by their first body.
- The difference that's shown is the fewest calls away, and of those, the first in the summaries' order. A group's offset is that difference for its first two bodies, as the report would name it for just that group.
- `why` exits with 0 whether or not the copies can merge, and with 2 if the program has no such copy.
