# Notes

## Open questions
- **Should alignment be a layout fact?** SPEC.md names sizes, offsets and pointer positions, so those are the only facts. A compiler that copies with aligned loads would need a fourth.
- **Can a summary depend on what a type means, and not on its layout,** as a float addition or a call of the type's own method does? For now it can't, and the command trusts each summary to be complete.
- **Should the report list every pair of bodies?** A routine with 1,000 bodies has half a million refused merges. So by default each body is compared with the one before it, and the other pairs are there on request.

## Rules that must always hold
1. Two copies share a body only when every layout fact that they use agrees, including the facts that their callees use, however deep or recursive the calls are.
2. A field that a routine never depends on can't keep its copies apart. If all that two copies use agrees, they share a body.
3. Every refused merge comes with a concrete difference, which is really there and which the copies really use.
4. A near match is reported exactly when passing one offset would unite the bodies.
5. The bytes saved are those of the copies that are no longer needed, and no copy is lost or counted twice.
6. Input that's incomplete or contradicts itself is refused with its line number. It never gives a report, a crash or an endless run.
