# share-code
A compiler makes a separate copy of a generic routine for every type that it's used with, which makes programs large. Many of those copies could be the same machine code, because their types agree on every size, offset and pointer position that the routine depends on. This command finds them, so that a compiler can keep just one.

## An example
Run `stet build`, which writes the command to tmp/main. The commands below then run just as they're shown, from the project's folder.

The input gives each type's *layout*, which is its size and where its fields and pointers are. It gives each routine's *summary*, which is the size of its code and a list of what it reads, copies and calls. The `use` lines say which copies the program needs.

    $ cat examples/small.layout
    type u64 size 8

    type User size 16
      field id u64 at 0
    type File size 32
      field id u64 at 0
    type Job size 16
      field id u64 at 8

    routine hash<T> bytes 100
      reads T.id

    use hash<User>
    use hash<File>
    use hash<Job>

A *body* is one piece of code, which several copies may share. `report` lists each routine's bodies, and says what keeps them apart.

    $ tmp/main report examples/small.layout
    hash: 3 copies in 2 bodies, 100 bytes saved
      body 1: hash<User> = hash<File>
      body 2: hash<Job>
      1 and 2 differ: the offset of T.id is 0 in hash<User> but 8 in hash<Job>
      near match of 1, 2: pass the offset of T.id in hash (0, 8) to save up to 100 bytes

    total: 3 copies in 2 bodies, 100 bytes saved (300 before, 200 after)

User and File have different sizes, but `hash` only reads `id`, which they both have at 0. So their copies are *merged*, and share a body. Job has its `id` at 8, and needs another. The two bodies are a *near match*, because one could do for both if it were passed that offset as an argument.

`plan` chooses which near matches are worth using. The bodies that it *joins* form a *group*, which keeps one copy of the code. Each of them becomes a *stub*, which is a few bytes of code that pass its offset and jump to the group's code.

    $ tmp/main plan examples/small.layout
    hash: 2 bodies to 1, 80 bytes saved
      pass the offset of T.id in hash
        0: hash<User> = hash<File>
        8: hash<Job>

    total: 2 bodies to 1, 80 bytes saved (200 before, 120 after)

The 120 bytes that are left are one copy of `hash`, and two stubs of 10 bytes each. The command writes no code itself, so it's up to the compiler to follow the plan.

## The commands
- `report FILE [--all-pairs]` prints the report. It compares each body with the one before it, or with `--all-pairs`, with every other body of its routine.
- `plan FILE [--stub N] [--map]` prints the plan. "Plans" below explains its options.
- `why FILE FIRST SECOND` says whether two copies share a body, and if they don't, where they differ.

examples/lists.layout is a larger input, with pointers, calls and a recursion. Two of its copies differ only in a routine that they call:

    $ tmp/main why examples/lists.layout 'find<File>' 'find<Job>'
    find<File> and find<Job> can't share a body:
      line 29 calls matches<File> and matches<Job>
      the offset of T.key is 8 in matches<File> but 16 in matches<Job>
      near match: pass that offset to unite them

The file `-` is standard input. The exit code is 1 for a mistake in the input, 2 for a wrong command line or a file that can't be read, and 3 if output was lost. If the reader of a pipe goes away, as `head` does, it's 141.

## The input
Each line has one statement and ends with LF or CR LF, and `#` starts a comment. Types, routines and uses can come in any order. Numbers are decimal, and count bytes.

The last line needs its LF too, even if it's blank or a comment, or else the input is refused as one that may be cut short. **A cut between two lines can't be seen,** so what's left is taken for the whole program.

    type u64 size 8
    type *Node size 8 pointers 0     # A pointer type has a layout, like any other.
    type Node size 16 pointers 8     # List every pointer, including those inside fields.
      field key u64 at 0
      field next *Node at 8
    type Vec<Node> size 24 pointers 0

    routine collect<T> bytes 120     # This is the size of one copy's code.
      reads T.key
      copies Vec<T>
      calls collect<T.next.*>

    routine find<T> bytes 200 hot    # A plan never gives this one an argument.
      reads T.key

    use collect<Node>                # The copies are these, and all that they call.

In a summary, `T.key` is a field, `T.next.*` is what a pointer points to, and `Vec<T>` and `*T` are types built from others.

| A line of a summary | Depends on |
|-|-|
| `copies X` or `reads X` | X's offset if it's a field, its size and its pointer positions |
| `addresses X` | only its offset |
| `measures X` | only its size |
| `scans X` | only its pointer positions |
| `calls f<X, Y>` | all that `f<X, Y>` depends on. X and Y are just types, so to pass a field's address, add `addresses X` |

`copies`, `reads` and `addresses` also read each pointer that their path follows.

A type has to list each pointer that its fields' types list. In the other direction, a field is refused if all of these hold, as they do when `pointers 0` is forgotten on `*Node` above:
- Its type is a `*` type whose layout lists no pointers.
- The type that directly holds it lists a pointer at one of the field's bytes.
- No other field of that type puts a pointer at that position, as a union's other member may.

**Otherwise, summaries and layouts are trusted.** If one leaves something out, copies that differ in it are merged.
- Alignment isn't compared, and nor is what a type means. Code that uses aligned loads, adds floats or calls a type's own method depends on more than a summary can say.
- A pointer that's left out of both its own type's layout and its holder's goes unnoticed.
- `scans T.a` uses only the field's type, as `measures T.a` and `calls f<T.a>` do. If the field's place matters, add `addresses T.a`.

## Near matches
Bodies are a near match if only offsets differ, in them or in anything they call, and all of those differ by the same amount. With three or more bodies, the same offsets have to differ in each pair. If several offsets move together, as the fields of an inner record do, the report says to pass one "and find the others from it". A body can be in several near matches, so their savings don't add up, and they leave out the cost of the argument.

## Plans
A plan puts the report's bodies in groups, and each group keeps one copy of its routine's code. In a group of two or more, that code takes one offset as an argument, and each body adds a stub that passes it, even if only shared code calls that body. A stub is 10 bytes, unless `--stub N` gives another size. The total's "before" is the report's "after".

Joining two bodies joins their whole groups. Each call in shared code has one target, so it also joins the bodies that they reach by the same calls. A join is allowed only if every group of two or more is then a near match, and isn't of a hot routine.

The plan takes each of the report's near matches once, largest "save up to" first, and joins each of its bodies to the first earlier one that's allowed. It undoes those joins unless they made the whole program smaller, so breaking even isn't enough, but a callee may lose bytes when the whole gains. **The plan needn't be the smallest possible,** since an early choice can rule out better ones.

`--map` is for a compiler to read. It prints only a line for each copy, in the order in which they're found. The three columns are separated by tabs: the copy, the first copy of its group's first body, and its offset, or `-` if its body is alone.

    $ tmp/main plan examples/small.layout --map
    hash<User>	hash<User>	0
    hash<File>	hash<User>	0
    hash<Job>	hash<User>	8

### Hot routines
A stub costs a jump on every call, and an offset takes up a register. To spare a routine both, end its `routine` line with `hot`.
- Each of its bodies stays alone, whatever `--stub` is. It has no section in the plan and its copies have `-` in the map, but its bodies and bytes count in the total.
- Its copies that share a body still share it. `report` and `why` ignore the mark, so they still show its near matches.
- The mark isn't inherited, so a routine that it calls may be given an argument.
- **Its callers can lose savings too.** A call in shared code has one target, so two bodies stay apart if the same calls lead them to different bodies of a hot routine, at any depth. They can be joined if those calls lead to one body.

As the name of a routine, a type or a field, `hot` marks nothing.

## What's proved and what's tested
In short, no merge is wrong or missed, each difference and near match is real, and a plan can be built. Each of those rests on a proof, or on a proved check that's made as the command runs. Reading the input, choosing a plan's joins and printing the answers are only tested.

A *fact* is a size, an offset or a set of pointer positions that a summary depends on, and src/meaning.stet says what its value is in a copy. Apart from the one on the last line's end, the proofs begin once the input has been read into layouts, and into each routine's list of facts and calls. They end just before the answers are put into words. The proofs trust the lookup of a field by its name, and that reading an entry of the library's maps and sets (`key_at`) returns.

Bytes are counted from the `routine` lines and `--stub` alone. Code that takes an offset is assumed to be no larger than code that doesn't.

**Checked on every run, by a proved check.** The command would stop before it printed an answer that broke one of these.
- **No merge is wrong.** If two copies share a body, they're of one routine, and their types give its facts the same values. The same holds for the two copies that they reach by any chain of calls, however long.
- **A plan can be built.** The same call from any two copies in a group lands in one group. In a group of two or more, at any depth of calls, each fact is the same in all of its copies, or is an offset at a fixed distance from the one that each copy passes.
- **A hot routine is never given an argument or a stub.** Each of its copies is in a group of just one body.
- **A plan never makes the program larger** in total, though one routine may grow.

**Proved**
- **Input that stops in the middle of a line is never accepted.** The line and the words of the refusal are only tested.
- **The copies** are those that the `use` lines name and all that they call, each once. Each has the callees and the values that its own types give it.
- **Every possible merge is made.** Two copies share a body unless the same calls lead from them to copies of different routines, or to a fact with two values.
- **A hot mark never changes which copies share a body.** The rule above and "No merge is wrong" settle that between them, and neither looks at the mark.
- **A difference is always found** for two copies of a routine that don't share a body. The same calls lead to the two copies that it names, those are of one routine, and their types give its fact different values. The search for it ends, and can't crash.
- **A near match really unites its bodies.** At any depth of calls, each fact is the same in all of them, or is an offset that each body moves by its own fixed amount. The offsets that are listed are the bodies' own.
- **No near pair is missed.** If two bodies of a routine, and all that they call, differ only in offsets and by one amount, they're in a near match together. This and the rule above rely on a proved check, made on each run that needs it, that bodies which differ only in offsets call bodies which do too.
- **The bytes saved,** for each routine and in total, are those of all the copies but the first of each body. Each copy is counted once, and belongs to one body.
- **A plan has each copy in exactly one group,** with all that share its body. Unless that body is alone, the copy is given the value that its own types give the group's offset.
- **A plan's size,** for each routine and in total, is one copy of the code for each group, and a stub for each body in a group of two or more.

Apart from the search for a difference, these are about runs that finish. None of them says that valid input is accepted.

**Only tested.** Tests check each of these, but nothing proves them.
- Reading the command line and the input, which includes the `hot` mark and the rules on a field's pointers, and working out the facts that each line of a summary uses.
- That valid input gets a report, and a mistake is refused with its line, without a crash or an endless run. A separate, plain reader judges thousands of damaged and random inputs.
- Speed and memory, on large inputs, of which a dozen are drawn at random.
- That the checks on merges, near matches and plans never have to stop the command.
- That a plan makes the joins that "Plans" describes, that it skips none that would be kept, and that a mark rules out only those that "Hot routines" describes. A plan that joined nothing would pass every proof.
- That `report` and `why` print the same with a mark as without it.
- That the difference shown is the nearest, that each near match is as large as it can be and is listed once, and what a near match would save.
- That `report`, `why` and `plan` print those answers, all of them and in order, and that a plan's bytes saved or lost are the change in its size. All that they print is compared with a slow, plain version's on a thousand or more random programs.

## Speed
Expect an answer in a second or two for an ordinary program of up to about two million copies. Some unusual shapes of input take minutes, and they're listed below.

| The input | Its time and memory |
|-|-|
| Two million copies in 1,242 bodies | 1.3 s and 260 MB to report, and about 1.5 s to plan |
| 40 million copies | 31 s and 5 GB |
| 3,000 records of six fields, used by 100 routines that call each other | about a second to report or plan |
| A routine of two types that has 90,000 bodies | about a second to report or plan |
| 20,000 routines that call each other | half a second to plan, whatever `--stub` is |
| 4,400 types, used by 1,000 routines | about 10 s and 1.3 GB |

Finding the bodies takes time in proportion to the calls between copies, times the logarithm of the number of copies. If any routine is hot, a plan does that work a second time, and needs about a tenth more memory.

For these shapes, the time grows faster than the input, and **most can take minutes:**
- **A recursion that shuffles its types** can make a copy for every arrangement of them. With 10 types, that's 3.6 million copies.
- **A long chain of calls** is followed again for each difference in the report. A chain of 50,000 calls that differs only at the end takes from half a minute to a minute.
- **Bodies that differ in many offsets,** in them or in anything they call, have to be compared two at a time. That begins past 64 offsets if routines have about 1,000 bodies each, and sooner if they have fewer, such as past 10 offsets for 100 bodies. 3,000 records of 70 fields, used by 100 routines that call each other, take 2.5 minutes. Types that point to each other can have another offset at each depth, and 10,000 that do so at random take from 10 s to a minute.
- **Those comparisons can also fill memory.** The command remembers about half a gigabyte of their results, and beyond that, one bit for each pair that isn't a near match. But a comparison can't stop while its two bodies still look like one, so two rings of 5,000 and 5,001 types that each point to the next can take 1.8 GB. Near matches that there was no room to remember are compared again. With 70 fields that move together, the plan of 4,400 types and 1,000 routines hadn't finished after 10 minutes.
- **Many offsets with few values each** make near matches slow to find. 100,000 records of 40 fields, each in one of two places, take a minute.
- **A join that a plan tries and then undoes** takes time for all the calls that it followed. 20,000 routines that only call later ones take a minute to plan, if many would pay alone but their callees lose more. A chain of types in which every pair is a near match takes 6 s for 1,000 types, and 3.5 minutes for 3,000.
- **A large union** is slow to read, since each field is checked against all of its type's pointers. One of 20,000 fields with 20,000 pointers each takes about 5 s.

## Finding your way in the code
Each file in src/ begins by saying what it does. A run goes through them in this order.

| To | See |
|-|-|
| read the input | program.stet, with syntax, types and routine |
| find the copies | copies.stet |
| find the bodies, by Hopcroft's algorithm | bodies.stet, with refinement |
| compare two bodies | differences.stet, and finder.stet with families, columns and search. shifts.stet says what a near match means |
| gather the near matches | near.stet, with candidates |
| choose a plan, and check it | joins.stet, with matches, grouping, hot and shortcuts, and then sharing.stet |
| print the answer | report.stet, plan.stet and why.stet |

The code has a few words of its own. A body goes by its *leader*, which is its first copy. A *family* is the bodies that differ in nothing but offsets, and a *shift* is the amount by which a near match's offsets differ between two of them. A *class* is any copies that have the same label, as those of a body, a family or a group do.

`stet prove --thorough` checks the proofs, and `stet test --thorough --scripts` runs the tests. The .tests files sit beside the code that they test, and large inputs go in test/large.sh. NOTES.md has the rules that the comments cite by number, and the details that this page leaves out.
