# share-code
A compiler makes a copy of a generic routine for every type that it's used with. This command reads the types' layouts and a summary of each routine, and finds the copies that can share one body because they depend on the same sizes, offsets and pointer positions. It reports the bytes saved, a concrete difference for each merge that it refuses, and the near matches that passing one offset as an argument would unite.

Build it with `stet build`, which writes tmp/main.

    $ tmp/main report examples/lists.layout
    find: 4 copies in 3 bodies, 200 bytes saved
      body 1: find<User> = find<File>
      body 2: find<Job>
      body 3: find<Tag>
      1 and 2 differ 1 call down: the offset of T.key is 8 in matches<User> but 16 in matches<Job>
      2 and 3 differ 1 call down: the offset of T.key is 16 in matches<Job> but 8 in matches<Tag>
      near match of 1, 2: pass the offset of T.key in matches (8, 16) to save up to 200 bytes
    ...
    total: 11 copies in 8 bodies, 350 bytes saved (1310 before, 960 after)

Each body is compared with the one before it. Add `--all-pairs` to compare every pair, or ask about any two copies:

    $ tmp/main why examples/lists.layout 'find<File>' 'find<Job>'
    find<File> and find<Job> can't share a body:
      line 29 calls matches<File> and matches<Job>
      the offset of T.key is 8 in matches<File> but 16 in matches<Job>
      near match: pass that offset to unite them

The file `-` is standard input. The exit code is 1 for a mistake in the input, 2 for a wrong command line or a file that can't be read, and 3 if output was lost.

## The input
Each line has one statement, and `#` starts a comment. Types, routines and uses can come in any order. Numbers are decimal, and count bytes.

    type u64 size 8
    type *Node size 8 pointers 0     # A pointer type has a layout, like any other.
    type Node size 16 pointers 8     # List every pointer, including those inside fields.
      field key u64 at 0
      field next *Node at 8
    type Vec<Node> size 24 pointers 0

    routine collect<T> bytes 120     # This is the size of one copy's code.
      reads T.key
      copies Vec<T>
      calls collect<T.next.*>

    use collect<Node>                # The copies are these, and all that they call.

In a summary, `T.key` is a field, `T.next.*` is what a pointer points to, and `Vec<T>` and `*T` are types built from others.

| A line of a summary | Depends on |
|-|-|
| `copies X` or `reads X` | X's offset if it's a field, its size and its pointer positions |
| `addresses X` | only its offset |
| `measures X` | only its size |
| `scans X` | only its pointer positions |
| `calls f<X, Y>` | all that `f<X, Y>` depends on. X and Y are just types, so to pass a field's address, add `addresses X` |

`copies`, `reads` and `addresses` also read each pointer that their path follows.

## Near matches
Bodies are a near match if only offsets differ, in them or in anything they call, and all of those differ by the same amount. If several offsets move together, as the fields of an inner record do, the report says to pass one "and find the others from it". A body can be in several near matches, so their savings don't add up, and they leave out the cost of the argument.

## What's proved and what's tested
- **Checked on every run, by a proved check:** if two copies share a body, their facts agree, and so do those of the copies that they reach by any chain of calls, however long. The command would stop before it reported a wrong merge.
- **Proved:** in any difference that's found, the same calls lead from the two copies to the two that it names, and those have different values for its fact. Putting it into words is only tested.
- **Only tested:** reading the input, finding the copies and the values of their facts (which both of the above rely on), that every possible merge is made, the near matches and the byte counts. The tests compare the whole report with a slow, plain version's on thousands of random programs.

## Speed
Grouping is Hopcroft's algorithm, and takes O(calls × log copies). Two million copies take 1.3 s and 260 MB, and 40 million take 31 s and 5 GB.

Two things grow faster. Each difference takes time for its depth, so a chain of 50,000 calls that differs only at the end takes 26 s. And the bodies of a routine that differ only in offsets are compared in pairs, so 10,000 of those take about a second, and 100,000 take 42 s.
