# Reviews

## 2027-01-09, at 22d75ea
I found no wrong answer and no crash. I found two inputs that take minutes where seconds would do. README.md's "Speed" names both kinds of growth, but none of its figures is over a minute.

### What I tried
- 231,000 random programs against a separate model, written from README.md and the tickets: `report --all-pairs`, `plan` and `plan --map`, with several stub sizes. They had recursion, nested fields and routines of up to two types. About 30,000 had both a hot routine and a join. Every output was the same.
- Odd spellings of the `hot` mark, of numbers, of names and of `--stub`, and sizes of 2^63 - 1.
- The example cut at every byte, given twice, reached through a link, and the command's output piped into itself. A closed input or output, and pipes that stall for two minutes at either end.
- About 25 large inputs. The times below are with up to four runs at once, on four cores.

### Bugs
**1. A 450 KB input takes over six minutes to report or plan.** It has 3,000 records with six fields each, and 100 routines that call each other.

    awk 'BEGIN { print "type u64 size 8"; x = 1
      for (i = 0; i < 3000; i++) { print "type S" i " size 128"
        for (j = 0; j < 16; j++) s[j] = 8 * j
        for (j = 0; j < 6; j++) { x = x * 16807 % 2147483647; k = j + x % (16 - j)
          print "field x" j " u64 at " s[k]; s[k] = s[j] }
        print "use f0<S" i ">" }
      for (r = 0; r < 100; r++) { print "routine f" r "<T> bytes 100"
        if (r % 2) print "reads T.x" int(r / 2) % 6
        print "calls f" (r + 1) % 100 "<T>\ncalls f" (2 * r) % 100 "<T>" } }' > records.layout

- Right: an answer in seconds. There are only 300,000 copies, and each routine has the same 183 near matches. With one routine that reads all six fields, the program finds 183 in 0.1 s.
- Seen: `report` took 384 s and `plan` 386 s. With 1,000 records, `report` took 27 s.
- With `f1` marked `hot`, which rules out every join, `plan` took 394 s to print that it saves 0 bytes.
- It doesn't need recursion. 10,000 records of three fields, with 200 routines that only call later ones, took 267 s to plan.

**2. A tenth more types takes a plan from 7 s to over 400 s.** A user is less likely to have this input, since it needs thousands of different offsets.

    awk -v n=4400 'BEGIN { print "type u64 size 8"
      for (i = 0; i < n; i++)
        print "type S" i " size " 8 * n "\nfield key u64 at " 8 * i "\nuse f0<S" i ">"
      for (r = 0; r < 1000; r++) { print "routine f" r "<T> bytes 100"
        print "calls f" (r + 1) % 1000 "<T>\ncalls f" (2 * r) % 1000 "<T>\nreads T.key" } }' > cliff.layout

- Right: one group for each routine, in about the 6.7 s that `plan` takes with `n=4000`.
- Seen: `plan` hadn't finished when I stopped it at 400 s.

### For the owner to decide
- **A file that's cut short can give a wrong merge, with exit code 0.** README.md says that each line ends with LF or CR LF, but a last line without one is accepted. If a file ends with `field key u64 at 160` and loses its last two bytes, that type is merged with one whose key is at 16. Refusing such a line would catch most cuts, but also some files written by hand. A cut between lines can't be seen without an end marker.
- **One `hot` mark can silently cost its callers all their savings.** Marking `matches` in examples/lists.layout takes the plan from 220 bytes saved to 0, and most of that was `find`'s. README.md says so, and a plan couldn't be built otherwise. But `plan` doesn't say which mark ruled a join out, and `report` still offers the near match.

## 2027-01-09, at d055542
A second review of the same code, looking where the one above didn't. I found no wrong answer and no crash. I found two more inputs that take minutes where seconds would do. README.md's "Speed" names both kinds of growth, but its figures don't prepare a user for these times.

### What I tried
- 154,000 random programs against a new, separate model: `report`, `plan`, `plan --map`, and `why` on four pairs of copies in each. They had routines of no to three types, built types such as `Box<T>.v` and `*T`, paths through pointers, all five actions, hot marks and offsets above 2^62. Sections were shuffled, with odd spaces, comments and mixed line ends. About 36,000 had a join. Every output was the same.
- The ticket's "same answers as today, as quickly", against a build of 9a03f75. On six large inputs with no mark, `report` and `plan` printed the same, in about the same time.
- Non-blocking pipes, a socket, a limit on the output file's size, and signals during output. Odd file names, UTF-16, trailing NUL bytes, odd arguments to `why`, and types nested 1,000 deep with a small stack limit.
- About 25 large inputs of other shapes, such as a million calls from one routine, 500,000 fields, 3,000 parameters, and 10,000 types that point to each other at random. That last one took 66 s to report. The times are with up to four runs at once, on four cores.

### Bugs
**1. A 28 KB input takes seven minutes to report or plan.** It has 300 records of two fields, and one routine that converts any of them to any other. There's no recursion. This may be the same fault as bug 1 above, but a routine of two types gets there with a tenth of the records, and three routines in all.

    awk -v n=300 'BEGIN { print "type u64 size 8\nroutine get<T> bytes 30\nreads T.x\nreads T.y"
      print "routine convert<A, B> bytes 100\ncalls get<A>\ncalls get<B>\nroutine row<T> bytes 100"
      for (i = 0; i < n; i++) print "calls convert<T, S" i ">"
      for (i = 0; i < n; i++) { print "type S" i " size 320\nfield x u64 at " 8 * (i % 20)
        print "field y u64 at " 160 + 8 * int(i / 20) "\nuse row<S" i ">" } }' > pairs.layout

- Right: an answer in seconds. There are only 90,600 copies and 147,199 near matches, and the plan is 2.6 MB.
- Seen: `report` took 441 s and `plan` 423 s. With `n=100`, `report` took 3.4 s, and with `n=200`, 55 s. With `n=400`, I stopped both commands at 540 s, though `why` answers in 0.2 s.

**2. Raising `--stub` by one takes a plan from 0.4 s to over six minutes.** The input has 10 types, and 20,000 routines that call each other. TICKET.md says that the owner does raise `--stub`.

    awk 'BEGIN { print "type u64 size 8"
      for (i = 0; i < 10; i++) print "type S" i " size 80\nfield key u64 at " 8 * i "\nuse f0<S" i ">"
      for (r = 0; r < 20000; r++) { print "routine f" r "<T> bytes 100\nreads T.key"
        print "calls f" (r + 1) % 20000 "<T>\ncalls f" (2 * r) % 20000 "<T>" } }' > stub.layout

- Right: with `--stub 90`, no join pays, so the plan is one line that saves 0 bytes. It should take about the 0.4 s that `report` and `plan --stub 89` each take.
- Seen: `plan stub.layout --stub 90` printed that line after 392 s. With 5,000 routines it took 22 s.
- It doesn't need recursion. When the routines only call later ones, it took 115 s.
- It doesn't need `--stub` either, if the routines are small. With 20,000 routines of 8 bytes, each calling the next and two at random, I stopped `plan` at 100 s.

### For the owner to decide
- **A pointer type that forgets `pointers 0` is merged with a number, with exit code 0.** NOTES.md allows this, as a pointer that the collector ignores. But it's accepted even when the record that holds the field lists a pointer at that very place, as here, where `move<Node>` and `move<Count>` share a body:

      type u64 size 8
      type *Node size 8
      type Node size 16 pointers 8
        field next *Node at 8
      type Count size 16
        field next u64 at 8
      routine move<T> bytes 50
        copies T.next
      use move<Node>
      use move<Count>

  The shared code wouldn't treat `next` as a pointer. The opposite slip, where `*Node` lists the pointer and `Node` doesn't, is refused. You've already chosen to accept a pointer in the middle of a `u64` field. This case is narrower, since the field's own type is a `*` type.
