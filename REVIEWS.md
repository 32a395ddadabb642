# Reviews

## 2027-01-09, at 22d75ea
I found no wrong answer and no crash. I found two inputs that take minutes where seconds would do. README.md's "Speed" names both kinds of growth, but none of its figures is over a minute.

### What I tried
- 231,000 random programs against a separate model, written from README.md and the tickets: `report --all-pairs`, `plan` and `plan --map`, with several stub sizes. They had recursion, nested fields and routines of up to two types. About 30,000 had both a hot routine and a join. Every output was the same.
- Odd spellings of the `hot` mark, of numbers, of names and of `--stub`, and sizes of 2^63 - 1.
- The example cut at every byte, given twice, reached through a link, and the command's output piped into itself. A closed input or output, and pipes that stall for two minutes at either end.
- About 25 large inputs. The times below are with up to four runs at once, on four cores.

### Bugs
**1. A 450 KB input takes over six minutes to report or plan.** It has 3,000 records with six fields each, and 100 routines that call each other.

    awk 'BEGIN { print "type u64 size 8"; x = 1
      for (i = 0; i < 3000; i++) { print "type S" i " size 128"
        for (j = 0; j < 16; j++) s[j] = 8 * j
        for (j = 0; j < 6; j++) { x = x * 16807 % 2147483647; k = j + x % (16 - j)
          print "field x" j " u64 at " s[k]; s[k] = s[j] }
        print "use f0<S" i ">" }
      for (r = 0; r < 100; r++) { print "routine f" r "<T> bytes 100"
        if (r % 2) print "reads T.x" int(r / 2) % 6
        print "calls f" (r + 1) % 100 "<T>\ncalls f" (2 * r) % 100 "<T>" } }' > records.layout

- Right: an answer in seconds. There are only 300,000 copies, and each routine has the same 183 near matches. With one routine that reads all six fields, the program finds 183 in 0.1 s.
- Seen: `report` took 384 s and `plan` 386 s. With 1,000 records, `report` took 27 s.
- With `f1` marked `hot`, which rules out every join, `plan` took 394 s to print that it saves 0 bytes.
- It doesn't need recursion. 10,000 records of three fields, with 200 routines that only call later ones, took 267 s to plan.

**2. A tenth more types takes a plan from 7 s to over 400 s.** A user is less likely to have this input, since it needs thousands of different offsets.

    awk -v n=4400 'BEGIN { print "type u64 size 8"
      for (i = 0; i < n; i++)
        print "type S" i " size " 8 * n "\nfield key u64 at " 8 * i "\nuse f0<S" i ">"
      for (r = 0; r < 1000; r++) { print "routine f" r "<T> bytes 100"
        print "calls f" (r + 1) % 1000 "<T>\ncalls f" (2 * r) % 1000 "<T>\nreads T.key" } }' > cliff.layout

- Right: one group for each routine, in about the 6.7 s that `plan` takes with `n=4000`.
- Seen: `plan` hadn't finished when I stopped it at 400 s.

### For the owner to decide
- **A file that's cut short can give a wrong merge, with exit code 0.** README.md says that each line ends with LF or CR LF, but a last line without one is accepted. If a file ends with `field key u64 at 160` and loses its last two bytes, that type is merged with one whose key is at 16. Refusing such a line would catch most cuts, but also some files written by hand. A cut between lines can't be seen without an end marker.
- **One `hot` mark can silently cost its callers all their savings.** Marking `matches` in examples/lists.layout takes the plan from 220 bytes saved to 0, and most of that was `find`'s. README.md says so, and a plan couldn't be built otherwise. But `plan` doesn't say which mark ruled a join out, and `report` still offers the near match.
