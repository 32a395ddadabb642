# Writes a large input: awk -v kind=KIND -v n=N -f generate.awk
# In a kind whose routines have numbers, -v hot=NAME marks that routine.

function routine(name, bytes) {
  print "routine " name "<T> bytes " (bytes ? bytes : 100) (name == hot ? " hot" : "")
}

function record(name, size, key, tag, following) {
  print "type *" name " size 8 pointers 0"
  print "type " name " size " size " pointers 0"
  print "  field next *" following " at 0"
  print "  field key u64 at " key
  print "  field tag u64 at " tag
}

# Returns a number below `limit`. This gives the same ones in every awk, which rand() doesn't.
function draw(limit) { state = state * 16807 % 2147483647; return state % limit }

# Makes a record whose fields x0, x1 and so on are each in a different one of 16 places.
function shuffled_record(name, field_count, places, j, k) {
  print "type " name " size 128"
  for (j = 0; j < 16; j++) places[j] = 8 * j
  for (j = 0; j < field_count; j++) {
    k = j + draw(16 - j)
    print "  field x" j " u64 at " places[k]
    places[k] = places[j]
  }
}

# Makes two calls from routine number r. With `is_forward` there's no recursion.
function two_calls(r, count, is_forward) {
  if (!is_forward || r + 1 < count) print "  calls f" (r + 1) % count "<T>"
  if (!is_forward || (r > 1 && 2 * r < count)) print "  calls f" (2 * r) % count "<T>"
}

function tangle(count, r) {
  for (r = 0; r < count; r++) {
    routine("f" r)
    print "  calls f" (r + 1) % count "<T>"
    print "  calls f" (2 * r) % count "<T>\n  calls f" (3 * r) % count "<T>"
    if (r == count - 1) print "  reads T.key\n  reads T.tag"
  }
}

BEGIN {
  print "type u64 size 8"
  state = 1

  # A big project: n types in 12 layouts, each used with 200 routines that call each other.
  if (kind == "wide") {
    for (i = 0; i < n; i++) {
      record("S" i, 64 + 8 * (i % 3), 8 + 8 * (i % 4), 56, "S" i)
      print "use f0<S" i ">"
    }
    for (r = 0; r < 200; r++) {
      routine("f" r)
      print (r % 2 ? "  reads T.key" : r < 100 ? "  copies T" : "  reads T.tag")
      for (c = 2 * r + 1; c <= 2 * r + 2 && c < 200; c++) print "  calls f" c "<T>"
      print "  calls f" r "<T.next.*>"
    }
  }

  # A chain of n routines. Only the last tells A from B, by an offset, or A from C, by two.
  if (kind == "deep-calls") {
    record("A", 64, 8, 40, "A"); record("B", 64, 16, 40, "B"); record("C", 64, 24, 32, "C")
    print "use f0<A>\nuse f0<B>\nuse f0<C>"
    for (r = 0; r < n; r++) {
      routine("f" r)
      print (r < n - 1 ? "  calls f" (r + 1) "<T>" : "  reads T.key\n  reads T.tag")
    }
  }

  # One recursive routine on a chain of n types, of which only the last has another size.
  if (kind == "deep-types") {
    for (i = 0; i < n; i++) record("S" i, i < n - 1 ? 64 : 72, 8, 16, "S" (i < n - 1 ? i + 1 : i))
    print "routine f<T> bytes 100\n  copies T\n  calls f<T.next.*>\nuse f<S0>"
  }

  # A chain of n types, of which only the last has its key elsewhere. Each pair of them is a near
  # match of its own, and most can't be joined for a reason that's at the end of the chain.
  if (kind == "near-chain") {
    for (i = 0; i < n; i++) record("S" i, 64, i < n - 1 ? 8 : 16, 24, "S" (i < n - 1 ? i + 1 : i))
    print "routine f<T> bytes 100\n  reads T.key\n  calls f<T.next.*>\nuse f<S0>"
  }

  # Two rings of n and n + 1 types, each with one key out of place. Followed in step, they pair each
  # type of one with each type of the other.
  if (kind == "two-rings") {
    for (i = 0; i < n; i++) record("A" i, 64, i < n - 1 ? 8 : 16, 24, "A" (i + 1) % n)
    for (i = 0; i <= n; i++) record("B" i, 64, i < n ? 8 : 16, 24, "B" (i + 1) % (n + 1))
    print "routine f<T> bytes 100\n  reads T.key\n  calls f<T.next.*>\nuse f<A0>\nuse f<B0>"
  }

  # Each of n types holds the next, and the last holds the first.
  if (kind == "nested-ring") {
    for (i = 0; i < n; i++) print "type S" i " size 8\n  field inner S" (i + 1) % n " at 0"
  }

  # Like a visitor of syntax trees: n routines that all reach each other, used with 30 types. Just
  # one routine reads the fields, and the types make 3 near matches of 10, and 10 of 3.
  if (kind == "tangle") {
    for (i = 0; i < 30; i++) {
      record("S" i, 4096, 8 + 8 * (i % 10), 1000 + 1000 * int(i / 10), "S" i)
      print "use f0<S" i ">"
    }
    tangle(n)
  }

  # A tangle of 1,000 routines, used with n types of which only the first two are a near match.
  # In the searched kind, 70 more fields move with the key, which is too many columns for the table.
  if (kind == "crowded-tangle" || kind == "searched-tangle") {
    field_count = kind == "searched-tangle" ? 70 : 0
    for (i = 0; i < n; i++) {
      record("S" i, 4096, i ? 8 + i : 1000, i ? 8 + 2 * i : 10, "S" i)
      for (j = 1; j <= field_count; j++) print "  field x" j " u64 at " (i ? 8 + i : 1000) + j
      print "use f0<S" i ">"
    }
    tangle(1000)
    for (j = 1; j <= field_count; j++) print "  reads T.x" j
  }

  # n records of two fields, and a routine that converts any of them to any other.
  if (kind == "pairs") {
    print "routine get<T> bytes 30\n  reads T.x\n  reads T.y"
    print "routine convert<A, B> bytes 100\n  calls get<A>\n  calls get<B>"
    routine("row")
    for (i = 0; i < n; i++) print "  calls convert<T, S" i ">"
    for (i = 0; i < n; i++) {
      print "type S" i " size 320\n  field x u64 at " 8 * (i % 20)
      print "  field y u64 at " 160 + 8 * int(i / 20) "\nuse row<S" i ">"
    }
  }

  # n records of six fields, and 100 routines that call each other. Every other one reads a field.
  # The forward kind has three fields, and 200 routines that only call later ones.
  if (kind == "records" || kind == "forward-records") {
    is_forward = kind == "forward-records"
    field_count = is_forward ? 3 : 6
    count = is_forward ? 200 : 100
    for (i = 0; i < n; i++) { shuffled_record("S" i, field_count); print "use f0<S" i ">" }
    for (r = 0; r < count; r++) {
      routine("f" r)
      if (r % 2) print "  reads T.x" int(r / 2) % field_count
      two_calls(r, count, is_forward)
    }
  }

  # A program drawn from the seed n, with about 200,000 copies. Its records have up to 12 fields in
  # any order, and its routines take one or two of them, and read a field or none.
  if (kind == "drawn-records") {
    state = 1000003 * n
    field_count = 4 + draw(9)
    is_forward = draw(2)
    if (n % 2) {
      type_count = 3000 + draw(3000); count = int(200000 / type_count)
    } else {
      type_count = 200 + draw(100); count = 2 * field_count
      routine("row")
      for (i = 0; i < type_count; i++) print "  calls pair<T, S" i ">\n  calls swapped<T, S" i ">"
      print "routine pair<A, B> bytes 100\n  calls f0<A>\n  calls f0<B>"
      print "routine swapped<A, B> bytes 100\n  reads A.x0\n  calls pair<B, A>"
    }
    for (i = 0; i < type_count; i++) {
      shuffled_record("S" i, field_count)
      print "use " (n % 2 ? "f0" : "row") "<S" i ">"
    }
    for (r = 0; r < count; r++) {
      routine("f" r)
      if (draw(4)) print "  reads T.x" draw(field_count)
      if (r + 1 < count) print "  calls f" (r + 1) "<T>"
      print "  calls f" (is_forward ? r + draw(count - r) : draw(count)) "<T>"
    }
  }

  # n routines that each read the key of 10 types. They call each other, or only later ones, or are
  # of 8 bytes and call the next and any two.
  if (kind == "keys" || kind == "forward-keys" || kind == "small-keys") {
    for (i = 0; i < 10; i++) print "type S" i " size 80\n  field key u64 at " 8 * i "\nuse f0<S" i ">"
    for (r = 0; r < n; r++) {
      routine("f" r, kind == "small-keys" ? 8 : 100)
      print "  reads T.key"
      if (kind != "small-keys") two_calls(r, n, kind == "forward-keys")
      else print "  calls f" (r + 1) % n "<T>\n  calls f" draw(n) "<T>\n  calls f" draw(n) "<T>"
    }
  }

  # A program drawn from the seed n, in which most joins don't pay or are refused far down. Its types
  # make a grid of offsets, and its routines are small, apart from one near the end of the calls.
  # They come in either order. In a recursion, their sizes are mixed, and a few would pay alone.
  if (kind == "drawn-joins") {
    state = 1000003 * n
    is_forward = n % 2
    is_reversed = int(n / 2) % 2
    is_refused = n > 4
    width = 6 + draw(6); height = is_refused ? 3 : 1 + draw(3)
    count = int(300000 / width / height)
    for (i = 0; i < width * height; i++) {
      record("S" i, 4096, 8 + 8 * (i % width), 1000 + 1000 * int(i / width), "S" i)
      print "use f0<S" i ">"
    }
    for (k = 0; k < count; k++) {
      r = is_reversed ? count - 1 - k : k
      routine("f" r, is_refused ? 100 : is_forward ? 1 + draw(10) : 1 + draw(15))
      if (r + 1 < count) print "  calls f" (r + 1) "<T>"
      else print "  calls last<T>"
      print "  calls f" (is_forward ? r + draw(count - r) : draw(count)) "<T>"
    }
    routine("last", 500)
    print "  reads T.key\n  reads T.tag"
  }

  # One near match of n bodies, in a routine that calls a hot one.
  if (kind == "hot-callee") {
    for (i = 0; i < n; i++) {
      record("S" i, n + 16, 8 + i, 8, "S" i)
      print "use f<S" i ">"
    }
    print "routine f<T> bytes 100\n  calls g<T>\nroutine g<T> bytes 100 hot\n  calls h<T>"
    print "routine h<T> bytes 100\n  reads T.key"
  }

  # n bodies that differ only in offsets. One argument unites them all, or no two of them.
  if (kind == "all-near" || kind == "none-near") {
    for (i = 0; i < n; i++) {
      record("S" i, 2 * n + 16, 8 + i, kind == "all-near" ? 8 : 8 + 2 * i, "S" i)
      print "use f<S" i ">"
    }
    print "routine f<T> bytes 100\n  reads T.key\n  reads T.tag"
  }
}
