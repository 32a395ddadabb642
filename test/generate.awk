# Each function under "The inputs" prints one kind of large input. To make one, add a call of it:
#
#     awk "$(cat generate.awk) BEGIN { wide(10000) }"
#
# As is usual in awk, the parameters after a gap are a function's local variables. Where there's a
# parameter `hot`, it may name a routine to mark.

BEGIN { print "type u64 size 8" }

# ---- The parts that inputs are made of

# draw() returns a number below `limit`. It gives the same ones in every awk, which rand() doesn't.
function seed_draws(seed) { draw_state = seed }
function draw(limit) { draw_state = draw_state * 16807 % 2147483647; return draw_state % limit }

function routine(name, bytes, hot) {
  print "routine " name "<T> bytes " bytes (name == hot ? " hot" : "")
}

function record(name, size, key, tag, following) {
  print "type *" name " size 8 pointers 0"
  print "type " name " size " size " pointers 0"
  print "  field next *" following " at 0"
  print "  field key u64 at " key
  print "  field tag u64 at " tag
}

# Makes a record whose fields x0, x1 and so on are each in a different one of 16 places.
function shuffled_record(name, field_count,    places, j, k) {
  print "type " name " size 128"
  for (j = 0; j < 16; j++) places[j] = 8 * j
  for (j = 0; j < field_count; j++) {
    k = j + draw(16 - j)
    print "  field x" j " u64 at " places[k]
    places[k] = places[j]
  }
}

# Makes `count` such records, and uses the routine `user` with each.
function shuffled_records(count, field_count, user,    i) {
  for (i = 0; i < count; i++) {
    shuffled_record("S" i, field_count)
    print "use " user "<S" i ">"
  }
}

# Makes 10 records that each have the key in another place, and uses f0 with each.
function keyed_records(    i) {
  for (i = 0; i < 10; i++) print "type S" i " size 80\n  field key u64 at " 8 * i "\nuse f0<S" i ">"
}

# Makes two calls from routine number r of `count`, so that all the routines reach each other.
function recursive_calls(r, count) {
  print "  calls f" (r + 1) % count "<T>"
  print "  calls f" (2 * r) % count "<T>"
}

# Makes just those of the same two calls that lead to later routines.
function forward_calls(r, count) {
  if (r + 1 < count) print "  calls f" (r + 1) "<T>"
  if (r > 1 && 2 * r < count) print "  calls f" (2 * r) "<T>"
}

# Makes a call to any routine, or with `is_forward`, to any but an earlier one.
function drawn_call(r, count, is_forward) {
  print "  calls f" (is_forward ? r + draw(count - r) : draw(count)) "<T>"
}

# Makes a chain of routines that each read a drawn field or none, and make one more call.
function drawn_routines(count, field_count, is_forward,    r) {
  for (r = 0; r < count; r++) {
    routine("f" r, 100)
    if (draw(4)) print "  reads T.x" draw(field_count)
    if (r + 1 < count) print "  calls f" (r + 1) "<T>"
    drawn_call(r, count, is_forward)
  }
}

# Makes routines that all reach each other, like a visitor of syntax trees. Only the last one reads.
function tangled_routines(count,    r) {
  for (r = 0; r < count; r++) {
    routine("f" r, 100)
    recursive_calls(r, count)
    print "  calls f" (3 * r) % count "<T>"
  }
  print "  reads T.key\n  reads T.tag"
}

# Makes records whose keys and tags form a grid, and uses f0 with each.
function grid_records(width, height,    i) {
  for (i = 0; i < width * height; i++) {
    record("S" i, 4096, 8 + 8 * (i % width), 1000 + 1000 * int(i / width), "S" i)
    print "use f0<S" i ">"
  }
}

# Makes routine number r of a chain that ends at last_routine(), with one more call that's drawn.
function chained_routine(r, count, bytes, is_forward) {
  routine("f" r, bytes)
  print "  calls " (r + 1 < count ? "f" (r + 1) : "last") "<T>"
  drawn_call(r, count, is_forward)
}

function last_routine() {
  routine("last", 500)
  print "  reads T.key\n  reads T.tag"
}

# ---- The inputs

# A big project: n types in 12 layouts, each used with 200 routines that call each other.
function wide(n, hot,    i, r, c) {
  for (i = 0; i < n; i++) {
    record("S" i, 64 + 8 * (i % 3), 8 + 8 * (i % 4), 56, "S" i)
    print "use f0<S" i ">"
  }
  for (r = 0; r < 200; r++) {
    routine("f" r, 100, hot)
    print (r % 2 ? "  reads T.key" : r < 100 ? "  copies T" : "  reads T.tag")
    for (c = 2 * r + 1; c <= 2 * r + 2 && c < 200; c++) print "  calls f" c "<T>"
    print "  calls f" r "<T.next.*>"
  }
}

# A chain of n routines. Only the last tells A from B, by an offset, or A from C, by two.
function deep_calls(n, hot,    r) {
  record("A", 64, 8, 40, "A"); record("B", 64, 16, 40, "B"); record("C", 64, 24, 32, "C")
  print "use f0<A>\nuse f0<B>\nuse f0<C>"
  for (r = 0; r < n; r++) {
    routine("f" r, 100, hot)
    print (r < n - 1 ? "  calls f" (r + 1) "<T>" : "  reads T.key\n  reads T.tag")
  }
}

# One near match of n bodies, in a routine that calls a hot one.
function hot_callee(n,    i) {
  for (i = 0; i < n; i++) {
    record("S" i, n + 16, 8 + i, 8, "S" i)
    print "use f<S" i ">"
  }
  print "routine f<T> bytes 100\n  calls g<T>\nroutine g<T> bytes 100 hot\n  calls h<T>"
  print "routine h<T> bytes 100\n  reads T.key"
}

# One recursive routine on a chain of n types, of which only the last has another size.
function deep_types(n,    i) {
  for (i = 0; i < n; i++) record("S" i, i < n - 1 ? 64 : 72, 8, 16, "S" (i < n - 1 ? i + 1 : i))
  print "routine f<T> bytes 100\n  copies T\n  calls f<T.next.*>\nuse f<S0>"
}

# A chain of n types, of which only the last has its key elsewhere. Each pair of them is a near
# match of its own, and most can't be joined for a reason that's at the end of the chain.
function near_chain(n,    i) {
  for (i = 0; i < n; i++) record("S" i, 64, i < n - 1 ? 8 : 16, 24, "S" (i < n - 1 ? i + 1 : i))
  print "routine f<T> bytes 100\n  reads T.key\n  calls f<T.next.*>\nuse f<S0>"
}

# Two rings of n and n + 1 types, each with one key out of place. Followed in step, they pair each
# type of one with each type of the other.
function two_rings(n,    i) {
  for (i = 0; i < n; i++) record("A" i, 64, i < n - 1 ? 8 : 16, 24, "A" (i + 1) % n)
  for (i = 0; i <= n; i++) record("B" i, 64, i < n ? 8 : 16, 24, "B" (i + 1) % (n + 1))
  print "routine f<T> bytes 100\n  reads T.key\n  calls f<T.next.*>\nuse f<A0>\nuse f<B0>"
}

# Each of n types holds the next, and the last holds the first.
function nested_ring(n,    i) {
  for (i = 0; i < n; i++) print "type S" i " size 8\n  field inner S" (i + 1) % n " at 0"
}

# n tangled routines, used with 30 types that make 3 near matches of 10, and 10 of 3.
function tangle(n) {
  grid_records(10, 3)
  tangled_routines(n)
}

# 1,000 tangled routines, used with n types of which only the first two are a near match. Each type
# has `extra_count` more fields, which move with its key and are read with it.
function crowded_tangle(n, extra_count,    i, j, key) {
  for (i = 0; i < n; i++) {
    key = i ? 8 + i : 1000
    record("S" i, 4096, key, i ? 8 + 2 * i : 10, "S" i)
    for (j = 1; j <= extra_count; j++) print "  field x" j " u64 at " key + j
    print "use f0<S" i ">"
  }
  tangled_routines(1000)
  for (j = 1; j <= extra_count; j++) print "  reads T.x" j
}

# n bodies that one offset unites.
function all_near(n,    i) {
  for (i = 0; i < n; i++) {
    record("S" i, 2 * n + 16, 8 + i, 8, "S" i)
    print "use f<S" i ">"
  }
  print "routine f<T> bytes 100\n  reads T.key\n  reads T.tag"
}

# n bodies that differ only in offsets, though one offset unites no two of them.
function none_near(n,    i) {
  for (i = 0; i < n; i++) {
    record("S" i, 2 * n + 16, 8 + i, 8 + 2 * i, "S" i)
    print "use f<S" i ">"
  }
  print "routine f<T> bytes 100\n  reads T.key\n  reads T.tag"
}

# n records of two fields, and a routine that converts any of them to any other.
function pairs(n,    i) {
  print "routine get<T> bytes 30\n  reads T.x\n  reads T.y"
  print "routine convert<A, B> bytes 100\n  calls get<A>\n  calls get<B>"
  routine("row", 100)
  for (i = 0; i < n; i++) print "  calls convert<T, S" i ">"
  for (i = 0; i < n; i++) {
    print "type S" i " size 320\n  field x u64 at " 8 * (i % 20)
    print "  field y u64 at " 160 + 8 * int(i / 20) "\nuse row<S" i ">"
  }
}

# n records of six fields, and 100 routines that call each other. Every other one reads a field.
function records(n, hot,    r) {
  seed_draws(1)
  shuffled_records(n, 6, "f0")
  for (r = 0; r < 100; r++) {
    routine("f" r, 100, hot)
    if (r % 2) print "  reads T.x" int(r / 2) % 6
    recursive_calls(r, 100)
  }
}

# n records of three fields, and 200 routines that only call later ones.
function forward_records(n,    r) {
  seed_draws(1)
  shuffled_records(n, 3, "f0")
  for (r = 0; r < 200; r++) {
    routine("f" r, 100)
    if (r % 2) print "  reads T.x" int(r / 2) % 3
    forward_calls(r, 200)
  }
}

# About 200,000 copies, of routines that take one of thousands of records of up to 12 fields.
function drawn_records(seed,    field_count, is_forward, type_count) {
  seed_draws(1000003 * seed)
  field_count = 4 + draw(9)
  is_forward = draw(2)
  type_count = 3000 + draw(3000)
  shuffled_records(type_count, field_count, "f0")
  drawn_routines(int(200000 / type_count), field_count, is_forward)
}

# About 200,000 copies, mostly of routines that take two of hundreds of records of up to 12 fields.
function drawn_pairs(seed,    field_count, is_forward, type_count, i) {
  seed_draws(1000003 * seed)
  field_count = 4 + draw(9)
  is_forward = draw(2)
  type_count = 200 + draw(100)
  routine("row", 100)
  for (i = 0; i < type_count; i++) print "  calls pair<T, S" i ">\n  calls swapped<T, S" i ">"
  print "routine pair<A, B> bytes 100\n  calls f0<A>\n  calls f0<B>"
  print "routine swapped<A, B> bytes 100\n  reads A.x0\n  calls pair<B, A>"
  shuffled_records(type_count, field_count, "row")
  drawn_routines(2 * field_count, field_count, is_forward)
}

# n routines that each read the key of 10 types, and call each other.
function keys(n,    r) {
  keyed_records()
  for (r = 0; r < n; r++) {
    routine("f" r, 100)
    print "  reads T.key"
    recursive_calls(r, n)
  }
}

# n routines that each read the key of 10 types, and only call later ones.
function forward_keys(n,    r) {
  keyed_records()
  for (r = 0; r < n; r++) {
    routine("f" r, 100)
    print "  reads T.key"
    forward_calls(r, n)
  }
}

# n routines of 8 bytes that each read the key of 10 types, and call the next and any two.
function small_keys(n,    r) {
  seed_draws(1)
  keyed_records()
  for (r = 0; r < n; r++) {
    routine("f" r, 8)
    print "  reads T.key"
    print "  calls f" (r + 1) % n "<T>\n  calls f" draw(n) "<T>\n  calls f" draw(n) "<T>"
  }
}

# 300,000 copies, most of whose joins don't pay, since all but the last routine are small. In a
# recursion, a few would pay alone. The seed also says if there's one, and the routines' order.
function drawn_losing_joins(seed,    is_forward, is_reversed, width, height, count, k, bytes) {
  seed_draws(1000003 * seed)
  is_forward = seed % 2
  is_reversed = int(seed / 2) % 2
  width = 6 + draw(6)
  height = 1 + draw(3)
  count = int(300000 / width / height)
  grid_records(width, height)
  for (k = 0; k < count; k++) {
    bytes = 1 + draw(is_forward ? 10 : 15)
    chained_routine(is_reversed ? count - 1 - k : k, count, bytes, is_forward)
  }
  last_routine()
}

# 300,000 copies, most of whose joins would pay, but are refused far down the calls. The seed also
# says whether there's a recursion, and the routines' order.
function drawn_refused_joins(seed,    is_forward, is_reversed, width, count, k) {
  seed_draws(1000003 * seed)
  is_forward = seed % 2
  is_reversed = int(seed / 2) % 2
  width = 6 + draw(6)
  count = int(300000 / width / 3)
  grid_records(width, 3)
  for (k = 0; k < count; k++) {
    chained_routine(is_reversed ? count - 1 - k : k, count, 100, is_forward)
  }
  last_routine()
}
