import random
import ./helpers { bodies_of, bodies_with_records, use_each }
import ./savings { Savings }
import ./worlds { World }

// Returns the groups of two or more, as in "f<A> f<B>, g<A> g<B>".
fn groups_of(offsets: [(Int, Int)], routines: Str, stub_bytes: Int = 10) -> Text {
  bodies = bodies_with_records(offsets, routines)
  var finder = Finder.new(bodies)
  labels = choose(edit finder, bodies, Savings.new(bodies).sections, stub_bytes)
  groups = Set.of(bodies.leaders).keys().group_by(leader => labels[leader]).values()
  groups
    .filter(group => group.size > 1)
    .map(group => group.map(leader => bodies.copies.spelling(leader)).join(" "))
    .join(", ")
}

const reads_both = "reads T.x; reads T.y"
const three_uses = use_each("f", 3)

test "a near match is used only if it more than pays for its stubs" {
  routines = "routine f<T> bytes 30; reads T.x; {three_uses}"
  offsets = [(0, 0), (1, 0), (2, 0)]
  expect groups_of(offsets, routines, 19) == "f<A> f<B> f<C>"
  expect groups_of(offsets, routines, each(20, Int.max_value())) == ""
}

test "a callee is joined with its caller, even at a loss" {
  routines = "use f<A>; use f<B>; routine g<T> bytes 1; reads T.x; routine f<T> bytes"
  offsets = [(0, 0), (1, 0)]
  expect groups_of(offsets, "{routines} 40; calls g<T>") == "f<A> f<B>, g<A> g<B>"
  expect groups_of(offsets, "{routines} 39; calls g<T>") == ""
}

test "bodies that are near in pairs aren't one group, and a tie goes to the report's first" {
  routines = "routine f<T> bytes 100; {reads_both}; {three_uses}"
  top = each(1, Int.max_value() - 1)
  expect groups_of([(0, 0), (top, 0), (top, top)], routines) == "f<A> f<B>"
}

test "the larger saving goes first, and can use up a callee" {
  offsets = [(0, 0), (1, 0), (0, 1)]
  routines = "use f<A>; use f<B>; use g<A>; use g<C>; routine h<T> bytes 50; {reads_both}"
    + "; routine f<T> bytes 100; calls h<T>; routine g<T> bytes"
  expect groups_of(offsets, "{routines} 100; calls h<T>") == "f<A> f<B>, h<A> h<B>"
  expect groups_of(offsets, "{routines} 101; calls h<T>") == "g<A> g<C>, h<A> h<C>"
}

test "two callers can add to one group of callees" {
  routines = "use f<A>; use f<B>; use g<B>; use g<C>; routine h<T> bytes 0; reads T.x"
    + "; routine f<T> bytes 100; calls h<T>; routine g<T> bytes 31; calls h<T>"
  expect groups_of([(0, 0), (5, 0), (2, 0)], routines) == "f<A> f<B>, g<B> g<C>, h<A> h<B> h<C>"
}

test "a join can reach one pair twice, when one of them already has a group" {
  routines = "use f<A>; use f<B>; use g<B>; use g<C>; routine h<T> bytes 0; reads T.x"
    + "; routine f<T> bytes 100; calls h<T>; calls k<T>; routine k<T> bytes 0; calls h<T>"
    + "; routine g<T> bytes 200; calls h<T>"
  expect groups_of([(0, 0), (5, 0), (2, 0)], routines)
    == "f<A> f<B>, g<B> g<C>, h<A> h<B> h<C>, k<A> k<B>"
}

// The two tops lead to Low and High, Even and High, and Low and Odd. Each of those pairs differs in
// the same places, so only their offsets show that Odd and High can't be in one group.
test "a join is refused if it would give a body two offsets" {
  var input = "routine top<X, Y, Z> bytes 900; calls walk<X>; calls walk<Y>; calls walk<Z>"
    + "; routine walk<T> bytes 100; addresses T.key; calls walk<T.next.*>"
    + "; use top<Low, Even, Low>; use top<High, High, Odd>"
  for (name, next, key) in [
    ("Low", "Low", 0),
    ("High", "High", 8),
    ("Even", "Odd", 0),
    ("Odd", "Even", 8),
  ] {
    input.add("; type {name} size 32; field key u8 at {key}; field next *{next} at 24")
    input.add("; type *{name} size 8")
  }

  expect groups_of([], input) == "walk<Low> walk<High>"
}

test "a join that a group far down would refuse isn't tried" {
  routines = "{three_uses}; routine f<T> bytes 1; calls g<T>; routine g<T> bytes 1; calls h<T>"
    + "; routine h<T> bytes 100; {reads_both}"
  bodies = bodies_with_records([(0, 0), (1, 0), (0, 2)], routines)
  var finder = Finder.new(bodies)
  matches = usable_matches(edit finder, bodies, Savings.new(bodies).sections)
  var joins = Joins.new(bodies, matches, 10)
  var shortcuts = Shortcuts.new(bodies, matches, 10)
  expect joins.try_match(0, shortcuts.is_blocked)
  shortcuts.note_kept(joins.grouping, 0)

  // h<A> and h<B> are now a group, and these can't be joined with C's.
  blocked = List.filled_by(matches.members.size, at => at).filter(at => shortcuts.is_blocked[at])
  expect blocked.map(at => bodies.copies.spelling(matches.members[at].body))
    == ["h<A>", "f<A>", "g<A>"]
}

test "a hot routine's bodies stay alone, even if a stub is free" {
  routines = "routine f<T> bytes 900 hot; reads T.x; {three_uses}"
  expect groups_of([(0, 0), (1, 0), (2, 0)], routines, each(0, 10)) == ""
}

test "a routine that a hot one calls is joined, unless it's marked too" {
  routines = "use f<A>; use f<B>; routine f<T> bytes 900 hot; calls g<T>; routine g<T> bytes 21"
  offsets = [(0, 0), (1, 0)]
  expect groups_of(offsets, "{routines}; reads T.x") == "g<A> g<B>"
  expect groups_of(offsets, "{routines} hot; reads T.x") == ""
}

test "callers aren't joined if they reach different bodies of a hot routine, however far down" {
  routines = "{three_uses}; routine f<T> bytes 900; calls g<T>; routine g<T> bytes 900; calls h<T>"
    + "; routine h<T> bytes 1 hot; calls k<T>; routine k<T> bytes 50; reads T.x"
  expect groups_of([(0, 0), (1, 0), (2, 0)], routines) == "k<A> k<B> k<C>"
}

test "callers are joined if they reach one body of a hot routine" {
  routines = "{three_uses}; routine f<T> bytes 100; reads T.y; calls h<T>"
    + "; routine h<T> bytes 50 hot; reads T.x"
  expect groups_of([(0, 0), (1, 0), (0, 1)], routines) == "f<A> f<C>"
}

test "a near match that's ruled out doesn't use up a callee" {
  routines = "use f<A>; use f<B>; use g<A>; use g<C>; routine h<T> bytes 50; {reads_both}"
    + "; routine g<T> bytes 100; calls h<T>; routine f<T> bytes 900; calls h<T>; calls k<T>"
    + "; routine k<T> bytes 1"
  offsets = [(0, 0), (1, 0), (0, 1)]
  expect groups_of(offsets, "{routines}; reads T.x") == "f<A> f<B>, h<A> h<B>, k<A> k<B>"
  expect groups_of(offsets, "{routines} hot; reads T.x") == "g<A> g<C>, h<A> h<C>"
}

// A World seldom wastes enough links to have its prospects found, so this finds them at each turn.
test "no match that would pay is ruled out, and most that wouldn't are" {
  set_time_limit(120s)
  var kept_count = 0, ruled_out_count = 0, missed_count = 0
  for seed in 0..6000 {
    var rng = random.new(seed)
    var world = if seed % 3 == 0 {
      World.with_many_bodies(seed)
    } else {
      World.with_near_matches(seed)
    }

    for name in world.summaries.keys() { world.summaries[name].bytes = rng.below(16) }
    if seed % 5 == 0 { world = world.marked(seed) }

    bodies = bodies_of(world.input())
    var finder = Finder.new(bodies)
    matches = usable_matches(edit finder, bodies, Savings.new(bodies).sections)
    stub_bytes = rng.below(9)
    var joins = Joins.new(bodies, matches, stub_bytes)
    var shortcuts = Shortcuts.new(bodies, matches, stub_bytes)
    for id in 0..matches.count() {
      could_pay = shortcuts.find_prospects(joins.grouping)[id]
      first_link = joins.grouping.links.size
      if joins.try_match(id, shortcuts.is_blocked) {
        expect could_pay
        shortcuts.note_kept(joins.grouping, first_link)
        kept_count += 1
      } else if could_pay {
        missed_count += 1
      } else {
        ruled_out_count += 1
      }
    }
  }

  expect kept_count >= 1000 and ruled_out_count >= 1000 and ruled_out_count > missed_count
}

// The f's go first and don't pay, which wastes enough to have the prospects found. h wouldn't pay
// then either, but once `top` has put two of its bodies in a group, the third needs only one stub.
test "a match that was ruled out is tried if joins that were kept since might make it pay" {
  var routines = "use top<A>; use top<B>; routine top<T> bytes 30; calls h<T>"
    + "; use h<C>; routine h<T> bytes 12; reads T.x; {use_each("f0", 6)}"
  for i in 0..8 {
    routines.add("; routine f{i}<T> bytes 11; reads T.x; calls f{(i + 1) % 8}<T>")
  }

  expect groups_of(List.filled_by(6, x => (x, 0)), routines) == "top<A> top<B>, h<C> h<A> h<B>"
}

test "the shortcuts don't change which bodies are joined" (seed: u32, stub: u8) {
  bodies = bodies_of(World.with_many_bodies(seed).input())
  (sections, stub_bytes) = (Savings.new(bodies).sections, Int(stub % 32))
  var finder = Finder.new(bodies)
  matches = usable_matches(edit finder, bodies, sections)
  var joins = Joins.new(bodies, matches, stub_bytes)
  none_blocked = List.filled(matches.members.size, false)
  for id in 0..matches.count() { _ = joins.try_match(id, none_blocked) }

  labels = choose(edit finder, bodies, sections, stub_bytes)
  for id, label in labels { expect label == joins.grouping.root(u32(id)) }
}
