// Chooses which bodies to join into groups, by the rule in README.md's "Plans".
//
// `Joins` is that rule. It keeps its groups in a Grouping, which can undo a join that's refused or
// doesn't pay. `Shortcuts` only saves time, and the plan would be the same without it.
import ./bodies { Bodies }
import ./finder { Finder }
import ./grouping { Grouping }
import ./hot
import ./matches { Matches }
import ./near
import ./savings { Section }
import ./shortcuts { Shortcuts }

type Joins { bodies: read Bodies, matches: read Matches, stub_bytes: Int, grouping: Grouping }

// Returns a number for each copy. Two leaders have the same one if their bodies are in one group.
pub fn choose(
  edit finder: Finder,
  bodies: Bodies,
  sections: [Section],
  stub_bytes: Int,
) -> List<u32> {
  spec searched = old finder.bodies()
  proved require every section in sections { searched.are_distinct(section.leaders) }
  claim identical(finder.bodies(), searched)

  matches = usable_matches(edit finder, bodies, sections)
  var joins = Joins.new(bodies, matches, stub_bytes)
  joins.try_all()
  List.filled_by(bodies.leaders.size, id => joins.grouping.root(u32(id)))
}

// Returns the matches that no hot routine rules out, in the order in which to try them.
fn usable_matches(edit finder: Finder, bodies: Bodies, sections: [Section]) -> Matches {
  spec searched = old finder.bodies()
  proved require every section in sections { searched.are_distinct(section.leaders) }
  claim identical(finder.bodies(), searched)

  classes = hot.classes(bodies)
  var usable = List<(i128, List<u32>)>()
  for section in sections {
    if bodies.copies.program.routines[section.routine].is_hot { continue }
    for found in near.find_matches(edit finder, section.leaders) {
      // Each pair of a near match differs in the same callees, so if a hot routine keeps the first
      // two apart, it keeps them all apart.
      leaders = found.members.map(member => section.leaders[member])
      if classes[leaders[0]] == classes[leaders[1]] {
        usable.push((found.most_saved(section.body_bytes), leaders))
      }
    }
  }

  // The sort is stable, so ties stay in the report's order.
  usable.sort_by(((most_saved, _)) => -most_saved)
  Matches.new(bodies, usable.map(((_, leaders)) => copy leaders))
}

fn Joins.new(bodies: Bodies, matches: Matches, stub_bytes: Int) -> Joins {
  Joins { bodies, matches, stub_bytes, grouping: Grouping.new(bodies.leaders.size) }
}

// Tries each match in turn, unless the shortcuts show that its joins would be undone.
fn Joins.try_all(edit self) {
  var shortcuts = Shortcuts.new(@bodies, @matches, @stub_bytes)
  for id in 0..@matches.count() {
    shortcuts.refresh_prospects(@grouping)
    if not shortcuts.could_pay(id) { continue }

    first_link = @grouping.links.size
    if @try_match(id, shortcuts.is_blocked) { shortcuts.note_kept(@grouping, first_link) }
  }
}

// Joins each of the match's members to the first earlier one that's allowed, and undoes those joins
// unless they made the program smaller. Returns whether they were kept. It skips the members that
// are marked in `is_blocked`, since all of their joins would be refused.
fn Joins.try_match(edit self, id: Int, is_blocked: [Bool]) -> Bool {
  first_link = @grouping.links.size

  // Each earlier member is in a group with one of these. A join that's refused stays refused as the
  // groups grow, so the first body of each group is the only one to try.
  var firsts = List<u32>()
  for member in @matches.start(id)..@matches.start(id + 1) {
    if is_blocked[member] { continue }
    var is_joined = false
    for first in firsts {
      is_joined = @try_join(first, u32(member))
      if is_joined { break }
    }

    if not is_joined { firsts.push(u32(member)) }
  }

  has_paid = @bytes_saved_since(first_link) > 0
  if not has_paid { @grouping.roll_back(first_link) }
  has_paid
}

// Joins two members of a near match and all that they reach by the same calls, or else returns
// false and changes nothing.
fn Joins.try_join(edit self, first: u32, second: u32) -> Bool {
  first_link = @grouping.links.size
  matches = @matches
  var pairs: List<(u32, u32)> = [(first, second)], done = 0
  while pairs.get(done) is some((left, right)) {
    done += 1
    match_id = matches.members[left].match_id
    left_root = @grouping.root(matches.members[left].body)
    right_root = @grouping.root(matches.members[right].body)

    // The callees of a group are already joined.
    if left_root == right_root { continue }

    // One offset unites a group only if all of its bodies are in one near match.
    if not @grouping.is_within(left_root, match_id)
        or not @grouping.is_within(right_root, match_id) {
      @grouping.roll_back(first_link)
      return false
    }

    @grouping.link(left_root, right_root, match_id)
    others = matches.calls.successors(right)
    for at, callee in matches.calls.successors(left) { pairs.push((callee, others[at])) }
  }

  true
}

// With each link, one copy of the code goes, and a body that was alone now needs a stub.
fn Joins.bytes_saved_since(self, first_link: Size) -> i128 {
  var saved = i128(0)
  for link in @grouping.links[first_link..] {
    saved += @bodies.copies.routine(link.child).bytes - i128(@stub_bytes) * link.alone_count
  }

  saved
}
