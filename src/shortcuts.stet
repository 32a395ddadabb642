// Tells which joins are sure to be refused or undone, so that joins.stet can skip them. Trying one
// can take the time for a whole program. Nothing here changes the plan.
import graph { Graph }
import ./bodies { Bodies }
import ./grouping { Grouping }
import ./matches { Matches }
import ./prospects { Parts }

pub type Shortcuts {
  bodies: read Bodies,
  matches: read Matches,
  stub_bytes: Int,
  // A member is blocked if it is, or its calls lead to, a body that's in a group of another match.
  // Every join of it would be refused, and perhaps only after a long chain of calls.
  pub readonly is_blocked: List<Bool>,
  callers: Graph,  // between members
  // Whether each match might pay. Keeping any joins makes this out of date, and so none.
  prospects: List<Bool>? = none,
  undone_before: Int = 0,  // how many links had been undone when the prospects were last found
}

pub fn Shortcuts.new(bodies: Bodies, matches: Matches, stub_bytes: Int) -> Shortcuts {
  is_blocked = List.filled(matches.members.size, false)
  Shortcuts { bodies, matches, stub_bytes, is_blocked, callers: matches.calls.reversed() }
}

// If this is false, no joins of the match's bodies would make the program smaller.
pub fn Shortcuts.could_pay(self, id: Int) -> Bool { @prospects is not some(known) or known[id] }

// Finding the prospects takes a pass over all the matches, so this waits until undone links have
// wasted about as much time as that.
pub fn Shortcuts.refresh_prospects(edit self, grouping: Grouping) {
  wasted = grouping.undone_count - @undone_before
  if @prospects is none and wasted > @matches.members.size + @matches.calls.targets.size {
    @prospects = @find_prospects(grouping)
    @undone_before = grouping.undone_count
  }
}

pub fn Shortcuts.find_prospects(self, grouping: Grouping) -> List<Bool> {
  var parts = List.filled_by(@matches.count(), id => Parts {
    body_bytes: @bodies.copies.routine(@matches.members[@matches.start(id)].body).bytes,
  })

  for at, member in @matches.members {
    if @is_blocked[at] or not grouping.is_root(member.body) { continue }
    edit own = parts[member.match_id]
    if grouping.is_alone(member.body) { own.alone += 1 } else { own.groups += 1 }
  }

  prospects.find(@matches, parts, @stub_bytes)
}

// The links from `first_link` on are for good, so their bodies are lost to their other matches.
pub fn Shortcuts.note_kept(edit self, grouping: Grouping, first_link: Size) {
  var lost = List<Int>()
  for link in grouping.links[first_link..] {
    root = grouping.root(link.parent)
    for body in [link.child, link.parent] {
      for member in @matches.members_for(body) {
        match_id = @matches.members[member].match_id
        if not grouping.is_within(root, match_id) and not @is_blocked[member] { lost.push(member) }
      }
    }
  }

  // allow(slow-guard): It loops over `lost`, as the call itself does.
  _ = @callers.mark_reached(edit @is_blocked, lost, (_, _) => true)
  @prospects = none
}
