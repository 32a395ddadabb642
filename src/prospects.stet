// Rules out near matches whose joins can't make the program smaller, without trying them.
//
// Matches that call each other are joined alike, so each recursion counts as one match with all of
// their code and stubs. A match can gain no more than all that it reaches could, and has to bear
// the losses along any one chain of its calls.
import graph { Graph }
import ./matches { Matches }

// What's left to join in a match: its bodies that are alone and not blocked, and its groups.
pub data Parts { body_bytes: Int, alone: Int = 0, groups: Int = 0 }

// Returns a flag for each match. If it's false, no joins of that match's bodies would pay.
pub fn find(matches: Matches, parts: [Parts], stub_bytes: Int) -> List<Bool> {
  calls = Graph.filled_by(matches.count(), (edit callees, id) => {
    for callee in matches.calls.successors(matches.start(id)) {
      callees.add(matches.members[callee].match_id)
    }
  })

  recursions = calls.strongly_connected_components()
  own = List.filled_by(
    recursions.count,
    at => best_net_saving(recursions.members(at), parts, stub_bytes),
  )
  var all_gains = i128(0)
  for saved in own { all_gains += max(saved, 0) }

  // Callees come first. One that's reached in two ways is counted twice, which only overstates.
  var gains = List<i128>(), losses = List<i128>()
  for at, saved in own {
    var gain = max(saved, 0), loss_below = i128(0)
    for id in recursions.members(at) {
      for callee in calls.successors(id) {
        below = recursions.labels[callee]
        if below == at { continue }
        gain = min(gain + gains[below], all_gains)
        loss_below = max(loss_below, losses[below])
      }
    }

    gains.push(gain)
    losses.push(max(-saved, 0) + loss_below)
  }

  recursions.labels.map(at => gains[at] > losses[at])
}

// Returns the most that a recursion's own routines can save, less their stubs, when a caller's
// bodies are joined. If it has no group yet, that has to join two of its bodies, so this can be
// below 0.
fn best_net_saving(recursion: [u32], parts: [Parts], stub_bytes: Int) -> i128 {
  Parts { alone, groups, .. } = parts[recursion[0]]
  if alone + groups < 2 { return 0 }

  var code = i128(0)
  for id in recursion { code += parts[id].body_bytes }
  stubs = i128(stub_bytes) * recursion.size

  // One group is the best, and each body that's added to it saves or loses the same.
  added = if code > stubs { alone } else if groups > 0 { 0 } else { 2 }
  code * (groups + added - 1) - stubs * added
}
