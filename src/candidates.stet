// Splits a family into candidates, without trying every pair of its bodies. A candidate is a list
// of bodies that may be a near match, and each near match is within one of them.
//
// The first column that differs within a near match is its pivot. Each later column is either the
// same in all of its bodies, or a constant away from the pivot. Both can be told by splitting the
// bodies by their values, a column at a time.
import ./columns { Column }
import ./seating { Seat }
import ./types { is_rising }

// What's needed to find a body's value in a column. A body is given by its position in `leaders`.
pub data Sieve { leaders: [u32], seats: [Seat] }

fn Sieve.value(self, column: [Int], body: Int) -> Int {
  claim result == @entry(column, body)

  column[@seats[@leaders[body]].rank]
}

// Returns the candidates among these bodies.
pub fn Sieve.candidates(self, columns: [Column], bodies: [Int]) -> List<List<Int>> {
  proved require is_rising(bodies)
  claim are_among(result, bodies)
  claim every a in bodies {
    every b in bodies {
      every step: Step {
        if a != b and @moves_by(columns, a, b, step.amount) { share_a_list(result, a, b) }
      }
    }
  }

  if bodies.size < 2 { return [] }
  if columns.is_empty() { return [copy bodies] }

  (first, rest) = (columns[0], columns[1..])
  var found = @candidates_with_pivot(first, rest, bodies)
  pieces = @split(first, none, bodies)
  for done, piece in pieces {
    invariant every a in bodies {
      every b in bodies {
        every step: Step {
          if a != b and @moves_by(columns, a, b, step.amount) {
            share_a_list(found, a, b) or share_a_list(pieces[done..], a, b)
          }
        }
      }
    }

    found.append(@candidates(rest, piece))
  }

  found
}

// Returns just the candidates within which `pivot` differs.
fn Sieve.candidates_with_pivot(
  self,
  pivot: [Int],
  columns: [Column],
  bodies: [Int],
) -> List<List<Int>> {
  proved require is_rising(bodies)
  claim are_among(result, bodies)
  claim every a in bodies {
    every b in bodies {
      if @follows(pivot, columns, a, b) { share_a_list(result, a, b) }
    }
  }

  if bodies.all(body => @value(pivot, body) == @value(pivot, bodies[0])) { return [] }
  if columns.is_empty() { return [copy bodies] }
  if bodies is [a, b] {
    return if @move_together(pivot, columns, a, b) { [copy bodies] } else { [] }
  }

  (first, rest) = (columns[0], columns[1..])
  var found = List<List<Int>>()
  var pieces = @split(first, pivot, bodies)

  // If the column moves with the pivot in all of them, it's constant in no candidate.
  if pieces.size > 1 { pieces.append(@split(first, none, bodies)) }
  for done, piece in pieces {
    invariant every a in bodies {
      every b in bodies {
        if @follows(pivot, columns, a, b) {
          share_a_list(found, a, b) or share_a_list(pieces[done..], a, b)
        }
      }
    }

    found.append(@candidates_with_pivot(pivot, rest, piece))
  }

  found
}

// Two bodies are quicker to compare than to split.
fn Sieve.move_together(self, pivot: [Int], columns: [Column], a: Int, b: Int) -> Bool {
  claim result or not (@follows(pivot, columns, a, b) or @follows(pivot, columns, b, a))

  amount = @value(pivot, b) - @value(pivot, a)
  for column in columns {
    difference = @value(column, b) - @value(column, a)
    if difference != 0 and difference != amount { return false }
  }

  true
}

// Splits the bodies by their value in a column, less that in `base` if there is one.
fn Sieve.split(self, column: [Int], base: [Int]?, bodies: [Int]) -> List<List<Int>> {
  proved require is_rising(bodies)
  claim are_among(result, bodies)
  claim every a in bodies {
    every b in bodies {
      if @distance(column, base, a) == @distance(column, base, b) { share_a_list(result, a, b) }
    }
  }

  pieces = bodies.group_by(body => {
    @value(column, body) - if base is some(other) { @value(other, body) } else { 0 }
  })

  pieces.values()
}

pub spec data Step { amount: Int }

// This is `value` for claims, which may ask about any body.
pub spec fn Sieve.entry(self, column: [Int], body: Int) -> Int {
  leader = @leaders.get(body) else return 0
  seat = @seats.get(leader) else return 0
  column.get(seat.rank) else 0
}

spec fn Sieve.distance(self, column: [Int], base: [Int]?, body: Int) -> Int {
  @entry(column, body) - if base is some(other) { @entry(other, body) } else { 0 }
}

// Each column is the same in both bodies, or is `amount` larger in the second.
pub spec fn Sieve.moves_by(self, columns: [Column], a: Int, b: Int, amount: Int) -> Bool {
  every column in columns {
    @entry(column, b) == @entry(column, a) or @entry(column, b) == @entry(column, a) + amount
  }
}

spec fn Sieve.follows(self, pivot: [Int], columns: [Column], a: Int, b: Int) -> Bool {
  amount = @entry(pivot, b) - @entry(pivot, a)
  amount != 0 and @moves_by(columns, a, b, amount)
}

pub spec fn are_among(lists: [List<Int>], bodies: [Int]) -> Bool {
  every list in lists {
    is_rising(list) and every body in list { bodies.has(body) }
  }
}

pub spec fn share_a_list(lists: [List<Int>], a: Int, b: Int) -> Bool {
  any list in lists { list.has(a) and list.has(b) }
}
