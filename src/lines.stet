// Splits a family into the sets that one offset might unite, without trying every pair of bodies.
//
// Think of each body as a point, with its columns as coordinates. A near match is then a line. The
// first column that differs along it is its pivot, and each later column is either constant on it,
// or a constant away from the pivot. Both can be told by grouping, a column at a time.
import ./columns { Column }
import ./seating { Seat }
import ./types { is_rising }

// A body is given by its position in `leaders`.
pub data Points { leaders: [u32], seats: [Seat] }

fn Points.value(self, column: [Int], body: Int) -> Int {
  claim result == @coordinate(column, body)

  column[@seats[@leaders[body]].rank]
}

// Returns the lines through two or more of these bodies.
pub fn Points.lines(self, columns: [Column], bodies: [Int]) -> List<List<Int>> {
  proved require is_rising(bodies)
  claim are_among(result, bodies)
  claim every a in bodies {
    every b in bodies {
      every step: Step {
        if a != b and @moves_by(columns, a, b, step.amount) { share_a_set(result, a, b) }
      }
    }
  }

  if bodies.size < 2 { return [] }
  if columns.is_empty() { return [copy bodies] }

  (first, rest) = (columns[0], columns[1..])
  var lines = @lines_along(first, rest, bodies)
  groups = @group(first, none, bodies)
  for done, group in groups {
    invariant every a in bodies {
      every b in bodies {
        every step: Step {
          if a != b and @moves_by(columns, a, b, step.amount) {
            share_a_set(lines, a, b) or share_a_set(groups[done..], a, b)
          }
        }
      }
    }

    lines.append(@lines(rest, group))
  }

  lines
}

// Returns just the lines along which `pivot` differs.
fn Points.lines_along(self, pivot: [Int], columns: [Column], bodies: [Int]) -> List<List<Int>> {
  proved require is_rising(bodies)
  claim are_among(result, bodies)
  claim every a in bodies {
    every b in bodies {
      if @follows(pivot, columns, a, b) { share_a_set(result, a, b) }
    }
  }

  if bodies.all(body => @value(pivot, body) == @value(pivot, bodies[0])) { return [] }
  if columns.is_empty() { return [copy bodies] }
  if bodies is [a, b] {
    return if @are_in_line(pivot, columns, a, b) { [copy bodies] } else { [] }
  }

  (first, rest) = (columns[0], columns[1..])
  var lines = List<List<Int>>()
  var groups = @group(first, pivot, bodies)

  // If the column moves with the pivot in all of them, it's constant on none of their lines.
  if groups.size > 1 { groups.append(@group(first, none, bodies)) }
  for done, group in groups {
    invariant every a in bodies {
      every b in bodies {
        if @follows(pivot, columns, a, b) {
          share_a_set(lines, a, b) or share_a_set(groups[done..], a, b)
        }
      }
    }

    lines.append(@lines_along(pivot, rest, group))
  }

  lines
}

// Two bodies are quicker to compare than to group.
fn Points.are_in_line(self, pivot: [Int], columns: [Column], a: Int, b: Int) -> Bool {
  claim result or not (@follows(pivot, columns, a, b) or @follows(pivot, columns, b, a))

  amount = @value(pivot, b) - @value(pivot, a)
  for column in columns {
    difference = @value(column, b) - @value(column, a)
    if difference != 0 and difference != amount { return false }
  }

  true
}

// Groups the bodies by their value in a column, less that in `base` if there is one.
fn Points.group(self, column: [Int], base: [Int]?, bodies: [Int]) -> List<List<Int>> {
  proved require is_rising(bodies)
  claim are_among(result, bodies)
  claim every a in bodies {
    every b in bodies {
      if @distance(column, base, a) == @distance(column, base, b) { share_a_set(result, a, b) }
    }
  }

  groups = bodies.group_by(body => {
    @value(column, body) - if base is some(other) { @value(other, body) } else { 0 }
  })

  groups.values()
}

pub spec data Step { amount: Int }

pub spec fn Points.coordinate(self, column: [Int], body: Int) -> Int {
  leader = @leaders.get(body) else return 0
  seat = @seats.get(leader) else return 0
  column.get(seat.rank) else 0
}

spec fn Points.distance(self, column: [Int], base: [Int]?, body: Int) -> Int {
  @coordinate(column, body) - if base is some(other) { @coordinate(other, body) } else { 0 }
}

// Each column is the same in both bodies, or is `amount` larger in the second.
pub spec fn Points.moves_by(self, columns: [Column], a: Int, b: Int, amount: Int) -> Bool {
  every column in columns {
    @coordinate(column, b) == @coordinate(column, a)
      or @coordinate(column, b) == @coordinate(column, a) + amount
  }
}

spec fn Points.follows(self, pivot: [Int], columns: [Column], a: Int, b: Int) -> Bool {
  amount = @coordinate(pivot, b) - @coordinate(pivot, a)
  amount != 0 and @moves_by(columns, a, b, amount)
}

pub spec fn are_among(sets: [List<Int>], bodies: [Int]) -> Bool {
  every set in sets {
    is_rising(set) and every body in set { bodies.has(body) }
  }
}

pub spec fn share_a_set(sets: [List<Int>], a: Int, b: Int) -> Bool {
  any set in sets { set.has(a) and set.has(b) }
}
