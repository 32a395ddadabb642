// Counts each routine's copies and bodies, and the bytes that merging them saves.
import ./bodies { Bodies, one_body_agrees }

// One routine's bodies, each given by its leader.
pub data Section { routine: Size, body_bytes: Int, copy_count: Int = 0, leaders: List<u32> = [] }

// A routine's size can be any Int, so a total needs more bits.
pub data Savings {
  sections: List<Section>,
  copy_count: Int = 0,
  body_count: Int = 0,
  bytes_before: i128 = 0,
  bytes_saved: i128 = 0,
}

pub fn Section.bytes_saved(self) -> i128 { i128(@body_bytes) * (@copy_count - @leaders.size) }

// The routines that save the most come first, and those with no copies are left out.
pub fn Savings.new(bodies: Bodies) -> Savings {
  spec ids = range_list(0, bodies.leaders.size)

  // Rule 4. The bytes saved are those of the copies that are no longer needed.
  claim every section in result.sections {
    section.bytes_saved() == ids.sum(id => if is_copy_of(bodies, id, section.routine) {
      spared_bytes(bodies, id)
    } else {
      0
    })
  }

  claim result.bytes_saved == ids.sum(id => spared_bytes(bodies, id))
  claim result.bytes_before == ids.sum(id => bytes_of(bodies, id))

  // No copy is lost or counted twice.
  claim result.copy_count == ids.size
    and result.body_count == ids.count(id => is_leader(bodies, id))
  claim every section in result.sections { section.counts(bodies, ids.size) }
  claim every id in 0..ids.size {
    any section in result.sections { is_copy_of(bodies, id, section.routine) }
  }

  claim every j, later in result.sections {
    every i in 0..j { result.sections[i].routine != later.routine }
  }

  var sections = count_by_routine(bodies)
  var savings = Savings { sections: [] }
  for done, section in sections {
    invariant savings.copy_count == sections[..done].sum(each => each.copy_count)
    invariant savings.body_count == sections[..done].sum(each => each.leaders.size)
    invariant savings.bytes_before == sections[..done].sum(each => each.exact_before())
    invariant savings.bytes_saved == sections[..done].sum(each => each.exact_saved())

    savings.copy_count += section.copy_count
    savings.body_count += section.leaders.size
    savings.bytes_before += i128(section.body_bytes) * section.copy_count
    savings.bytes_saved += section.bytes_saved()
  }

  prove every section in sections {
    section.exact_saved() == ids.sum(id => if is_copy_of(bodies, id, section.routine) {
      spared_bytes(bodies, id)
    } else {
      0
    })
  } by {
    spares_all_but_leaders(bodies, section.routine, ids.size)
  }

  prove every id in 0..ids.size { sections[bodies.copies.routine_of(id)].copy_count > 0 }
  sections.retain(section => section.copy_count > 0)
  sections.sort_by(section => -section.bytes_saved())
  savings.sections = sections
  savings
}

fn count_by_routine(bodies: Bodies) -> List<Section> {
  claim add_up(result, bodies, bodies.leaders.size)

  routines = bodies.copies.program.routines
  var sections = List.filled_by(routines.size, routine => Section {
    routine,
    body_bytes: routines[routine].bytes,
  })

  for id, leader in bodies.leaders {
    invariant add_up(sections, bodies, id)

    proof one_body_agrees(bodies, id, leader)
    edit section = sections[bodies.copies.routine_id(id)]
    section.copy_count += 1
    if leader == id { section.leaders.push(leader) }
  }

  sections
}

spec fn is_copy_of(bodies: Bodies, id: Int, routine: Int) -> Bool {
  0 <= id < bodies.leaders.size and bodies.copies.routine_of(id) == routine
}

spec fn is_leader(bodies: Bodies, id: Int) -> Bool {
  0 <= id < bodies.leaders.size and bodies.leaders[id] == id
}

spec fn bytes_of(bodies: Bodies, id: Int) -> Int {
  if not 0 <= id < bodies.leaders.size { return 0 }
  bodies.copies.program.routines[bodies.copies.routine_of(id)].bytes
}

spec fn spared_bytes(bodies: Bodies, id: Int) -> Int {
  if is_leader(bodies, id) { 0 } else { bytes_of(bodies, id) }
}

// The section has its routine's copies and bodies, among the copies before `end`.
pub spec fn Section.counts(self, bodies: Bodies, end: Int) -> Bool {
  @routine < bodies.copies.program.routines.size
    and @body_bytes == bodies.copies.program.routines[@routine].bytes
    and @copy_count == range_list(0, end).count(id => is_copy_of(bodies, id, @routine))
    and @leaders.size
      == range_list(0, end).count(id => is_copy_of(bodies, id, @routine) and is_leader(bodies, id))
    and bodies.are_distinct(@leaders)
    and (every leader in @leaders { leader < end and is_copy_of(bodies, leader, @routine) })
    and every id in 0..end {
      if is_copy_of(bodies, id, @routine) { @leaders.has(bodies.leaders[id]) }
    }
}

spec fn Section.exact_before(self) -> Int { @body_bytes * @copy_count }
spec fn Section.exact_saved(self) -> Int { @body_bytes * (@copy_count - @leaders.size) }

spec fn add_up(sections: [Section], bodies: Bodies, end: Int) -> Bool {
  ids = range_list(0, end)
  sections.size == bodies.copies.program.routines.size
    and (every routine, section in sections {
      section.routine == routine and section.counts(bodies, end)
    })
    and sections.sum(each => each.copy_count) == end
    and sections.sum(each => each.leaders.size) == ids.count(id => is_leader(bodies, id))
    and sections.sum(each => each.exact_before()) == ids.sum(id => bytes_of(bodies, id))
    and sections.sum(each => each.exact_saved()) == ids.sum(id => spared_bytes(bodies, id))
}

proof fn spares_all_but_leaders(bodies: Bodies, routine: Size, end: Int) {
  require routine < bodies.copies.program.routines.size, end >= 0

  spec ids = range_list(0, end)
  claim ids.sum(id => if is_copy_of(bodies, id, routine) { spared_bytes(bodies, id) } else { 0 })
    == bodies.copies.program.routines[routine].bytes * (
      ids.count(id => is_copy_of(bodies, id, routine))
        - ids.count(id => is_copy_of(bodies, id, routine) and is_leader(bodies, id))
    )

  if end > 0 { spares_all_but_leaders(bodies, routine, end - 1) }
}
