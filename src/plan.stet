// Chooses which near matches to use, and writes the plan.
import ./bodies { Bodies }
import ./buckets { Buckets }
import ./finder { Finder }
import ./joins
import ./report { describe_bytes }
import ./savings { Savings }
import ./sharing { Group, Plan }

// Writes a section for each routine that has a group of two or more, and then the totals.
pub fn write<E>(bodies: Bodies, stub_bytes: Int, add: fn([u8]) fails E) {
  savings = Savings.new(bodies)
  plan = make(bodies, savings, stub_bytes)
  members = Buckets.new(bodies.leaders, bodies.leaders.size)
  for section in savings.sections {
    firsts = section.leaders.filter(leader => plan.seats[leader].rank == 0)
    if firsts.size == section.leaders.size { continue }

    name = bodies.copies.program.routines[section.routine].name
    saved = i128(section.body_bytes) * section.leaders.size - plan.routine_bytes[section.routine]
    add("{name}: {describe_change(section.leaders.size, firsts.size, saved)}\n")
    for first in firsts { write_group(bodies, plan.group_of(first), members, add) }
    add("\n")
  }

  (before, after) = (plan.bytes_before, plan.bytes_after)
  change = describe_change(savings.body_count, plan.groups.size, before - after)
  add("total: {change} ({before} before, {after} after)\n")
}

// Writes a line for each copy: the copy, the first copy of its group, and its offset.
pub fn write_map<E>(bodies: Bodies, stub_bytes: Int, add: fn([u8]) fails E) {
  copies = bodies.copies
  plan = make(bodies, Savings.new(bodies), stub_bytes)
  names = plan.groups.map(group => copies.spelling(group.leaders[0]))
  for id, seat in plan.seats {
    offset = if plan.offset_of(id) is some(value) { "{value}" } else { "-" }
    add("{copies.spelling(id)}\t{names[seat.class]}\t{offset}\n")
  }
}

fn make(bodies: Bodies, savings: Savings, stub_bytes: Int) -> Plan {
  from bodies
  proved require every section in savings.sections { bodies.are_distinct(section.leaders) }

  var finder = Finder.with_table(bodies)
  labels = joins.choose(edit finder, bodies, savings.sections, stub_bytes)
  Plan.check(edit finder, bodies, savings, labels, stub_bytes)
    else panic("the joins made a plan that can't be built, slows a hot routine, or is larger")
}

fn write_group<E>(bodies: Bodies, group: Group, members: Buckets, add: fn([u8]) fails E) {
  proved require members.are_of(bodies.leaders)

  argument = group.argument else return
  place = argument.difference.place_in_routine(bodies.copies)
  add("  pass the offset of {place}{argument.found.shifts[0].caveat()}\n")
  for rank, leader in group.leaders {
    add("    {argument.offsets[rank]}: ")
    report.write_copies(bodies, leader, members, add)
  }
}

fn describe_change(body_count: Int, group_count: Int, saved: i128) -> Text {
  bodies = if body_count == 1 { "body" } else { "bodies" }
  bytes = if saved < 0 { "{describe_bytes(-saved)} lost" } else { "{describe_bytes(saved)} saved" }
  "{body_count} {bodies} to {group_count}, {bytes}"
}
