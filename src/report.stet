// Writes the report: for each routine its bodies, what they save, why they differ and which nearly
// match, and then the totals.
import ./bodies { Bodies }
import ./differences
import ./buckets { Buckets }
import ./finder { Finder }
import ./near { NearMatch }
import ./savings { Savings, Section }

// Each body is compared with the one before it, or with `all_pairs`, with every one before it.
pub fn write<E>(bodies: Bodies, all_pairs: Bool, add: fn([u8]) fails E) {
  members = Buckets.new(bodies.leaders, bodies.leaders.size)
  savings = Savings.new(bodies)
  var finder = Finder.with_table(bodies)
  for section in savings.sections {
    name = bodies.copies.program.routines[section.routine].name
    counts = describe_counts(section.copy_count, section.leaders.size)
    add("{name}: {counts}, {describe_bytes(section.bytes_saved())} saved\n")
    write_bodies(bodies, section.leaders, members, add)
    write_differences(bodies, section.leaders, all_pairs, add)
    for found in near.find_matches(edit finder, section.leaders) {
      add(describe_near_match(bodies, section, found))
    }

    add("\n")
  }

  add(describe_totals(savings))
}

fn write_bodies<E>(bodies: Bodies, leaders: [u32], members: Buckets, add: fn([u8]) fails E) {
  proved require members.are_of(bodies.leaders)

  for index, leader in leaders {
    add("  body {index + 1}: ")
    write_copies(bodies, leader, members, add)
  }
}

// Ends a line with the copies that share this leader's body.
pub fn write_copies<E>(bodies: Bodies, leader: u32, members: Buckets, add: fn([u8]) fails E) {
  proved require members.are_of(bodies.leaders)

  for id in members.members(leader) {
    if id != leader { add(" = ") }
    add(bodies.copies.spelling(id))
  }

  add("\n")
}

fn write_differences<E>(bodies: Bodies, leaders: [u32], all_pairs: Bool, add: fn([u8]) fails E) {
  proved require bodies.are_distinct(leaders)
  proved require every leader in leaders {
    bodies.copies.routine_of(leader) == bodies.copies.routine_of(leaders[0])
  }

  var path = List<Int>()
  for later in 1..leaders.size {
    for earlier in (if all_pairs { 0 } else { later - 1 })..later {
      difference = differences.find(bodies, leaders[earlier], leaders[later], edit path)
      where_found = describe_depth(difference.depth)
      add(
        "  {earlier + 1} and {later + 1} differ{where_found}: {difference.describe(bodies.copies)}\n"
      )
    }
  }
}

fn describe_near_match(bodies: Bodies, section: Section, found: NearMatch) -> Text {
  proved require bodies.are_distinct(section.leaders)
    and found.is_real(bodies.copies, section.leaders)

  var path = List<Int>()
  (difference, values) = found.argument(bodies, section.leaders, edit path)
  offsets = values.map(value => "{value}")
  numbers = found.members.map(member => "{member + 1}").join(", ")
  saving = describe_bytes(found.most_saved(section.body_bytes))
  place = difference.place_in_routine(bodies.copies)
  "  near match of {numbers}: pass the offset of {place} ({offsets.join(", ")})"
    + "{found.shifts[0].caveat()} to save up to {saving}\n"
}

fn describe_depth(depth: Int) -> Text {
  match depth {
    0 => ""
    1 => " 1 call down"
    else => " {depth} calls down"
  }
}

fn describe_totals(savings: Savings) -> Text {
  counts = describe_counts(savings.copy_count, savings.body_count)
  (before, saved) = (savings.bytes_before, savings.bytes_saved)
  "total: {counts}, {describe_bytes(saved)} saved ({before} before, {before - saved} after)\n"
}

fn describe_counts(copy_count: Int, body_count: Int) -> Text {
  copies = if copy_count == 1 { "copy" } else { "copies" }
  "{copy_count} {copies} in {body_count} {if body_count == 1 { "body" } else { "bodies" }}"
}

pub fn describe_bytes(count: i128) -> Text {
  if count == 1 { "1 byte" } else { "{count} bytes" }
}
