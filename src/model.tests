// The plain version of the whole command. It works on names, compares copies a pair at a time, and
// calls none of the real code.
import ./worlds { Instance, Operand, World }

// The numbers are one size or offset, or the positions of all the pointers.
data Observation { kind: Text, place: Text, numbers: List<Int> }

// Two copies that were reached by the same calls, each given by its position in a summary.
data Pair { left: Instance, right: Instance, route: List<Int> }

// Returns the type and the offset that an operand has after some of its steps.
fn locate(world: World, instance: Instance, operand: Operand, step_count: Int) -> (Text, Int) {
  var name = match world.summaries[instance.routine].parameters.find(operand.name) {
    some(at) => copy instance.arguments[at]
    none => worlds.applied(operand.name, types_of(world, instance, operand.arguments))
  }

  var offset = 0
  for step in operand.path[..step_count] {
    if step == "*" {
      name = copy name.trim_prefix("*")
      offset = 0
    } else {
      member = copy world.shapes[name].fields[step]
      name = copy member.type_name
      offset += member.offset
    }
  }

  (name, offset)
}

fn types_of(world: World, instance: Instance, operands: [Operand]) -> List<Text> {
  operands.map(operand => locate(world, instance, operand, operand.path.size).0)
}

fn observe(world: World, instance: Instance) -> List<Observation> {
  var seen = List<Observation>()
  for (keyword, operand) in world.summaries[instance.routine].actions {
    is_located = keyword != "measures" and keyword != "scans"
    for count in 0..=operand.path.size {
      is_last = count == operand.path.size
      if not is_last and not (is_located and operand.path[count] == "*") { continue }

      action = if is_last { keyword[..] } else { "reads" }
      (name, offset) = locate(world, instance, operand, count)
      place = operand.spelling(count)
      if is_located and count > 0 and operand.path[count - 1] != "*" {
        seen.push(Observation { kind: "offset", place, numbers: [offset] })
      }

      if action != "addresses" and action != "scans" {
        seen.push(Observation { kind: "size", place, numbers: [world.shapes[name].size] })
      }

      if action != "addresses" and action != "measures" {
        seen.push(Observation { kind: "pointers", place, numbers: world.shapes[name].pointers })
      }
    }
  }

  seen
}

fn callees(world: World, instance: Instance) -> List<Instance> {
  world.summaries[instance.routine].calls.map(((routine, operands)) => {
    Instance { routine, arguments: types_of(world, instance, operands) }
  })
}

pub fn all_instances(world: World) -> List<Instance> {
  var found = Set.of(world.roots), at = 0
  while at < found.size {
    next = callees(world, found.key_at(at))
    found.extend(next)
    at += 1
  }

  found.keys()
}

// Lists the pairs that two copies reach by making the same calls, the nearest first.
fn pairs_below(world: World, a: Instance, b: Instance) -> List<Pair> {
  var pairs: List<Pair> = [Pair { left: a, right: b, route: [] }], at = 0
  var seen = Set<(Instance, Instance)>()
  while at < pairs.size {
    pair = copy pairs[at]
    rights = callees(world, pair.right)
    for slot, left in callees(world, pair.left) {
      right = rights[slot]
      if seen.add((copy left, copy right)) {
        pairs.push(Pair { left, right, route: pair.route + [slot] })
      }
    }

    at += 1
  }

  pairs
}

fn can_merge(world: World, a: Instance, b: Instance) -> Bool {
  pairs_below(world, a, b).all(pair => observe(world, pair.left) == observe(world, pair.right))
}

fn bodies_of(world: World, instances: [Instance]) -> List<List<Instance>> {
  var bodies = List<List<Instance>>()
  for instance in instances {
    match bodies.find_where(body => can_merge(world, body[0], instance)) {
      some(at) => bodies[at].push(instance)
      none => bodies.push([instance])
    }
  }

  bodies
}

// Returns the nearest pair of copies whose own facts differ, and the first such fact of each.
fn first_difference(world: World, a: Instance, b: Instance) -> (Pair, Observation, Observation) {
  for pair in pairs_below(world, a, b) {
    rights = observe(world, pair.right)
    for at, left in observe(world, pair.left) {
      if left != rights[at] { return (pair, left, rights[at]) }
    }
  }

  panic("these copies can merge")
}

fn describe_difference(world: World, a: Instance, b: Instance) -> Text {
  (pair, left, right) = first_difference(world, a, b)
  (first, second) = (pair.left.spelling(), pair.right.spelling())
  if left.kind != "pointers" {
    values = "{left.numbers[0]} in {first} but {right.numbers[0]} in {second}"
    return "the {left.kind} of {left.place} is {values}"
  }

  lone = (left.numbers + right.numbers).filter(n => left.numbers.has(n) != right.numbers.has(n))
  at = lone.sorted()[0]
  (yes, no) = if left.numbers.has(at) { (first, second) } else { (second, first) }
  "{left.place} has a pointer at {at} in {yes} but not in {no}"
}

fn refusals(world: World, leaders: [Instance], all_pairs: Bool) -> Text {
  var text = ""
  for j, b in leaders {
    for i, a in leaders[..j] {
      if not all_pairs and i + 1 != j { continue }
      depth = first_difference(world, a, b).0.route.size
      down = if depth == 0 { "" } else { " {depth.with_noun("call")} down" }
      text.add("  {i + 1} and {j + 1} differ{down}: {describe_difference(world, a, b)}\n")
    }
  }

  text
}

// Lists each fact that differs among these copies or their callees, with its value in each of them.
fn varying_facts(world: World, instances: [Instance]) -> List<List<Observation>> {
  var varying = List<List<Observation>>(), reached = Set<List<Instance>>(), at = 0
  reached.add(instances)
  while at < reached.size {
    in_step = copy reached.key_at(at)
    observations = in_step.map(instance => observe(world, instance))
    for fact, first in observations[0] {
      values = observations.map(each => copy each[fact])
      if values.any(value => value != first) { varying.push(values) }
    }

    calls = in_step.map(instance => callees(world, instance))
    for slot in 0..calls[0].size { reached.add(calls.map(each => copy each[slot])) }
    at += 1
  }

  varying
}

// Each copy passes the first fact that varies. All that vary have to be that plus a constant.
pub fn one_argument_unites(world: World, instances: [Instance]) -> Bool {
  varying = varying_facts(world, instances)
  varying.all(values => values[0].kind == "offset") and varying.all(values => {
    constants = List.filled_by(values.size, i => values[i].numbers[0] - varying[0][i].numbers[0])
    Set.of(constants).size == 1
  })
}

fn caveat(varying: [List<Observation>]) -> Text {
  has_others = varying.any(values => values[0].numbers != varying[0][0].numbers)
  if has_others { " and find the others from it" } else { "" }
}

fn near_matches(world: World, leaders: [Instance]) -> List<List<Int>> {
  var matches = Set<List<Int>>()
  positions = List.filled_by(leaders.size, at => at)
  for i, a in leaders {
    for b in leaders[i + 1..] {
      if not one_argument_unites(world, [a, b]) { continue }
      matches.add(positions.filter(at => one_argument_unites(world, [a, b, leaders[at]])))
    }
  }

  matches.keys()
}

fn describe_near_matches(world: World, leaders: [Instance], bytes: Int) -> Text {
  var text = ""
  for members in near_matches(world, leaders) {
    varying = varying_facts(world, members.map(at => copy leaders[at]))
    pair = first_difference(world, leaders[members[0]], leaders[members[1]]).0
    offsets = varying[0].map(value => "{value.numbers[0]}").join(", ")
    text.add("  near match of {members.map(at => "{at + 1}").join(", ")}: pass the offset of ")
    text.add("{varying[0][0].place} in {pair.left.routine} ({offsets})")
    text.add(caveat(varying))
    text.add(" to save up to {byte_count(i128(bytes) * (members.size - 1))}\n")
  }

  text
}

fn counts(copy_count: Int, body_count: Int) -> Text {
  "{copy_count.with_noun("copy", "copies")} in {body_count.with_noun("body", "bodies")}"
}

fn byte_count(count: i128) -> Text { "{count} byte{if count == 1 { "" } else { "s" }}" }

pub fn expected_report(world: World, all_pairs: Bool) -> Text {
  everything = all_instances(world)
  var sections = List<(i128, Text)>(), body_count = 0, before = i128(0), after = i128(0)
  for routine, summary in world.summaries {
    instances = everything.filter(instance => instance.routine == routine)
    if instances.is_empty() { continue }
    bodies = bodies_of(world, instances)
    saved = i128(summary.bytes) * bodies.sum(body => body.size - 1)
    var text = "{routine}: {counts(instances.size, bodies.size)}, {byte_count(saved)} saved\n"
    for at, body in bodies {
      text.add("  body {at + 1}: {body.map(instance => instance.spelling()).join(" = ")}\n")
    }

    leaders = bodies.map(body => copy body[0])
    text.add(refusals(world, leaders, all_pairs))
    text.add(describe_near_matches(world, leaders, summary.bytes))
    sections.push((saved, "{text}\n"))
    body_count += bodies.size
    before += i128(summary.bytes) * instances.size
    after += i128(summary.bytes) * bodies.size
  }

  var total = i128(0)
  for section in sections { total += section.0 }
  sections.sorted_by(section => -section.0).map(section => copy section.1).join("")
    + "total: {counts(everything.size, body_count)}, {byte_count(total)} saved"
    + " ({before} before, {after} after)\n"
}

// Finds the line of the World's input that has a routine's call number `slot`.
fn line_of_call(world: World, routine: Str, slot: Int) -> Int {
  var owner = "", numbers = List<Int>()
  for index, line in world.input().lines() {
    if line.strip_prefix("routine ") is some(heading) { owner = heading.cut(' ').0.cut('<').0 }
    if owner == routine and line.starts_with("calls ") { numbers.push(index + 1) }
  }

  numbers[slot]
}

// What `why` says of two copies of one routine.
pub fn expected_explanation(world: World, a: Instance, b: Instance) -> Text {
  names = "{a.spelling()} and {b.spelling()}"
  if can_merge(world, a, b) { return "{names} share a body\n" }

  var text = "{names} can't share a body:\n", left = copy a, right = copy b
  for slot in first_difference(world, a, b).0.route {
    line = line_of_call(world, left.routine, slot)
    left = copy callees(world, left)[slot]
    right = copy callees(world, right)[slot]
    text.add("  line {line} calls {left.spelling()} and {right.spelling()}\n")
  }

  text.add("  {describe_difference(world, a, b)}\n")
  if one_argument_unites(world, [a, b]) {
    text.add("  near match: pass that offset{caveat(varying_facts(world, [a, b]))} to unite them\n")
  }

  text
}

// Returns each routine's bodies, in the report's order.
fn bodies_by_routine(world: World) -> List<List<List<Instance>>> {
  everything = all_instances(world)
  world.summaries.keys()
    .map(routine => bodies_of(world, everything.filter(instance => instance.routine == routine)))
    .filter(bodies => not bodies.is_empty())
    .sorted_by(bodies => -code_bytes(world, bodies[0]) * bodies.sum(body => body.size - 1))
}

fn code_bytes(world: World, body: [Instance]) -> Int { world.summaries[body[0].routine].bytes }

// `labels` has the same number for the bodies of one group.
data Plan { bodies: List<List<Instance>>, labels: List<Int> }

fn Plan.label(self, instance: Instance) -> Int {
  @labels[@bodies.find_where(body => body.has(instance)) else panic("each copy has a body")]
}

fn Plan.groups(self) -> List<List<List<Instance>>> {
  @bodies.group_by(body => @label(body[0])).values()
}

fn group_bytes(world: World, groups: [List<List<Instance>>], stub: Int) -> Int {
  groups.sum(
    group => code_bytes(world, group[0]) + if group.size > 1 { stub * group.size } else { 0 }
  )
}

fn leaders_of(bodies: [List<Instance>]) -> List<Instance> { bodies.map(body => copy body[0]) }

// Returns the plan after a join, or none if that isn't allowed.
fn Plan.joined(self, world: World, a: Instance, b: Instance) -> Plan? {
  var plan = copy self
  for pair in pairs_below(world, a, b) {
    (kept, dropped) = (plan.label(pair.left), plan.label(pair.right))
    plan.labels = plan.labels.map(label => if label == dropped { kept } else { label })
  }

  shared = plan.groups().filter(group => group.size > 1)
  if shared.any(group => world.summaries[group[0][0].routine].is_hot) { return none }
  if shared.all(group => one_argument_unites(world, leaders_of(group))) { plan } else { none }
}

// Follows "Plans" in README.md, and returns the groups of bodies in the report's order.
fn planned_groups(world: World, stub: Int) -> List<List<List<Instance>>> {
  var matches = List<List<Instance>>(), plan = Plan { bodies: [], labels: [] }
  for bodies in bodies_by_routine(world) {
    leaders = leaders_of(bodies)
    matches.extend(near_matches(world, leaders).map(members => members.map(at => copy leaders[at])))
    plan.bodies.extend(bodies)
  }

  plan.labels = List.filled_by(plan.bodies.size, at => at)
  for members in matches.sorted_by(each => -code_bytes(world, each) * (each.size - 1)) {
    var tried = copy plan
    for at, member in members {
      for earlier in members[..at] {
        tried = tried.joined(world, earlier, member) else continue
        break
      }
    }

    if group_bytes(world, tried.groups(), stub) < group_bytes(world, plan.groups(), stub) {
      plan = tried
    }
  }

  plan.groups()
}

// Returns words such as "3 bodies to 2, 180 bytes saved", and the bytes before and after.
fn change(world: World, groups: [List<List<Instance>>], stub: Int) -> (Text, Int, Int) {
  before = groups.sum(group => group.sum(body => code_bytes(world, body)))
  after = group_bytes(world, groups, stub)
  bodies = groups.sum(group => group.size).with_noun("body", "bodies")
  verb = if after > before { "lost" } else { "saved" }
  ("{bodies} to {groups.size}, {byte_count((before - after).abs())} {verb}", before, after)
}

fn describe_group(world: World, group: [List<Instance>]) -> Text {
  varying = varying_facts(world, leaders_of(group))
  routine = first_difference(world, group[0][0], group[1][0]).0.left.routine
  var text = "  pass the offset of {varying[0][0].place} in {routine}{caveat(varying)}\n"
  for at, body in group {
    text.add("    {varying[0][at].numbers[0]}: {body.map(each => each.spelling()).join(" = ")}\n")
  }

  text
}

// What `plan` prints, without `--map` and with it.
pub fn expected_plan(world: World, stub: Int) -> (Text, Text) {
  groups = planned_groups(world, stub)
  var text = "", lines = Map<Instance, Text>()
  for routine, own in groups.group_by(group => copy group[0][0].routine) {
    sections = own.filter(group => group.size > 1).map(group => describe_group(world, group))
    if sections.is_empty() { continue }
    text.add("{routine}: {change(world, own, stub).0}\n{sections.join("")}\n")
  }

  (words, before, after) = change(world, groups, stub)
  text.add("total: {words} ({before} before, {after} after)\n")

  for group in groups {
    varying = varying_facts(world, leaders_of(group))
    for at, body in group {
      offset = if group.size == 1 { "-" } else { "{varying[0][at].numbers[0]}" }
      for each in body {
        lines[each] = "{each.spelling()}\t{group[0][0].spelling()}\t{offset}\n"
      }
    }
  }

  (text, all_instances(world).map(instance => copy lines[instance]).join(""))
}
