// What holds partway through finding the columns, and why they settle every comparison at the end.
part of columns

// A shift to try on two bodies of a family, which are given by their ranks.
spec data Trial { left: Int, right: Int, shift: Shift }

spec fn allows(found: List<Column>?, trial: Trial) -> Bool {
  found is some(columns) and explains_all(columns, trial.left, trial.right, trial.shift)
}

spec fn News.allows(self, trial: Trial) -> Bool {
  @column is some(column) and explains(column, trial.left, trial.right, trial.shift)
}

spec fn Families.has(self, family: Int, trial: Trial) -> Bool {
  0 <= family < @members.size
    and 0 <= trial.left < @members[family].size
    and 0 <= trial.right < @members[family].size
}

spec fn Families.unites(self, family: Int, trial: Trial) -> Bool {
  @has(family, trial)
    and unites(
      @bodies.copies,
      @members[family][trial.left],
      @members[family][trial.right],
      trial.shift,
    )
}

// The column rules out no shift that unites two bodies.
spec fn Families.is_real(self, family: Int, column: [Int]) -> Bool {
  0 <= family < @members.size and column.size == @members[family].size and every trial: Trial {
    if @unites(family, trial) { explains(column, trial.left, trial.right, trial.shift) }
  }
}

spec fn Families.is_true(self, news: News) -> Bool {
  news.family < @members.size and if news.column is some(column) { @is_real(news.family, column) }
}

spec fn Families.is_call(self, call: Call) -> Bool {
  call.caller < @members.size and call.slot < @bodies.copies.call_count(@members[call.caller][0])
}

// The seat of the body that the caller's body with this rank reaches.
spec fn Families.callee(self, call: Call, rank: Int) -> Seat {
  if not @is_call(call) or not 0 <= rank < @members[call.caller].size {
    return Seat { class: 0, rank: 0 }
  }

  @seats[@bodies.copies.callee(@members[call.caller][rank], call.slot)]
}

spec fn Families.leads_to(self, call: Call, family: Int) -> Bool {
  @is_call(call) and @callee(call, 0).class == family
}

spec fn Families.called(self, call: Call, trial: Trial) -> Trial {
  Trial {
    left: @callee(call, trial.left).rank,
    right: @callee(call, trial.right).rank,
    shift: trial.shift,
  }
}

spec fn Families.are_callers(self, callers: [List<Call>]) -> Bool {
  @lists_calls(callers, @members.size, 0)
}

// It lists the calls that come before this family's call number `slot`.
spec fn Families.lists_calls(self, callers: [List<Call>], family: Int, slot: Int) -> Bool {
  callers.size == @members.size
    and (every callee, calls in callers {
      every call in calls { @leads_to(call, callee) }
    })
    and every call: Call {
      if @is_call(call) and (call.caller < family or (call.caller == family and call.slot < slot)) {
        callers[@callee(call, 0).class].has(call)
      }
    }
}

// Nothing that the family's callers have been told rules the trial out.
spec fn Draft.seems_to_allow(self, family: Int, trial: Trial) -> Bool {
  0 <= family < @columns.size
    and (allows(@columns[family], trial)
      or any each in @news { each.family == family and not each.allows(trial) })
}

// More is ruled out, and the callers have been told no more.
spec fn Draft.narrows(self, earlier: Draft) -> Bool {
  identical(@families, earlier.families) and every family in 0..@columns.size {
    every trial: Trial {
      (not allows(@columns[family], trial) or allows(earlier.columns[family], trial))
        and (not earlier.seems_to_allow(family, trial) or @seems_to_allow(family, trial))
    }
  }
}

spec fn Draft.has_own_facts_for(self, family: Int, trial: Trial) -> Bool {
  if @families.has(family, trial) and allows(@columns[family], trial) {
    leaders = @families.members[family]
    explains_own_facts(
      @families.bodies.copies,
      leaders[trial.left],
      leaders[trial.right],
      trial.shift,
    )
  }
}

spec fn Draft.has_own_facts(self, end: Int) -> Bool {
  every family in 0..end {
    every trial: Trial { @has_own_facts_for(family, trial) }
  }
}

// The caller's columns allow the trial, and its two bodies reach different ones by this call.
spec fn Draft.hands_on(self, call: Call, trial: Trial) -> Bool {
  @families.is_call(call)
    and @families.has(call.caller, trial)
    and allows(@columns[call.caller], trial)
    and @families.called(call, trial).left != @families.called(call, trial).right
}

spec fn Draft.follows_calls(self) -> Bool {
  every call: Call {
    every trial: Trial {
      if @hands_on(call, trial) {
        @seems_to_allow(@families.callee(call, 0).class, @families.called(call, trial))
      }
    }
  }
}

spec fn Draft.has_heard(self, call: Call, news: News) -> Bool {
  every trial: Trial {
    if @hands_on(call, trial) { news.allows(@families.called(call, trial)) }
  }
}

proof fn own_column_is_real(families: Families, family: Int, fact: Int, column: [Int]) {
  spec copies = families.bodies.copies

  require 0 <= family < families.members.size, column.size == families.members[family].size
  require every rank, id in families.members[family] {
    0 <= fact < copies.fact_count(id) and column[rank] == copies.value(id, fact)
  }

  claim families.is_real(family, column)

  prove every trial: Trial {
    if families.unites(family, trial) { explains(column, trial.left, trial.right, trial.shift) }
  } by {
    leaders = families.members[family]
    callees_are_united(copies, leaders[trial.left], leaders[trial.right], trial.shift)
  }
}

// A call leads each body of a family to a body of one other.
proof fn call_is_seated(families: Families, call: Call, rank: Int) {
  require families.is_call(call), 0 <= rank < families.members[call.caller].size

  spec bodies = families.bodies
  spec seat = families.callee(call, rank)
  claim seat.class == families.callee(call, 0).class
    and seat.class < families.members.size
    and seat.rank < families.members[seat.class].size
    and families.members[seat.class][seat.rank]
      == bodies.leaders[bodies.copies.callee(families.members[call.caller][rank], call.slot)]
}

proof fn passed_column_is_real(
  families: Families,
  call: Call,
  callee: Int,
  column: [Int],
  passed: [Int],
) {
  require families.leads_to(call, callee), families.is_real(callee, column)
  require passed.size == families.members[call.caller].size
  require every rank, value in passed { column.get(families.callee(call, rank).rank) == value }
  claim families.is_real(call.caller, passed)

  prove every trial: Trial {
    if families.unites(call.caller, trial) {
      explains(passed, trial.left, trial.right, trial.shift)
    }
  } by {
    copies = families.bodies.copies
    leaders = families.members[call.caller]
    (a, b) = (leaders[trial.left], leaders[trial.right])
    call_is_seated(families, call, trial.left)
    call_is_seated(families, call, trial.right)
    callees_are_united(copies, a, b, trial.shift)
    leaders_stand_for_copies(
      families.bodies,
      copies.callee(a, call.slot),
      copies.callee(b, call.slot),
    )
    prove families.unites(callee, families.called(call, trial))
  }
}

proof fn telling_follows_calls(
  before: Draft,
  start: Draft,
  after: Draft,
  callers: [List<Call>],
  news: News,
) {
  require before.follows_calls(), before.families.are_callers(callers), news.family < callers.size
  require identical(start.families, before.families), start.columns == before.columns
  require before.news == start.news + [news], after.narrows(start)
  require every call in callers[news.family] { after.has_heard(call, news) }
  claim after.follows_calls()

  prove every call: Call {
    every trial: Trial {
      if after.hands_on(call, trial) {
        after.seems_to_allow(
          after.families.callee(call, 0).class,
          after.families.called(call, trial),
        )
      }
    }
  } by {
    if after.hands_on(call, trial) {
      (callee, called) = (after.families.callee(call, 0).class, after.families.called(call, trial))
      prove before.hands_on(call, trial) and before.seems_to_allow(callee, called)
      prove callee != news.family or news.allows(called)
      prove start.seems_to_allow(callee, called)
    }
  }
}

// Once the callers have been told everything, what the columns allow holds at any depth.
proof fn allowed_down_to(draft: Draft, family: Int, trial: Trial, depth: Int) {
  spec families = draft.families

  require draft.news.size == 0, draft.has_own_facts(draft.columns.size), draft.follows_calls()
  require families.has(family, trial), allows(draft.columns[family], trial)
  decreases max(depth, 0)

  spec copies = families.bodies.copies
  spec a = families.members[family][trial.left]
  spec b = families.members[family][trial.right]
  claim unites_down_to(copies, a, b, trial.shift, depth)

  prove draft.has_own_facts_for(family, trial)
  if depth <= 0 { return }
  prove every slot in 0..copies.call_count(a) {
    unites_down_to(copies, copies.callee(a, slot), copies.callee(b, slot), trial.shift, depth - 1)
  } by {
    (x, y) = (copies.callee(a, slot), copies.callee(b, slot))
    call = Call { caller: family, slot }
    call_is_seated(families, call, trial.left)
    call_is_seated(families, call, trial.right)
    if draft.hands_on(call, trial) {
      allowed_down_to(
        draft,
        families.callee(call, 0).class,
        families.called(call, trial),
        depth - 1,
      )
      leaders_down_to(families.bodies, x, y, trial.shift, depth - 1)
    } else {
      one_body_down_to(families.bodies, x, y, trial.shift, depth - 1)
    }
  }
}

proof fn allowed_is_united(draft: Draft, family: Int, trial: Trial) {
  require draft.news.size == 0, draft.has_own_facts(draft.columns.size), draft.follows_calls()
  claim if draft.families.has(family, trial) and allows(draft.columns[family], trial) {
    draft.families.unites(family, trial)
  }

  if draft.families.has(family, trial) and allows(draft.columns[family], trial) {
    leaders = draft.families.members[family]
    (copies, a, b) = (draft.families.bodies.copies, leaders[trial.left], leaders[trial.right])
    prove every depth: Depth { unites_down_to(copies, a, b, trial.shift, depth.calls) } by {
      allowed_down_to(draft, family, trial, depth.calls)
    }
  }
}
