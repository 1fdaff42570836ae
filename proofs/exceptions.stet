// Lemmas about the kinds that give way, and still need a default of their own.
part of broad

// Whether these are the defaults after a broad answer with just these exceptions.
spec fn leaves(plan: Handover, after: Map<Purpose, Handler>, exceptions: Set<Kind>) -> Bool {
  every purpose: Purpose {
    after.get(purpose)
      == if purpose.action != plan.action {
        plan.before.get(purpose)
      } else if plan.giving_way.has(purpose.kind) and not exceptions.has(purpose.kind) {
        none
      } else {
        plan.own_if_set(purpose.kind)
      }
  }
}

// Whether the kind with this lineage is an heir of source, and now gets another handler.
spec fn strays(
  preferences: Preferences,
  action: Action,
  giving_way: Set<Kind>,
  pick: Handler,
  source: Kind,
  lineage: [Kind],
) -> Bool {
  at = lineage.find_where(
    kind => giving_way.has(kind) or preferences.defaults.has(Purpose { action, kind })
  ) else return false
  lineage[at] == source
    and giving_way.has(source)
    and preferences.nearest_default(action, lineage) != pick
}

proof fn strays_need_own(plan: Handover, cleared: Preferences, kind: Kind, lineage: [Kind]) {
  require leaves(plan, cleared.defaults, Set())
  claim plan.needs_own(kind, lineage)
    == strays(cleared, plan.action, plan.giving_way, plan.pick, kind, lineage)
}

proof fn exceptions_are_enough(
  plan: Handover,
  after: Preferences,
  exceptions: Set<Kind>,
  lineage: [Kind],
) {
  require leaves(plan, after.defaults, exceptions)
  require every kind: Kind {
    if plan.needs_own(kind, lineage) { exceptions.has(kind) }
  }

  claim after.nearest_default(plan.action, lineage) == plan.default_if_set(lineage)
}

// So a kind with no parents is never the reason for one.
proof fn exception_takes_a_third_kind(plan: Handover, kind: Kind, lineage: [Kind]) {
  require plan.needs_own(kind, lineage), not plan.giving_way.has(plan.covering)
  claim lineage.has(kind)
  claim if lineage.has(plan.covering) {
    any other in lineage { other != kind and other != plan.covering }
  }
}

proof fn no_third_handler(
  plan: Handover,
  before: Preferences,
  after: Preferences,
  action: Action,
  lineage: [Kind],
) {
  require identical(plan.before, before.defaults), plan.may_leave(after.defaults)
  require after.nearest_default(plan.action, lineage) == plan.default_if_set(lineage)
  claim after.nearest_default(action, lineage) == before.nearest_default(action, lineage)
    or (after.nearest_default(action, lineage) == plan.pick
      and action == plan.action
      and any kind in lineage { kind == plan.covering or plan.giving_way.has(kind) })
}
