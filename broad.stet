// Broad answers, such as "always, for all images", and what a dialog needs in order to offer them.
part proofs/exceptions

import ./catalog { Catalog }
import ./choices { Refusal, mark_options_seen, refusal_for }
import ./decisions { Question }
import ./names { Action, Handler, Kind, Purpose }
import ./preferences { Preferences }
import ./rules { Handover, Marking, is_narrower, situation }
import ./verdicts { candidates }

// A default that a broad answer may keep or replace.
pub data NarrowerDefault { kind: Kind, handler: Handler }

// What a broad answer does with the narrower defaults.
pub type Narrower = keep | replace

// A broad answer named a kind that isn't now a covering kind. Nothing has been remembered. This
// isn't a case of Refusal, since hosts that match on that would no longer compile.
pub data NotCovering { kind: Kind }

NotCovering is Shown {
  fn text(self) -> Text {
    "{@kind} doesn't cover all that was asked about, or the handler can't take it"
  }
}

pub fn covering_kinds(
  catalog: Catalog,
  preferences: Preferences,
  question: Question,
  pick: Handler,
) -> List<Kind> {
  claim every kind: Kind {
    result.has(kind)
      == (question.options.has(pick)
        and situation(catalog, preferences, question.action, catalog.lineage(kind)).is_usable(pick)
        and every asked in question.kinds {
          catalog.falls_under(asked, kind)
            and situation(catalog, preferences, question.action, catalog.lineage(asked))
              .is_usable(pick)
        })
  }

  if refusal_for(catalog, preferences, question, pick) is not none { return [] }
  covering_kinds_if_accepted(catalog, preferences, question, pick)
}

// The covering kinds of a pick that's already known not to be refused.
fn covering_kinds_if_accepted(
  catalog: Catalog,
  preferences: Preferences,
  question: Question,
  pick: Handler,
) -> List<Kind> {
  shared_lineage(catalog, question.kinds)
    .filter(kind => candidates(catalog, preferences, question.action, kind).has(pick))
}

// Returns what all of these kinds equal or fall under, in the order of the first one's lineage.
fn shared_lineage(catalog: Catalog, kinds: [Kind]) -> List<Kind> {
  claim every other: Kind {
    result.has(other) == every kind in kinds { catalog.falls_under(kind, other) }
  }

  var shared = Set.of(catalog.lineage(kinds[0]))
  for at, kind in kinds {
    invariant every other: Kind {
      shared.has(other)
        == (catalog.falls_under(kinds[0], other)
          and every i in 0..at { catalog.falls_under(kinds[i], other) })
    }

    shared.retain_all(Set.of(catalog.lineage(kind)))
  }

  shared.keys()
}

pub fn narrower_defaults(
  catalog: Catalog,
  preferences: Preferences,
  question: Question,
  covering: Kind,
) -> List<NarrowerDefault> {
  claim every other: NarrowerDefault {
    result.has(other) == is_narrower(catalog, preferences, question, covering, other)
  }

  asked = Set.of(question.kinds)
  var found = List<NarrowerDefault>()
  for purpose, handler in preferences.defaults {
    invariant every other: NarrowerDefault {
      is_done = not _rest.has(Purpose { action: question.action, kind: other.kind })
      found.has(other) == (is_done and is_narrower(catalog, preferences, question, covering, other))
    }

    kind = purpose.kind
    if purpose.action != question.action or kind == covering or asked.has(kind) { continue }
    if catalog.lineage(kind).has(covering) { found.push(NarrowerDefault { kind, handler }) }
  }

  found.sorted_by(other => other.kind)
}

pub fn remember_broad_answer(
  catalog: Catalog,
  edit preferences: Preferences,
  question: Question,
  pick: Handler,
  covering: Kind,
  narrower: Narrower,
) fails Refusal | NotCovering {
  spec plan = Handover {
    before: old preferences.defaults,
    action: question.action,
    pick,
    covering,
    giving_way: kinds_giving_way(catalog, old preferences, question, pick, covering, narrower),
  }

  claim succeeds == covering_kinds(catalog, old preferences, question, pick).has(covering)
  claim if fails { identical(preferences, old preferences) }
  claim preferences.blocks == old preferences.blocks
  claim if succeeds { plan.may_leave(preferences.defaults) }
  claim if succeeds {
    every kind: Kind {
      if catalog.lineage(kind) returns lineage {
        preferences.nearest_default(plan.action, lineage) == plan.default_if_set(lineage)
      }
    }
  }

  claim if succeeds {
    every kind in plan.giving_way {
      preferences.defaults.has(Purpose { action: plan.action, kind })
        == any heir in catalog.kinds_with_parents() { plan.needs_own(kind, catalog.lineage(heir)) }
    }
  }

  claim if succeeds {
    every action: Action, kind: Kind {
      if catalog.lineage(kind) returns lineage {
        now = preferences.nearest_default(action, lineage)
        now == (old preferences).nearest_default(action, lineage)
          or (now == pick and action == plan.action and catalog.falls_under(kind, covering))
      }
    }
  }

  claim if succeeds {
    Marking { catalog, before: old preferences, question, covering }.results_in(preferences)
  }

  if refusal_for(catalog, preferences, question, pick) is some(refusal) { fail refusal }
  if not covering_kinds_if_accepted(catalog, preferences, question, pick).has(covering) {
    fail NotCovering { kind: covering }
  }

  giving_way = kinds_giving_way(catalog, preferences, question, pick, covering, narrower)
  mark_options_seen(catalog, edit preferences, question)
  preferences.mark_seen(question.options, question.action, covering)
  hand_over(catalog, edit preferences, question.action, pick, covering, giving_way)
  prove every kind: Kind, middle: Kind {
    if catalog.falls_under(kind, middle) and giving_way.has(middle) {
      catalog.falls_under(kind, covering)
    }
  } by {
    catalog.is_transitive(kind, middle, covering)
  }

  prove every action: Action, kind: Kind {
    if catalog.lineage(kind) returns lineage {
      now = preferences.nearest_default(action, lineage)
      now == (old preferences).nearest_default(action, lineage)
        or (now == pick and action == plan.action and catalog.falls_under(kind, covering))
    }
  } by {
    no_third_handler(plan, old preferences, preferences, action, catalog.lineage(kind))
  }
}

fn kinds_giving_way(
  catalog: Catalog,
  preferences: Preferences,
  question: Question,
  pick: Handler,
  covering: Kind,
  narrower: Narrower,
) -> Set<Kind> {
  claim every kind: Kind {
    is_replaced = narrower == :replace
      and preferences.defaults.has(Purpose { action: question.action, kind })
      and catalog.falls_under(kind, covering)
      and not preferences.is_blocked(pick, question.action, catalog.lineage(kind))

    result.has(kind) == (kind != covering and (question.kinds.has(kind) or is_replaced))
  }

  var kinds = Set.of(question.kinds)
  kinds.swap_remove(covering)
  if narrower == :keep { return kinds }

  others = narrower_defaults(catalog, preferences, question, covering)
  prove every kind: Kind {
    if preferences.defaults.get(Purpose { action: question.action, kind }) is some(current) {
      others.has(NarrowerDefault { kind, handler: current })
        == (kind != covering
          and catalog.falls_under(kind, covering)
          and not question.kinds.has(kind))
    }
  }

  for at, other in others {
    invariant every kind: Kind {
      is_replaced = (any i in 0..at { others[i].kind == kind })
        and not preferences.is_blocked(pick, question.action, catalog.lineage(kind))
      kinds.has(kind) == (is_replaced or (kind != covering and question.kinds.has(kind)))
    }

    blocked = preferences.blocked_for(question.action, catalog.lineage(other.kind))
    if not blocked.has(pick) { kinds.add(other.kind) }
  }

  kinds
}

// Sets the covering kind's default. The kinds that give way are left to inherit it, unless that
// would let another handler in.
fn hand_over(
  catalog: Catalog,
  edit preferences: Preferences,
  action: Action,
  pick: Handler,
  covering: Kind,
  giving_way: Set<Kind>,
) {
  spec plan = Handover { before: old preferences.defaults, action, pick, covering, giving_way }
  proved require every kind in giving_way {
    kind != covering and catalog.falls_under(kind, covering)
  }

  claim preferences.blocks == old preferences.blocks
  claim every option: Handler, purpose: Purpose {
    preferences.is_marked_seen(option, purpose) == (old preferences).is_marked_seen(option, purpose)
  }

  claim plan.may_leave(preferences.defaults)
  claim every kind: Kind {
    if catalog.lineage(kind) returns lineage {
      preferences.nearest_default(action, lineage) == plan.default_if_set(lineage)
    }
  }

  claim every kind in giving_way {
    preferences.defaults.has(Purpose { action, kind })
      == any heir in catalog.kinds_with_parents() { plan.needs_own(kind, catalog.lineage(heir)) }
  }

  preferences.store_default(action, covering, pick)
  spec uncleared = preferences.defaults
  for kind in giving_way {
    invariant every purpose: Purpose {
      is_done =
        purpose.action == action and giving_way.has(purpose.kind) and not _rest.has(purpose.kind)
      preferences.defaults.get(purpose) == if is_done { none } else { uncleared.get(purpose) }
    }

    preferences.clear_default(action, kind)
  }

  spec cleared = preferences
  prove leaves(plan, cleared.defaults, Set())

  // These are all found before any is set, so that their order doesn't matter.
  exceptions = needing_own_default(catalog, preferences, action, giving_way, pick)
  prove every heir: Kind, kind: Kind {
    if catalog.lineage(heir) returns lineage {
      plan.needs_own(kind, lineage) == strays(cleared, action, giving_way, pick, kind, lineage)
    }
  } by {
    strays_need_own(plan, cleared, kind, catalog.lineage(heir))
  }

  prove every heir: Kind, kind: Kind {
    if catalog.lineage(heir) returns lineage and plan.needs_own(kind, lineage) {
      catalog.kinds_with_parents().has(heir)
    }
  } by {
    exception_takes_a_third_kind(plan, kind, catalog.lineage(heir))
  }

  prove every heir: Kind, kind: Kind {
    if catalog.lineage(heir) returns lineage and plan.needs_own(kind, lineage) {
      exceptions.has(kind)
    }
  }

  for kind in exceptions {
    invariant every purpose: Purpose {
      is_done =
        purpose.action == action and exceptions.has(purpose.kind) and not _rest.has(purpose.kind)
      preferences.defaults.get(purpose)
        == if is_done { some(pick) } else { cleared.defaults.get(purpose) }
    }

    preferences.store_default(action, kind, pick)
  }

  prove leaves(plan, preferences.defaults, exceptions)
  prove every kind: Kind {
    if catalog.lineage(kind) returns lineage {
      preferences.nearest_default(action, lineage) == plan.default_if_set(lineage)
    }
  } by {
    exceptions_are_enough(plan, preferences, exceptions, catalog.lineage(kind))
  }
}

// With the defaults of the kinds that give way cleared, returns each of them with an heir that now
// gets another handler. Its heirs are itself, and the kinds that would inherit from it if they all
// had a default.
fn needing_own_default(
  catalog: Catalog,
  preferences: Preferences,
  action: Action,
  giving_way: Set<Kind>,
  pick: Handler,
) -> Set<Kind> {
  claim every kind in result { giving_way.has(kind) }
  claim every kind: Kind {
    result.has(kind) == any heir in catalog.kinds_with_parents() {
      strays(preferences, action, giving_way, pick, kind, catalog.lineage(heir))
    }
  }

  var found = Set<Kind>()
  for at, heir in catalog.kinds_with_parents() {
    invariant every kind: Kind {
      found.has(kind) == any i in 0..at {
        strays(
          preferences,
          action,
          giving_way,
          pick,
          kind,
          catalog.lineage(catalog.kinds_with_parents()[i]),
        )
      }
    }

    lineage = catalog.lineage(heir)
    source = lineage.first_where(kind => {
      giving_way.has(kind) or preferences.defaults.has(Purpose { action, kind })
    }) else continue

    if giving_way.has(source) and preferences.default_for(action, lineage) != pick {
      found.add(source)
    }
  }

  found
}
