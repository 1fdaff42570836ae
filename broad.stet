// Broad answers, such as "always, for all images", and what a dialog needs in order to offer them.
import ./catalog { Catalog }
import ./choices { Refusal, record_options, refusal_for }
import ./decisions { Question }
import ./names { Action, Handler, Kind, Purpose }
import ./preferences { Preferences }
import ./rules { situation }
import ./verdicts { candidates }

// A default that a broad answer may keep or replace.
pub data NarrowerDefault { kind: Kind, handler: Handler }

// What a broad answer does with the narrower defaults.
pub type Narrower = keep | replace

// A broad answer named a kind that isn't now a covering kind. Nothing has been remembered. This
// isn't a case of Refusal, since hosts that match on that would no longer compile.
pub data NotCovering { kind: Kind }

NotCovering is Shown {
  fn text(self) -> Text {
    "{@kind} doesn't cover all that was asked about, or the handler can't take it"
  }
}

pub fn covering_kinds(
  catalog: Catalog,
  preferences: Preferences,
  question: Question,
  handler: Handler,
) -> List<Kind> {
  claim every kind: Kind {
    result.has(kind)
      == (question.options.has(handler)
        and situation(catalog, preferences, question.action, catalog.lineage(kind))
          .is_usable(handler)
        and every asked in question.kinds {
          catalog.falls_under(asked, kind)
            and situation(catalog, preferences, question.action, catalog.lineage(asked))
              .is_usable(handler)
        })
  }

  if refusal_for(catalog, preferences, question, handler) is not none { return [] }
  shared_lineage(catalog, question.kinds)
    .filter(kind => candidates(catalog, preferences, question.action, kind).has(handler))
}

// Returns what all of these kinds equal or fall under, in the order of the first one's lineage.
fn shared_lineage(catalog: Catalog, kinds: [Kind]) -> List<Kind> {
  claim every other: Kind {
    result.has(other) == every kind in kinds { catalog.falls_under(kind, other) }
  }

  var shared = Set.of(catalog.lineage(kinds[0]))
  for at, kind in kinds {
    invariant every other: Kind {
      shared.has(other)
        == (catalog.falls_under(kinds[0], other)
          and every i in 0..at { catalog.falls_under(kinds[i], other) })
    }

    shared.retain_all(Set.of(catalog.lineage(kind)))
  }

  shared.keys()
}

pub fn narrower_defaults(
  catalog: Catalog,
  preferences: Preferences,
  question: Question,
  broader: Kind,
) -> List<NarrowerDefault> {
  claim every other: NarrowerDefault {
    result.has(other) == rules.is_narrower(catalog, preferences, question, broader, other)
  }

  asked = Set.of(question.kinds)
  var found = List<NarrowerDefault>()
  for purpose, handler in preferences.defaults {
    invariant every other: NarrowerDefault {
      is_done = not _rest.has(Purpose { action: question.action, kind: other.kind })
      found.has(other)
        == (is_done and rules.is_narrower(catalog, preferences, question, broader, other))
    }

    kind = purpose.kind
    if purpose.action != question.action or kind == broader or asked.has(kind) { continue }
    if catalog.lineage(kind).has(broader) { found.push(NarrowerDefault { kind, handler }) }
  }

  found.sorted_by(narrower => narrower.kind)
}

pub fn remember_answer(
  catalog: Catalog,
  edit preferences: Preferences,
  question: Question,
  handler: Handler,
  covering: Kind,
  narrower: Narrower,
) fails Refusal | NotCovering {
  if refusal_for(catalog, preferences, question, handler) is some(refusal) { fail refusal }
  if not covering_kinds(catalog, preferences, question, handler).has(covering) {
    fail NotCovering { kind: covering }
  }

  giving_way = kinds_giving_way(catalog, preferences, question, handler, covering, narrower)
  record_options(catalog, edit preferences, question)
  preferences.mark_seen(question.options, question.action, covering)
  preferences.set_default(question.action, covering, handler)
  give_way(catalog, edit preferences, question.action, giving_way, handler)
}

fn kinds_giving_way(
  catalog: Catalog,
  preferences: Preferences,
  question: Question,
  handler: Handler,
  covering: Kind,
  narrower: Narrower,
) -> Set<Kind> {
  var kinds = Set.of(question.kinds)
  kinds.swap_remove(covering)
  if narrower == :keep { return kinds }

  for other in narrower_defaults(catalog, preferences, question, covering) {
    blocked = preferences.blocked_for(question.action, catalog.lineage(other.kind))
    if not blocked.has(handler) { kinds.add(other.kind) }
  }

  kinds
}

// Hands these kinds over to a handler that's the default of a kind above them all. They're left to
// inherit it, unless that would let another default in.
fn give_way(
  catalog: Catalog,
  edit preferences: Preferences,
  action: Action,
  kinds: Set<Kind>,
  handler: Handler,
) {
  for kind in kinds { preferences.clear_default(action, kind) }

  // These are all found before any is set, so that their order doesn't matter.
  exceptions = needing_own_default(catalog, preferences, action, kinds, handler)
  for kind in exceptions { preferences.set_default(action, kind, handler) }
}

// Returns each cleared kind with an heir that now gets another handler. Its heirs are itself, and
// the kinds that would inherit from it if every cleared kind had a default.
fn needing_own_default(
  catalog: Catalog,
  preferences: Preferences,
  action: Action,
  cleared: Set<Kind>,
  handler: Handler,
) -> Set<Kind> {
  var found = Set<Kind>()
  for heir in catalog.kinds_with_parents() {
    lineage = catalog.lineage(heir)
    source = lineage.first_where(kind => {
      cleared.has(kind) or preferences.defaults.has(Purpose { action, kind })
    }) else continue

    if cleared.has(source) and preferences.default_for(action, lineage) != handler {
      found.add(source)
    }
  }

  found
}
