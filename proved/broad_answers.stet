// Rules 5, 7 and 8: what a broad answer changes, and what it leaves alone.
part of proved

// A dialog is shown just the narrower defaults, so none that an answer replaces is left out.
pub fn narrower_defaults_are_listed(
  catalog: Catalog,
  preferences: Preferences,
  question: Question,
  kind: Kind,
) -> List<NarrowerDefault> {
  claim every other: NarrowerDefault {
    result.has(other) == is_narrower(catalog, preferences, question, kind, other)
  }

  narrower_defaults(catalog, preferences, question, kind)
}

// A broad answer is accepted just if a dialog could list its kind, and then the question's items go
// to the pick.
pub fn broad_answer_is_followed(
  catalog: Catalog,
  edit preferences: Preferences,
  question: Question,
  handler: Handler,
  covering: Kind,
  narrower: Narrower,
) -> Decision {
  claim succeeds == covering_kinds(catalog, old preferences, question, handler).has(covering)
  claim succeeds
    == (question.options.has(handler)
      and situation(catalog, old preferences, question.action, catalog.lineage(covering))
        .is_usable(handler)
      and every kind in question.kinds {
        catalog.falls_under(kind, covering)
          and situation(catalog, old preferences, question.action, catalog.lineage(kind))
            .is_usable(handler)
      })

  claim if fails { identical(preferences, old preferences) }
  claim if succeeds {
    every item in question.items {
      if result is :ask(next) {
        not next.items.has(item) and next.request.picks.get(next.request.selection[item]) == handler
      } else {
        gives(result, item, handler)
      }
    }
  }

  decision = answer_broadly(catalog, edit preferences, question, handler, covering, narrower)

  // Without this, the last claim takes a much longer search.
  prove every item in question.items {
    here = situation(
      catalog,
      preferences,
      question.action,
      catalog.lineage(question.request.selection[item]),
    )
    here.is_usable(handler) and here.accepts(decision, item, handler, question.request.wants_menu)
  }

  decision
}

// The kinds that were asked about get the pick. Any other has that or what it had, and nothing
// changes for another action, or outside the covering kind.
pub fn broad_answer_brings_no_third_handler(
  catalog: Catalog,
  edit preferences: Preferences,
  question: Question,
  handler: Handler,
  covering: Kind,
  narrower: Narrower,
  purpose: Purpose,
) {
  spec lineage = catalog.lineage(purpose.kind)
  spec before = (old preferences).nearest_default(purpose.action, lineage)

  claim if succeeds and purpose.action == question.action and question.kinds.has(purpose.kind) {
    preferences.nearest_default(purpose.action, lineage) == handler
  }

  claim preferences.nearest_default(purpose.action, lineage) == before
    or (preferences.nearest_default(purpose.action, lineage) == handler
      and purpose.action == question.action
      and catalog.falls_under(purpose.kind, covering))

  _ = answer_broadly(catalog, edit preferences, question, handler, covering, narrower)
}

// A stored default only changes if the person chose that: it's for the covering kind or one that
// they were asked about, or it's a narrower one that they said to replace.
pub fn broad_answer_forgets_nothing_else(
  catalog: Catalog,
  edit preferences: Preferences,
  question: Question,
  handler: Handler,
  covering: Kind,
  narrower: Narrower,
  purpose: Purpose,
) {
  spec kind = purpose.kind
  spec is_replaced = narrower == :replace
    and (old preferences).defaults.has(purpose)
    and not (old preferences).is_blocked(handler, purpose.action, catalog.lineage(kind))
  spec is_chosen = purpose.action == question.action
    and catalog.falls_under(kind, covering)
    and (kind == covering or question.kinds.has(kind) or is_replaced)

  claim preferences.blocks == old preferences.blocks
  claim if succeeds and is_chosen {
    preferences.defaults.get(purpose) == handler
      or (kind != covering and not preferences.defaults.has(purpose))
  } else {
    preferences.defaults.get(purpose) == (old preferences).defaults.get(purpose)
  }

  claim if succeeds {
    Marking { catalog, before: old preferences, question, covering }.results_in(preferences)
  }

  _ = answer_broadly(catalog, edit preferences, question, handler, covering, narrower)
}
