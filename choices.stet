// Checks what a person has chosen, and remembers it.
import ./catalog { Catalog }
import ./decisions { Question }
import ./names { Action, Handler, Kind, Purpose }
import ./preferences { Preferences }
import ./rules { Marking, situation }
import ./verdicts { candidates }

// How long an answer holds: for this selection, or as the default for the question's kinds.
pub type Scope = once | always

// Why a choice wasn't accepted. Nothing has been remembered.
pub type Refusal = not_offered(Handler) | unavailable(Handler)

Refusal is Shown {
  fn text(self) -> Text {
    match self {
      :not_offered(handler) => "{handler} wasn't among the options"
      :unavailable(handler) => "{handler} is blocked, or isn't registered for that"
    }
  }
}

// Why an answer with this handler would be refused now, if it would.
pub fn refusal_for(
  catalog: Catalog,
  preferences: Preferences,
  question: Question,
  handler: Handler,
) -> Refusal? {
  claim (result is none)
    == (question.options.has(handler) and every kind in question.kinds {
      situation(catalog, preferences, question.action, catalog.lineage(kind)).is_usable(handler)
    })

  claim if result is some(refusal) {
    refusal
      == if question.options.has(handler) { :unavailable(handler) } else { :not_offered(handler) }
  }

  if not question.options.has(handler) { return :not_offered(handler) }

  // The handler may have been blocked or removed while the question was open.
  action = question.action
  if not question.kinds.all(kind => candidates(catalog, preferences, action, kind).has(handler)) {
    return :unavailable(handler)
  }

  none
}

pub fn remember_answer(
  catalog: Catalog,
  edit preferences: Preferences,
  question: Question,
  handler: Handler,
  scope: Scope,
) fails Refusal {
  claim succeeds
    == (question.options.has(handler) and every kind in question.kinds {
      situation(catalog, old preferences, question.action, catalog.lineage(kind)).is_usable(handler)
    })

  claim if fails { identical(preferences, old preferences) }
  claim preferences.blocks == old preferences.blocks
  claim if scope == :once { identical(preferences.defaults, old preferences.defaults) }
  claim if succeeds and scope == :always {
    every purpose: Purpose {
      is_answered = purpose.action == question.action and question.kinds.has(purpose.kind)
      preferences.defaults.get(purpose)
        == if is_answered { some(handler) } else { (old preferences.defaults).get(purpose) }
    }
  }

  claim if succeeds {
    one_off_pick = if scope == :once { some(handler) } else { none }
    Marking { catalog, before: old preferences, question, one_off_pick }.results_in(preferences)
  }

  if refusal_for(catalog, preferences, question, handler) is some(refusal) { fail refusal }
  mark_options_seen(
    catalog,
    edit preferences,
    question,
    if scope == :once { handler } else { none },
  )
  if scope == :always {
    for kind in question.kinds { preferences.store_default(question.action, kind, handler) }
  }
}

// Marks a question's options as seen for each of its kinds, but not a handler that has registered
// since. This goes by the defaults before an answer, so call it before changing them.
pub fn mark_options_seen(
  catalog: Catalog,
  edit preferences: Preferences,
  question: Question,
  one_off_pick: Handler? = none,
) {
  spec marking = Marking { catalog, before: old preferences, question, one_off_pick }

  claim preferences.blocks == old preferences.blocks
  claim identical(preferences.defaults, old preferences.defaults)
  claim marking.results_in(preferences)

  // With no default, a one-off pick hasn't been turned down, so a later default has to face it.
  others = question.options.filter(option => one_off_pick != option)
  for at, kind in question.kinds {
    invariant every option: Handler, purpose: Purpose {
      preferences.is_marked_seen(option, purpose)
        == ((old preferences).is_marked_seen(option, purpose)
          or any done in question.kinds[..at] { marking.kind_marks(done, option, purpose) })
    }

    lineage = catalog.lineage(kind)
    has_default = preferences.default_for(question.action, lineage) is not none
    seen = if has_default { question.options } else { others }
    preferences.mark_seen_with_source(seen, question.action, kind, lineage)
  }
}

pub fn set_default(
  catalog: Catalog,
  edit preferences: Preferences,
  action: Action,
  kind: Kind,
  handler: Handler,
) fails Refusal {
  claim succeeds
    == situation(catalog, old preferences, action, catalog.lineage(kind)).is_usable(handler)
  claim if fails { identical(preferences, old preferences) }
  claim preferences.blocks == old preferences.blocks
  claim if succeeds {
    preferences.defaults.get(Purpose { action, kind }) == handler
  }

  claim every other: Purpose {
    other == Purpose { action, kind }
      or preferences.defaults.get(other) == (old preferences.defaults).get(other)
  }

  claim if succeeds {
    lineage = catalog.lineage(kind)
    every option: Handler, purpose: Purpose {
      is_marked = situation(catalog, old preferences, action, lineage).is_usable(option)
        and (old preferences).choice_covers(action, kind, lineage, purpose)

      preferences.is_marked_seen(option, purpose)
        == (is_marked or (old preferences).is_marked_seen(option, purpose))
    }
  }

  options = candidates(catalog, preferences, action, kind)
  if not options.has(handler) { fail :unavailable(handler) }
  preferences.mark_seen_with_source(options.keys(), action, kind, catalog.lineage(kind))
  preferences.store_default(action, kind, handler)
}
