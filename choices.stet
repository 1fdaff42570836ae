// Checks what a person has chosen, and remembers it.
import ./catalog { Catalog }
import ./decisions { Decision, Question, decide }
import ./names { Action, Handler, Kind }
import ./preferences { Preferences }
import ./verdicts { candidates }

// How long an answer holds: for this selection, or as the default for the question's kinds.
pub type Scope = once | always

// Why a choice wasn't accepted. Nothing has been remembered.
pub type Refusal = not_offered(Handler) | unavailable(Handler)

Refusal is Shown {
  fn text(self) -> Text {
    match self {
      :not_offered(handler) => "{handler} wasn't among the options"
      :unavailable(handler) => "{handler} is blocked, or isn't registered for that"
    }
  }
}

pub fn answer(
  catalog: Catalog,
  edit preferences: Preferences,
  question: Question,
  handler: Handler,
  scope: Scope,
) -> Decision fails Refusal {
  if not question.options.has(handler) { fail :not_offered(handler) }

  // The handler may have been blocked or removed while the question was open.
  action = question.action
  if not question.kinds.all(kind => candidates(catalog, preferences, action, kind).has(handler)) {
    fail :unavailable(handler)
  }

  // Only what was shown counts as seen, and not a handler that has registered since.
  for kind in question.kinds {
    preferences.record_offer(question.options, action, kind, catalog.lineage(kind))
  }

  var request = question.request
  for kind in question.kinds {
    request.picks[kind] = handler
    if scope == :always { preferences.set_default(action, kind, handler) }
  }

  decide(catalog, preferences, request)
}

pub fn set_default(
  catalog: Catalog,
  edit preferences: Preferences,
  action: Action,
  kind: Kind,
  handler: Handler,
) fails Refusal {
  options = candidates(catalog, preferences, action, kind)
  if not options.has(handler) { fail :unavailable(handler) }
  preferences.record_offer(options.keys(), action, kind, catalog.lineage(kind))
  preferences.set_default(action, kind, handler)
}
