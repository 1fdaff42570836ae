// Picks a handler for an action on typed items, and decides when a person should be asked.

pub module

import ./broad
import ./catalog as catalogs
import ./choices
import ./decisions { Request, decide }
import ./hierarchy
import ./names
import ./preferences as people
import ./verdicts

pub type Action = names.Action
pub type Kind = names.Kind
pub type Handler = names.Handler
pub type Purpose = names.Purpose
pub const any_kind: Kind = names.any_kind

pub type Catalog = catalogs.Catalog
pub type Cycle = hierarchy.Cycle
pub type Preferences = people.Preferences
pub type Block = people.Block

pub type Decision = decisions.Decision
pub type Split = decisions.Split
pub type Question = decisions.Question
pub type Reason = verdicts.Reason
pub type Scope = choices.Scope
pub type Refusal = choices.Refusal

pub type NarrowerDefault = broad.NarrowerDefault
pub type Narrower = broad.Narrower
pub type NotCovering = broad.NotCovering

// Decides who performs an action on some items, or what to ask the person first. The selection has
// each item's kind, and the decision refers to items by their positions in it.
pub fn resolve(
  catalog: Catalog,
  preferences: Preferences,
  action: Action,
  selection: [Kind],
) -> Decision {
  decide(catalog, preferences, Request { action, selection: copy selection })
}

// Like resolve, but for an "Open with" menu: it asks even if there's a default or just one handler.
// If some handlers can take all the items that can be handled, those are the options.
pub fn offer(
  catalog: Catalog,
  preferences: Preferences,
  action: Action,
  selection: [Kind],
) -> Decision {
  decide(catalog, preferences, Request { action, selection: copy selection, wants_menu: true })
}

// Remembers the person's answer, and carries on with the selection, which may take another
// question. The options are marked as seen, except for a :once pick on a kind with no default.
pub fn answer(
  catalog: Catalog,
  edit preferences: Preferences,
  question: Question,
  handler: Handler,
  scope: Scope,
) -> Decision fails Refusal {
  choices.remember_answer(catalog, edit preferences, question, handler, scope)
  decide(catalog, preferences, question.request_after(handler))
}

// Lists the kinds that an option could be chosen for: those that all of the question's kinds equal
// or fall under, and that it can take. They're in the order of the first kind's lineage. There are
// none if `answer` would refuse the handler.
pub fn covering_kinds(
  catalog: Catalog,
  preferences: Preferences,
  question: Question,
  handler: Handler,
) -> List<Kind> {
  broad.covering_kinds(catalog, preferences, question, handler)
}

// Lists the defaults for the question's action that are strictly under a kind, other than those of
// the question's own kinds. They're sorted by kind.
pub fn narrower_defaults(
  catalog: Catalog,
  preferences: Preferences,
  question: Question,
  kind: Kind,
) -> List<NarrowerDefault> {
  broad.narrower_defaults(catalog, preferences, question, kind)
}

// Like answering :always, but for one of the handler's covering kinds, as in "for all images". The
// question's kinds give way to that default. With :replace, so do the narrower defaults, except
// where the handler is blocked.
pub fn answer_broadly(
  catalog: Catalog,
  edit preferences: Preferences,
  question: Question,
  handler: Handler,
  covering: Kind,
  narrower: Narrower,
) -> Decision fails Refusal | NotCovering {
  broad.remember_broad_answer(catalog, edit preferences, question, handler, covering, narrower)
  decide(catalog, preferences, question.request_after(handler))
}

// Decides a question's selection afresh, and keeps the answers that led up to it. Call it if
// something changed while the question was open, such as when an option has been blocked.
pub fn refresh(catalog: Catalog, preferences: Preferences, question: Question) -> Decision {
  decide(catalog, preferences, question.request)
}

// Sets the default for a kind and all that falls under it, as a settings page would. The handlers
// that could take that kind now count as seen.
pub fn set_default(
  catalog: Catalog,
  edit preferences: Preferences,
  action: Action,
  kind: Kind,
  handler: Handler,
) fails Refusal {
  choices.set_default(catalog, edit preferences, action, kind, handler)
}
