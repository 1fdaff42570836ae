// Picks a handler for an action on typed items, and decides when a person should be asked.

pub module

import ./catalog as catalogs
import ./decisions
import ./hierarchy
import ./names
import ./preferences as people
import ./verdicts

pub type Action = names.Action
pub type Kind = names.Kind
pub type Handler = names.Handler
pub const any_kind: Kind = names.any_kind

pub type Catalog = catalogs.Catalog
pub type Cycle = hierarchy.Cycle
pub type Preferences = people.Preferences
pub type Block = people.Block

pub type Decision = decisions.Decision
pub type Split = decisions.Split
pub type Question = decisions.Question
pub type Reason = verdicts.Reason

// Decides who performs an action on some items, or what to ask the person first. The selection has
// each item's kind, and the decision refers to items by their positions in it.
pub fn resolve(
  catalog: Catalog,
  preferences: Preferences,
  action: Action,
  selection: [Kind],
) -> Decision {
  decisions.resolve(catalog, preferences, action, selection)
}
