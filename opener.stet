// Picks a handler for an action on typed items, and decides when a person should be asked.

pub module

import ./catalog as catalogs
import ./hierarchy
import ./names
import ./preferences as people

pub type Action = names.Action
pub type Kind = names.Kind
pub type Handler = names.Handler
pub const any_kind: Kind = names.any_kind

pub type Catalog = catalogs.Catalog
pub type Cycle = hierarchy.Cycle
pub type Preferences = people.Preferences
pub type Block = people.Block
