// The rules for one kind of item. A selection is decided by applying them to each of its kinds.
import ./catalog { Catalog }
import ./names { Action, Handler, Kind }
import ./preferences { Preferences }

// Why the person is being asked.
pub type Reason = | no_default

pub type Verdict = assign(Handler) | ask(Doubt) | unhandled

// The options are in order, best first.
pub data Doubt { reason: Reason, options: Set<Handler> }

// Returns the handlers that have registered for an action on a kind and aren't blocked, best first.
pub fn candidates(
  catalog: Catalog,
  preferences: Preferences,
  action: Action,
  kind: Kind,
) -> Set<Handler> {
  lineage = catalog.lineage(kind)
  catalog.handlers_for(action, lineage).difference(preferences.blocked_for(action, lineage))
}

pub fn verdict_for(
  catalog: Catalog,
  preferences: Preferences,
  action: Action,
  kind: Kind,
) -> Verdict {
  options = candidates(catalog, preferences, action, kind)
  match options.size {
    0 => :unhandled
    1 => :assign(options.key_at(0))
    else => :ask(Doubt { reason: :no_default, options })
  }
}
