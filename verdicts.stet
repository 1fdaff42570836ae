// The rules for one kind of item. A selection is decided by applying them to each of its kinds.
import ./catalog { Catalog }
import ./names { Action, Handler, Kind }
import ./preferences { Preferences }
import ./rules { situation }

// Why the person is being asked.
pub type Reason =
  | no_default  // Several handlers could do it, and the person hasn't settled on one.
  | unavailable(Handler)  // The one that they chose is blocked, or no longer registered for this.
  | new_rivals(current: Handler, rivals: List<Handler>)  // These are unseen, and sorted by name.
  | requested  // They asked to choose.

pub type Verdict = assign(Handler) | ask(Doubt) | unhandled

// The options are in order, best first.
pub data Doubt { reason: Reason, options: Set<Handler> }

// Returns the handlers that have registered for an action on a kind and aren't blocked, best first.
pub fn candidates(
  catalog: Catalog,
  preferences: Preferences,
  action: Action,
  kind: Kind,
) -> Set<Handler> {
  claim every handler: Handler {
    result.has(handler)
      == situation(catalog, preferences, action, catalog.lineage(kind)).is_usable(handler)
  }

  lineage = catalog.lineage(kind)
  catalog.handlers_for(action, lineage).difference(preferences.blocked_for(action, lineage))
}

pub fn verdict_for(
  catalog: Catalog,
  preferences: Preferences,
  action: Action,
  kind: Kind,
) -> Verdict {
  claim situation(catalog, preferences, action, catalog.lineage(kind)).allows(result, none, false)

  options = candidates(catalog, preferences, action, kind)
  if options.is_empty() { return :unhandled }

  lineage = catalog.lineage(kind)
  current = preferences.default_for(action, lineage) else {
    if options.size == 1 { return :assign(options.key_at(0)) }
    return :ask(Doubt { reason: :no_default, options })
  }

  if not options.has(current) {
    return :ask(Doubt { reason: :unavailable(current), options })
  }

  rivals = options.filter(rival => {
    rival != current and not preferences.has_seen(rival, action, lineage)
  })

  if rivals.is_empty() { return :assign(current) }
  :ask(Doubt {
    reason: :new_rivals(current, rivals.keys().sorted()),
    options: led_by(current, options),
  })
}

// The verdict when the person has asked to choose, whatever their default is.
pub fn menu_for(catalog: Catalog, preferences: Preferences, action: Action, kind: Kind) -> Verdict {
  claim situation(catalog, preferences, action, catalog.lineage(kind)).allows(result, none, true)

  options = default_first(catalog, preferences, action, kind)
  if options.is_empty() { return :unhandled }
  :ask(Doubt { reason: :requested, options })
}

// Things may have changed since the person picked a handler, while they answered other questions.
pub fn verdict_on_pick(
  catalog: Catalog,
  preferences: Preferences,
  action: Action,
  kind: Kind,
  pick: Handler,
) -> Verdict {
  options = default_first(catalog, preferences, action, kind)
  if options.has(pick) { return :assign(pick) }
  if options.is_empty() { return :unhandled }
  :ask(Doubt { reason: :unavailable(pick), options })
}

// Returns a kind's candidates, led by its default if that's among them.
fn default_first(
  catalog: Catalog,
  preferences: Preferences,
  action: Action,
  kind: Kind,
) -> Set<Handler> {
  claim every handler: Handler {
    result.has(handler)
      == situation(catalog, preferences, action, catalog.lineage(kind)).is_usable(handler)
  }

  options = candidates(catalog, preferences, action, kind)
  current = preferences.default_for(action, catalog.lineage(kind)) else return options
  if options.has(current) { led_by(current, options) } else { options }
}

fn led_by(first: Handler, options: Set<Handler>) -> Set<Handler> { Set.of([first]).union(options) }
