// What NOTES.md's rules mean, for claims to use. Nothing here is compiled.
import ./catalog { Catalog }
import ./names { Action, Handler, Kind }
import ./preferences { Preferences }
import ./verdicts { Reason, Verdict }

// All that bears on one kind of item.
pub spec data Situation {
  catalog: Catalog,
  preferences: Preferences,
  action: Action,
  lineage: [Kind],
}

pub spec fn situation(
  catalog: Catalog,
  preferences: Preferences,
  action: Action,
  lineage: [Kind],
) -> Situation {
  Situation { catalog, preferences, action, lineage }
}

pub spec fn Situation.is_usable(self, handler: Handler) -> Bool {
  @catalog.covers(handler, @action, @lineage)
    and not @preferences.is_blocked(handler, @action, @lineage)
}

spec fn Situation.current(self) -> Handler? { @preferences.nearest_default(@action, @lineage) }

spec fn Situation.is_new_rival(self, handler: Handler) -> Bool {
  @is_usable(handler)
    and @current() != handler
    and not @preferences.is_familiar(handler, @action, @lineage)
}

pub spec fn Situation.may_assign(self, handler: Handler, pick: Handler?, wants_menu: Bool) -> Bool {
  if not @is_usable(handler) { return false }
  if pick is not none { return pick == handler }
  if wants_menu { return false }
  if @current() is none {
    return every other: Handler { other == handler or not @is_usable(other) }
  }

  @current() == handler and every other: Handler { not @is_new_rival(other) }
}

pub spec fn Situation.may_ask(self, reason: Reason, pick: Handler?, wants_menu: Bool) -> Bool {
  match reason {
    :no_default => pick is none and @current() is none
    :unavailable(handler) => (pick else @current()) == handler and not @is_usable(handler)
    :new_rivals(current, rivals) => pick is none
      and @current() == current
      and @is_usable(current)
      and rivals.size > 0
      and every other: Handler { rivals.has(other) == @is_new_rival(other) }
    :requested => pick is none and wants_menu
  }
}

pub spec fn Situation.allows(self, verdict: Verdict, pick: Handler?, wants_menu: Bool) -> Bool {
  match verdict {
    :assign(handler) => @may_assign(handler, pick, wants_menu)
    :unhandled => every handler: Handler { not @is_usable(handler) }
    :ask(doubt) => @may_ask(doubt.reason, pick, wants_menu)
      and doubt.options.size > 0
      and every handler: Handler { doubt.options.has(handler) == @is_usable(handler) }
  }
}
