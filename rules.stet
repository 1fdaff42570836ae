// What NOTES.md's rules mean, for claims to use. Nothing here is compiled.
import ./broad { NarrowerDefault }
import ./catalog { Catalog }
import ./decisions { Decision, Question, Split }
import ./names { Action, Handler, Kind, Purpose }
import ./preferences { Preferences }
import ./verdicts { Reason, Verdict }

// All that bears on one kind of item.
pub spec data Situation {
  catalog: Catalog,
  preferences: Preferences,
  action: Action,
  lineage: [Kind],
}

pub spec fn situation(
  catalog: Catalog,
  preferences: Preferences,
  action: Action,
  lineage: [Kind],
) -> Situation {
  Situation { catalog, preferences, action, lineage }
}

pub spec fn Situation.is_usable(self, handler: Handler) -> Bool {
  @catalog.covers(handler, @action, @lineage)
    and not @preferences.is_blocked(handler, @action, @lineage)
}

pub spec fn Situation.is_hopeless(self) -> Bool {
  every handler: Handler { not @is_usable(handler) }
}

spec fn Situation.current(self) -> Handler? { @preferences.nearest_default(@action, @lineage) }

pub spec fn Situation.is_new_rival(self, handler: Handler) -> Bool {
  @is_usable(handler)
    and @current() != handler
    and not @preferences.counts_as_seen(handler, @action, @lineage)
}

pub spec fn Situation.may_assign(self, handler: Handler, pick: Handler?, wants_menu: Bool) -> Bool {
  if not @is_usable(handler) { return false }
  if pick is not none { return pick == handler }
  if wants_menu { return false }
  if @current() is none {
    return every other: Handler { other == handler or not @is_usable(other) }
  }

  @current() == handler and every other: Handler { not @is_new_rival(other) }
}

pub spec fn Situation.may_ask(self, reason: Reason, pick: Handler?, wants_menu: Bool) -> Bool {
  match reason {
    :no_default => pick is none and @current() is none
    :unavailable(handler) => (pick else @current()) == handler and not @is_usable(handler)
    :new_rivals(current, rivals) => pick is none
      and @current() == current
      and @is_usable(current)
      and rivals.size > 0
      and every other: Handler { rivals.has(other) == @is_new_rival(other) }
    :requested => pick is none and wants_menu
  }
}

pub spec fn Situation.allows(self, verdict: Verdict, pick: Handler?, wants_menu: Bool) -> Bool {
  match verdict {
    :assign(handler) => @may_assign(handler, pick, wants_menu)
    :unhandled => @is_hopeless()
    :ask(doubt) => @may_ask(doubt.reason, pick, wants_menu)
      and doubt.options.size >= (if doubt.reason is :no_default { 2 } else { 1 })
      and every handler: Handler { doubt.options.has(handler) == @is_usable(handler) }
  }
}

// Whether a decision does right by the item at one position, which is in this situation.
pub spec fn Situation.accepts(
  self,
  decision: Decision,
  item: Int,
  pick: Handler?,
  wants_menu: Bool,
) -> Bool {
  match decision {
    :handler(handler) => @may_assign(handler, pick, wants_menu)
    :unhandled => @is_hopeless()
    :split(split) => (@is_hopeless() or not split.unhandled.has(item))
      and (split.unhandled.has(item) or any _, items in split.assigned { items.has(item) })
      and every handler, items in split.assigned {
        if items.has(item) { @may_assign(handler, pick, wants_menu) }
      }
    :ask(question) => if question.items.has(item) {
      @may_ask(question.reason, pick, wants_menu)
        and every handler in question.options { @is_usable(handler) }
        and (question.reason is :requested
          or every handler: Handler { question.options.has(handler) == @is_usable(handler) })
    } else {
      true
    }
  }
}

// How many times a split mentions an item, under any handler or as unhandled.
pub spec fn mentions(split: Split, item: Int) -> Int {
  split.assigned.values().sum(items => items.count_of(item)) + split.unhandled.count_of(item)
}

// A split mentions each item once and nothing else, and a question has something to choose.
pub spec fn is_well_formed(decision: Decision, item_count: Int) -> Bool {
  match decision {
    :handler(_) => item_count > 0
    :unhandled => true
    :split(split) => every item: Int {
      mentions(split, item) == if 0 <= item < item_count { 1 } else { 0 }
    }
    :ask(question) => question.options.size >= (if question.reason is :no_default { 2 } else { 1 })
      and question.items.size > 0
      and every item in question.items { 0 <= item < item_count }
  }
}

// An answer, as far as it bears on what's marked as seen, and the preferences that it starts from.
pub spec data Marking {
  catalog: Catalog,
  before: Preferences,
  question: Question,
  one_off_pick: Handler? = none,  // Only a :once answer has this.
  covering: Kind? = none,         // Only a broad answer has this.
}

// Each of the question's kinds marks the options, wherever a choice for that kind counts. The
// exception is a one-off pick, if the kind has no default.
pub spec fn Marking.kind_marks(self, kind: Kind, handler: Handler, purpose: Purpose) -> Bool {
  lineage = @catalog.lineage(kind)
  has_default = @before.default_source(@question.action, lineage) is not none
  @question.options.has(handler)
    and @before.choice_covers(@question.action, kind, lineage, purpose)
    and (has_default or @one_off_pick != handler)
}

// A broad answer also marks the options for exactly its covering kind.
spec fn Marking.covering_marks(self, handler: Handler, purpose: Purpose) -> Bool {
  @question.options.has(handler)
    and purpose.action == @question.action
    and @covering == purpose.kind
}

// Whether these preferences have the earlier marks, the answer's, and no others.
pub spec fn Marking.results_in(self, after: Preferences) -> Bool {
  every handler: Handler, purpose: Purpose {
    after.is_marked_seen(handler, purpose)
      == (@before.is_marked_seen(handler, purpose)
        or @covering_marks(handler, purpose)
        or any kind in @question.kinds { @kind_marks(kind, handler, purpose) })
  }
}

pub spec fn is_narrower(
  catalog: Catalog,
  preferences: Preferences,
  question: Question,
  covering: Kind,
  other: NarrowerDefault,
) -> Bool {
  preferences.defaults.get(Purpose { action: question.action, kind: other.kind }) == other.handler
    and other.kind != covering
    and catalog.falls_under(other.kind, covering)
    and not question.kinds.has(other.kind)
}

// A broad answer, and the defaults that it starts from.
pub spec data Handover {
  before: Map<Purpose, Handler>,
  action: Action,
  pick: Handler,
  covering: Kind,
  giving_way: Set<Kind>,
}

// A kind's own default, if each kind that gives way were set to the pick.
pub spec fn Handover.own_if_set(self, kind: Kind) -> Handler? {
  if kind == @covering or @giving_way.has(kind) { return @pick }
  @before.get(Purpose { action: @action, kind })
}

// The kind whose default would then apply.
pub spec fn Handover.source_if_set(self, lineage: [Kind]) -> Kind? {
  at = try lineage.find_where(kind => @own_if_set(kind) is not none)
  lineage[at]
}

pub spec fn Handover.default_if_set(self, lineage: [Kind]) -> Handler? {
  @own_if_set(try @source_if_set(lineage))
}

// The default that would apply if the kinds that give way were all left with none.
pub spec fn Handover.default_if_cleared(self, lineage: [Kind]) -> Handler? {
  at = try lineage.find_where(kind => @own_if_set(kind) is not none and not @giving_way.has(kind))
  @own_if_set(lineage[at])
}

// Whether the kind with this lineage is a reason for one that gives way to have its own default.
pub spec fn Handover.needs_own(self, kind: Kind, lineage: [Kind]) -> Bool {
  @giving_way.has(kind)
    and @source_if_set(lineage) == kind
    and @default_if_cleared(lineage) != @pick
}

// The covering kind has the pick, a kind that gives way has that or none, and the rest are
// untouched.
pub spec fn Handover.may_leave(self, after: Map<Purpose, Handler>) -> Bool {
  every purpose: Purpose {
    if purpose.action != @action {
      after.get(purpose) == @before.get(purpose)
    } else {
      after.get(purpose) == @own_if_set(purpose.kind)
        or (@giving_way.has(purpose.kind) and not after.has(purpose))
    }
  }
}
