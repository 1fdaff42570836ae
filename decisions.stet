// Decides what happens to a whole selection. Items are given by their kinds, and are referred to by
// their positions in the selection.
import ./catalog { Catalog }
import ./names { Action, Handler, Kind }
import ./preferences { Preferences }
import ./rules { is_well_formed, mentions, situation }
import ./verdicts { Doubt, Reason, Verdict, menu_for, verdict_for, verdict_on_pick }

pub type Decision =
  | handler(Handler)  // This handler takes every item.
  | split(Split)      // The items go to several handlers, or only some can be handled.
  | ask(Question)     // Nothing should be opened until the person has answered.
  | unhandled         // No item can be handled, or there are none.

// Handlers are in the order of their first items, and each list is in the selection's order.
pub data Split { assigned: Map<Handler, List<Int>>, unhandled: List<Int> }

pub type Question {
  pub readonly action: Action,
  pub readonly reason: Reason,

  // The items that an answer will settle, and their kinds without repeats.
  pub readonly items: List<Int>,
  pub readonly kinds: List<Kind>,

  // Best first. Each of them can take all of those items.
  pub readonly options: List<Handler>,

  internal readonly request: Request,
}
  claim @action == @request.action
  claim every kind in @kinds { @request.selection.has(kind) }
  claim every item: Int {
    @items.has(item)
      == (0 <= item < @request.selection.size and @kinds.has(@request.selection[item]))
  }

// A selection that's being decided, and what the person has picked for its kinds so far.
pub data Request {
  action: Action,
  selection: List<Kind>,
  wants_menu: Bool = false,
  picks: Map<Kind, Handler> = Map(),
}

internal fn Question.request_after(self, pick: Handler) -> Request {
  claim identical(result, Request { ..@request, picks: result.picks })
  claim every kind: Kind {
    result.picks.get(kind) == if @kinds.has(kind) { some(pick) } else { @request.picks.get(kind) }
  }

  var request = @request
  for kind in @kinds { request.picks[kind] = pick }
  request
}

pub fn decide(catalog: Catalog, preferences: Preferences, request: Request) -> Decision {
  claim is_well_formed(result, request.selection.size)
  claim if result is :ask(question) {
    question.action == request.action and identical(question.request, request)
  }

  claim every item, kind in request.selection {
    situation(catalog, preferences, request.action, catalog.lineage(kind))
      .accepts(result, item, request.picks.get(kind), request.wants_menu)
  }

  verdicts = verdicts_in(catalog, preferences, request)
  for kind, verdict in verdicts {
    :ask(doubt) = verdict else continue
    question = question_about(kind, doubt, request, verdicts)

    // Without this, the last claim takes a much longer search.
    prove every item, asked in request.selection {
      situation(catalog, preferences, request.action, catalog.lineage(asked))
        .accepts(:ask(question), item, request.picks.get(asked), request.wants_menu)
    }

    return :ask(question)
  }

  split = split_by(request.selection, verdicts)
  if split.assigned.is_empty() { return :unhandled }
  if split.assigned.size == 1 and split.unhandled.is_empty() {
    return :handler(split.assigned.key_at(0))
  }

  :split(split)
}

fn verdicts_in(catalog: Catalog, preferences: Preferences, request: Request) -> Map<Kind, Verdict> {
  claim every kind: Kind { result.has(kind) == request.selection.has(kind) }
  claim every kind, verdict in result {
    situation(catalog, preferences, request.action, catalog.lineage(kind))
      .allows(verdict, request.picks.get(kind), request.wants_menu)
  }

  var verdicts = Map<Kind, Verdict>()
  for kind in request.selection {
    if not verdicts.has(kind) {
      verdicts[kind] = verdict_in(catalog, preferences, request, kind)
    }
  }

  verdicts
}

fn verdict_in(catalog: Catalog, preferences: Preferences, request: Request, kind: Kind) -> Verdict {
  claim situation(catalog, preferences, request.action, catalog.lineage(kind))
    .allows(result, request.picks.get(kind), request.wants_menu)

  if request.picks.get(kind) is some(pick) {
    return verdict_on_pick(catalog, preferences, request.action, kind, pick)
  }

  if request.wants_menu { return menu_for(catalog, preferences, request.action, kind) }
  verdict_for(catalog, preferences, request.action, kind)
}

fn split_by(selection: [Kind], verdicts: Map<Kind, Verdict>) -> Split {
  claim every item: Int {
    mentions(result, item) == if 0 <= item < selection.size { 1 } else { 0 }
  }

  claim every item in result.unhandled {
    0 <= item < selection.size and verdicts.get(selection[item]) is not some(:assign(_))
  }

  claim every handler, items in result.assigned {
    items.size > 0 and every item in items {
      0 <= item < selection.size and verdicts.get(selection[item]) == some(:assign(handler))
    }
  }

  claim every item, kind in selection {
    if verdicts.get(kind) is some(:assign(handler)) {
      result.assigned.get(handler) is some(items) and items.has(item)
    } else {
      result.unhandled.has(item)
    }
  }

  var assigned = Map<Handler, List<Int>>(), unhandled = List<Int>()
  for item, kind in selection {
    if verdicts[kind] is :assign(handler) {
      assigned.get_or_insert(handler, []).push(item)
    } else {
      unhandled.push(item)
    }
  }

  Split { assigned, unhandled }
}

// Asks about the first doubt, and as many others as can be settled by the same answer.
fn question_about(
  first_kind: Kind,
  first: Doubt,
  request: Request,
  verdicts: Map<Kind, Verdict>,
) -> Question {
  proved require verdicts.get(first_kind) is some(:ask(doubt)) and identical(doubt, first)
  proved require first.options.size > 0
  proved require every kind, _ in verdicts { request.selection.has(kind) }
  claim result.action == request.action and identical(result.request, request)
  claim result.reason == first.reason
  claim result.options.size > 0 and result.kinds.has(first_kind)
  claim first.reason is :requested or result.options.size == first.options.size
  claim every item: Int {
    result.items.has(item)
      == (0 <= item < request.selection.size and result.kinds.has(request.selection[item]))
  }

  claim every kind in result.kinds {
    verdicts.get(kind) is some(:ask(doubt))
      and doubt.reason == first.reason
      and every handler in result.options { doubt.options.has(handler) }
  }

  claim first.reason is :requested or every kind in result.kinds {
    verdicts.get(kind) is some(:ask(doubt))
      and every handler in doubt.options { result.options.has(handler) }
  }

  var shared = first.options, rankings = Map<Kind, Set<Handler>>()
  rankings[first_kind] = first.options
  for kind, verdict in verdicts {
    invariant shared.size > 0 and rankings.has(first_kind)
    invariant first.reason is :requested or shared.size == first.options.size
    invariant every joined, _ in rankings {
      verdicts.get(joined) is some(:ask(doubt))
        and doubt.reason == first.reason
        and every handler in shared { doubt.options.has(handler) }
    }

    invariant first.reason is :requested or every joined, _ in rankings {
      verdicts.get(joined) is some(:ask(doubt))
        and every handler in doubt.options { shared.has(handler) }
    }

    if verdict is :ask(doubt) and doubt.reason == first.reason and can_join(doubt, shared) {
      shared.retain_all(doubt.options)
      rankings[kind] = doubt.options
    }
  }

  Question {
    action: request.action,
    reason: first.reason,
    items: items_among(request.selection, rankings),
    kinds: rankings.keys(),
    options: ranked(shared, rankings),
    request,
  }
}

// Someone who opens a menu wants one handler for as much as possible. Any other question has to
// show all of a kind's options, or a hidden one would come up next time as an unseen rival.
fn can_join(doubt: Doubt, shared: Set<Handler>) -> Bool {
  claim if result and shared.size > 0 {
    any handler in shared { doubt.options.has(handler) }
  }

  claim if result and doubt.reason is not :requested {
    every handler: Handler { doubt.options.has(handler) == shared.has(handler) }
  }

  if doubt.reason is :requested { doubt.options.has_any(shared) } else { doubt.options == shared }
}

fn items_among(selection: [Kind], rankings: Map<Kind, Set<Handler>>) -> List<Int> {
  claim every item: Int {
    result.has(item) == (0 <= item < selection.size and rankings.has(selection[item]))
  }

  var items = List<Int>()
  for item, kind in selection {
    if rankings.has(kind) { items.push(item) }
  }

  items
}

// Orders the options by the sum of their places in each kind's own ranking, and then by name.
fn ranked(options: Set<Handler>, rankings: Map<Kind, Set<Handler>>) -> List<Handler> {
  claim result.size == options.size
  claim every handler: Handler { result.has(handler) == options.has(handler) }

  var totals = Map<Handler, Int>()
  for _, ranking in rankings {
    for place in 0..ranking.size { totals.get_or_insert(ranking.key_at(place), 0) += place }
  }

  options.keys().sorted_by(handler => (totals[handler], handler))
}
