// Rules 4, 5, 6 and 11: how an answer is followed, what it changes, and what it marks as seen.
part of proved

// An answer is accepted if its handler was offered and can still take the items, and then they go
// to it. If another question comes first, that isn't about them, and it holds on to the pick.
pub fn answer_is_followed(
  catalog: Catalog,
  edit preferences: Preferences,
  question: Question,
  handler: Handler,
  scope: Scope,
) -> Decision {
  claim succeeds
    == (question.options.has(handler) and every kind in question.kinds {
      situation(catalog, old preferences, question.action, catalog.lineage(kind)).is_usable(handler)
    })

  claim if succeeds {
    every item in question.items {
      if result is :ask(next) {
        not next.items.has(item) and next.request.picks.get(next.request.selection[item]) == handler
      } else {
        gives(result, item, handler)
      }
    }
  }

  answer(catalog, edit preferences, question, handler, scope)
}

// What was picked earlier goes on from each question to the next, until it's answered again. The
// item goes to no other handler, and is only asked about if that one can no longer take it.
pub fn earlier_pick_is_kept(
  catalog: Catalog,
  edit preferences: Preferences,
  question: Question,
  reply: Reply?,
  item: Size,
) -> Decision {
  require item < question.request.selection.size
  require reply is none or not question.items.has(item)
  spec request = question.request
  spec kind = request.selection[item]
  spec here = situation(catalog, old preferences, question.action, catalog.lineage(kind))

  claim if succeeds and result is :ask(next) {
    next.action == question.action
      and identical(next.request, Request { ..request, picks: next.request.picks })
      and next.request.picks.get(kind) == request.picks.get(kind)
  }

  claim if succeeds and request.picks.get(kind) is some(pick) {
    every other: Handler { other == pick or not gives(result, item, other) }
  }

  claim if succeeds and request.picks.get(kind) is some(pick) and here.is_usable(pick) {
    if result is :ask(_) { not asks_about(result, item) } else { gives(result, item, pick) }
  }

  given = reply else return refresh(catalog, preferences, question)
  respond(catalog, edit preferences, question, given)
}

// If nothing has changed since a question was asked, each of its options is accepted.
pub fn every_option_is_accepted(
  catalog: Catalog,
  edit preferences: Preferences,
  request: Request,
  handler: Handler,
  scope: Scope,
) {
  claim succeeds

  :ask(question) = decide(catalog, preferences, request) else return
  if question.options.has(handler) {
    _ = answer(catalog, edit preferences, question, handler, scope)
  }
}

// While nothing else changes, no item is asked about twice, whatever the person replies. Every
// question has an item, so answering ends. This returns how often one item was asked about.
pub fn item_is_asked_about_once(
  catalog: Catalog,
  edit preferences: Preferences,
  request: Request,
  replies: [Reply],
  item: Size,
) -> Int {
  require item < request.selection.size
  spec kind = request.selection[item]
  spec here = situation(catalog, old preferences, request.action, catalog.lineage(kind))

  claim if succeeds { result <= 1 }

  var decision = decide(catalog, preferences, request), times = 0
  for reply in replies {
    invariant 0 <= times <= 1 and preferences.blocks == old preferences.blocks
    invariant if decision is :ask(next) {
      next.action == request.action and identical(next.request.selection, request.selection)
    }

    invariant if times == 1 and decision is :ask(next) {
      not next.items.has(item)
        and next.request.picks.get(kind) is some(pick)
        and here.is_usable(pick)
    }

    :ask(question) = copy decision else break
    if question.items.has(item) { times += 1 }
    decision = respond(catalog, edit preferences, question, reply)
  }

  times
}

// An answer changes no more than the person meant it to.
pub fn answer_has_no_side_effects(
  catalog: Catalog,
  edit preferences: Preferences,
  question: Question,
  handler: Handler,
  scope: Scope,
) {
  claim if fails { identical(preferences, old preferences) }
  claim if succeeds {
    one_off_pick = if scope == :once { some(handler) } else { none }
    Marking { catalog, before: old preferences, question, one_off_pick }.results_in(preferences)
  }

  claim every purpose: Purpose {
    is_answered = purpose.action == question.action and question.kinds.has(purpose.kind)
    if succeeds and scope == :always and is_answered {
      preferences.defaults.get(purpose) == handler
    } else {
      preferences.defaults.get(purpose) == (old preferences.defaults).get(purpose)
    }
  }

  _ = answer(catalog, edit preferences, question, handler, scope)
}

// Answering about one thing never hides a new rival for something else: another action, or a kind
// that falls under neither one of the question's, nor a broader kind of theirs that has a default.
pub fn answer_hides_no_other_rival(
  catalog: Catalog,
  edit preferences: Preferences,
  question: Question,
  handler: Handler,
  scope: Scope,
  purpose: Purpose,
) {
  spec lineage = catalog.lineage(purpose.kind)
  spec is_related = purpose.action == question.action and any asked in question.kinds {
    catalog.falls_under(purpose.kind, asked) or any broader: Kind {
      catalog.falls_under(purpose.kind, broader)
        and catalog.falls_under(asked, broader)
        and (old preferences).defaults.has(Purpose { ..purpose, kind: broader })
    }
  }

  claim every rival: Handler {
    if not is_related or not question.options.has(rival) {
      preferences.counts_as_seen(rival, purpose.action, lineage)
        == (old preferences).counts_as_seen(rival, purpose.action, lineage)
    }
  }

  _ = answer(catalog, edit preferences, question, handler, scope)
}

// Picking a handler just once never hides it from a kind that has no default, whether or not that
// kind was asked about. If none of the question's kinds has one, it's hidden from no kind at all.
pub fn one_off_pick_is_not_hidden(
  catalog: Catalog,
  edit preferences: Preferences,
  question: Question,
  pick: Handler,
  purpose: Purpose,
) {
  spec lineage = catalog.lineage(purpose.kind)
  spec had_no_default = (old preferences).nearest_default(purpose.action, lineage) is none
  spec none_had_a_default = every asked in question.kinds {
    (old preferences).nearest_default(question.action, catalog.lineage(asked)) is none
  }

  claim if had_no_default {
    preferences.counts_as_seen(pick, purpose.action, lineage)
      == (old preferences).counts_as_seen(pick, purpose.action, lineage)
  }

  claim if none_had_a_default {
    preferences.is_marked_seen(pick, purpose) == (old preferences).is_marked_seen(pick, purpose)
  }

  // A kind with no default falls under none that has one, so it can't see what's recorded there.
  prove every asked: Kind, source: Kind {
    if lineage.has(asked) and catalog.falls_under(asked, source) { lineage.has(source) }
  } by {
    catalog.is_transitive(purpose.kind, asked, source)
  }

  _ = answer(catalog, edit preferences, question, pick, :once)
}

// Once a question has been answered, none of its options is a new rival for its kinds, whatever is
// installed. The exception is one that was picked just once, while the kind had no default.
pub fn answered_rivals_are_not_new(
  catalog: Catalog,
  edit preferences: Preferences,
  question: Question,
  reply: Reply,
  later: Catalog,
  kind: Kind,
) -> Decision {
  require question.kinds.has(kind)
  spec had_no_default =
    (old preferences).default_source(question.action, catalog.lineage(kind)) is none

  claim if succeeds and result is :ask(next) and next.reason is :new_rivals(_, rivals) {
    every rival in rivals {
      not question.options.has(rival) or (had_no_default and reply == :ordinary(rival, :once))
    }
  }

  _ = respond(catalog, edit preferences, question, reply)
  selection: List<Kind> = [kind]
  decision = resolve(later, preferences, question.action, selection)
  lineage = later.lineage(kind)
  prove every option in question.options {
    preferences.counts_as_seen(option, question.action, lineage)
      or (had_no_default and reply == :ordinary(option, :once))
  }

  proof lone_item_is_asked_about(decision)
  decision
}
