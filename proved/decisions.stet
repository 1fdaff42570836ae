// Rules 1, 2 and 3: where items may go, and when a question has to be asked.
part of proved

// Whether a handler registered for the kind or one that it falls under, and no block covers that.
// It goes by the parents that were declared, and not by what `lineage` returns.
spec fn can_take(
  handler: Handler,
  catalog: Catalog,
  preferences: Preferences,
  action: Action,
  kind: Kind,
) -> Bool {
  is_registered = any broader: Kind {
    catalog.falls_under(kind, broader)
      and catalog.is_registered(handler, Purpose { action, kind: broader })
  }

  is_blocked = any block in preferences.blocks {
    block.handler == handler
      and (block.action is none or block.action == action)
      and catalog.falls_under(kind, block.kind)
  }

  is_registered and not is_blocked
}

// No block is ignored, no handler is given something that it didn't register for, and no item is
// left that could have been handled.
spec fn is_harmless(
  decision: Decision,
  item: Int,
  catalog: Catalog,
  preferences: Preferences,
  action: Action,
  kind: Kind,
) -> Bool {
  opaque

  every handler: Handler {
    if can_take(handler, catalog, preferences, action, kind) {
      not is_unhandled(decision, item)
    } else {
      not gives_or_offers(decision, item, handler)
    }
  }
}

// A decision that follows the rules for a true lineage does no harm.
proof fn rules_are_harmless(
  decision: Decision,
  item: Int,
  catalog: Catalog,
  preferences: Preferences,
  action: Action,
  kind: Kind,
  lineage: [Kind],
  pick: Handler?,
  wants_menu: Bool,
) {
  about is_harmless(decision, item, catalog, preferences, action, kind),
    situation(catalog, preferences, action, lineage).accepts(decision, item, pick, wants_menu)
  spec here = situation(catalog, preferences, action, lineage)

  require every other: Kind { lineage.has(other) == catalog.falls_under(kind, other) }
  require here.accepts(decision, item, pick, wants_menu)

  claim is_harmless(decision, item, catalog, preferences, action, kind)

  prove every handler: Handler {
    can_take(handler, catalog, preferences, action, kind) == here.is_usable(handler)
  }
}

pub fn first_decision_is_safe(
  catalog: Catalog,
  preferences: Preferences,
  action: Action,
  selection: [Kind],
  wants_menu: Bool,
) -> Decision {
  claim is_well_formed(result, selection.size)
  claim if result is :ask(question) {
    question.action == action
      and question.request.selection == selection
      and question.request.wants_menu == wants_menu
      and question.request.picks.is_empty()
  }

  claim every item, kind in selection {
    if catalog.lineage(kind) returns _ {
      is_harmless(result, item, catalog, preferences, action, kind)
    }
  }

  if wants_menu { return offer(catalog, preferences, action, selection) }
  resolve(catalog, preferences, action, selection)
}

// The question may have been made with any other catalog and preferences.
pub fn later_decision_is_safe(
  catalog: Catalog,
  edit preferences: Preferences,
  question: Question,
  reply: Reply?,
) -> Decision {
  spec request = question.request

  claim preferences.blocks == old preferences.blocks
  claim if succeeds { is_well_formed(result, request.selection.size) }
  claim if succeeds {
    every item, kind in request.selection {
      if catalog.lineage(kind) returns _ {
        is_harmless(result, item, catalog, preferences, request.action, kind)
      }
    }
  }

  given = reply else return refresh(catalog, preferences, question)
  respond(catalog, edit preferences, question, given)
}

// Only a menu leaves out a handler that could take one of its items. Anywhere else, that handler
// would come up next time as a new rival.
pub fn question_hides_no_option(
  catalog: Catalog,
  preferences: Preferences,
  action: Action,
  selection: [Kind],
) -> Decision {
  claim every item, kind in selection {
    here = situation(catalog, preferences, action, catalog.lineage(kind))
    if result is :ask(question) and question.items.has(item) {
      every handler: Handler { question.options.has(handler) == here.is_usable(handler) }
    }
  }

  resolve(catalog, preferences, action, selection)
}

// Someone who asked to choose isn't overruled by a default, or by there being just one handler.
pub fn menu_is_never_skipped(
  catalog: Catalog,
  preferences: Preferences,
  action: Action,
  selection: [Kind],
) -> Decision {
  claim every kind in selection {
    if not situation(catalog, preferences, action, catalog.lineage(kind)).is_hopeless() {
      result is :ask(_)
    }
  }

  offer(catalog, preferences, action, selection)
}

// With no default, rank never settles a choice, and the person isn't asked when there's none to
// make.
pub fn only_a_real_choice_is_asked(
  catalog: Catalog,
  preferences: Preferences,
  action: Action,
  selection: [Kind],
  item: Size,
) -> Decision {
  require item < selection.size
  spec lineage = catalog.lineage(selection[item])
  spec here = situation(catalog, preferences, action, lineage)
  spec has_no_default = preferences.nearest_default(action, lineage) is none

  claim if has_no_default {
    every handler: Handler, other: Handler {
      if gives(result, item, handler) and here.is_usable(other) { other == handler }
    }
  }

  claim if has_no_default and result is :ask(question) and question.items.has(item) {
    question.options.size >= 2
  }

  resolve(catalog, preferences, action, selection)
}
