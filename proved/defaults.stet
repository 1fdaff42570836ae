// Rules 4 and 5: when a default is used, and what setting one changes.
part of proved

// A default is never passed over in silence, and only a menu questions it without a cause. Nor is
// it used while there's a rival that the person has yet to see.
spec fn respects_default(decision: Decision, item: Int, here: Situation, is_menu: Bool) -> Bool {
  Situation { preferences, action, lineage, .. } = here
  current = preferences.nearest_default(action, lineage) else return true
  is_in_doubt = not here.is_usable(current) or any rival: Handler {
    rival != current
      and here.is_usable(rival)
      and not preferences.counts_as_seen(rival, action, lineage)
  }

  if asks_about(decision, item) { return is_menu or is_in_doubt }
  every handler: Handler {
    if gives(decision, item, handler) { handler == current and not is_in_doubt }
  }
}

pub fn default_is_respected(
  catalog: Catalog,
  preferences: Preferences,
  action: Action,
  selection: [Kind],
  item: Size,
) -> Decision {
  require item < selection.size
  spec here = situation(catalog, preferences, action, catalog.lineage(selection[item]))

  claim respects_default(result, item, here, false)

  decision = resolve(catalog, preferences, action, selection)
  proof first_rival_is_listed(decision)
  decision
}

// The same goes for an item that's still waiting while the person answers about others. It goes by
// the defaults as the answer leaves them, since the item may inherit one that was just set.
pub fn default_is_respected_later(
  catalog: Catalog,
  edit preferences: Preferences,
  question: Question,
  reply: Reply?,
  item: Size,
) -> Decision {
  require item < question.request.selection.size
  require not question.request.picks.has(question.request.selection[item])
  require reply is none or not question.items.has(item)
  spec lineage = catalog.lineage(question.request.selection[item])

  claim if succeeds {
    here = situation(catalog, preferences, question.action, lineage)
    respects_default(result, item, here, question.request.wants_menu)
  }

  decision = match reply {
    some(given) => respond(catalog, edit preferences, question, given)
    none => refresh(catalog, preferences, question)
  }

  // Without this, the next step takes a much longer search.
  prove situation(catalog, preferences, question.action, lineage)
    .accepts(decision, item, none, question.request.wants_menu)

  proof first_rival_is_listed(decision)
  decision
}

// Setting a default is accepted just if the handler can take the kind, and changes nothing else,
// except that the handlers which could take it count as seen.
pub fn setting_a_default_has_no_side_effects(
  catalog: Catalog,
  edit preferences: Preferences,
  action: Action,
  kind: Kind,
  handler: Handler,
) {
  spec lineage = catalog.lineage(kind)
  spec here = situation(catalog, old preferences, action, lineage)

  claim succeeds == here.is_usable(handler)
  claim if fails { identical(preferences, old preferences) }
  claim preferences.blocks == old preferences.blocks
  claim every purpose: Purpose {
    if succeeds and purpose == Purpose { action, kind } {
      preferences.defaults.get(purpose) == handler
    } else {
      preferences.defaults.get(purpose) == (old preferences.defaults).get(purpose)
    }
  }

  claim if succeeds {
    every option: Handler, purpose: Purpose {
      is_marked =
        here.is_usable(option) and (old preferences).choice_covers(action, kind, lineage, purpose)

      preferences.is_marked_seen(option, purpose)
        == (is_marked or (old preferences).is_marked_seen(option, purpose))
    }
  }

  set_default(catalog, edit preferences, action, kind, handler)
}

// Once a kind's default has been set, its items go there with no question, whatever the broader
// kinds' defaults are.
pub fn new_default_is_used(
  catalog: Catalog,
  edit preferences: Preferences,
  action: Action,
  kind: Kind,
  handler: Handler,
) -> Decision {
  claim if succeeds { gives(result, 0, handler) }

  set_default(catalog, edit preferences, action, kind, handler)
  lineage = catalog.lineage(kind)
  prove preferences.nearest_default(action, lineage) == handler
  prove every other: Handler {
    not situation(catalog, preferences, action, lineage).is_new_rival(other)
  }

  selection: List<Kind> = [kind]
  decision = resolve(catalog, preferences, action, selection)
  proof lone_item_is_asked_about(decision)
  proof first_rival_is_listed(decision)
  decision
}
