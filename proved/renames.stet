// Rules 1, 4 and 10: a rename escapes no block, raises no question, and is safe to repeat.
part of proved

// A handler doesn't get past a block by being renamed, under either name, whether or not the
// catalog has been updated.
pub fn rename_escapes_no_block(
  catalog: Catalog,
  edit preferences: Preferences,
  old_name: Handler,
  new_name: Handler,
  request: Request,
  item: Size,
) -> Decision {
  require item < request.selection.size
  spec lineage = catalog.lineage(request.selection[item])

  claim if (old preferences).is_blocked(old_name, request.action, lineage) {
    not gives_or_offers(result, item, old_name) and not gives_or_offers(result, item, new_name)
  }

  preferences.rename_handler(old_name, new_name)
  decide(catalog, preferences, request)
}

// If a kind went to its default unasked, it still does after an update to a name that's new to the
// catalog and isn't blocked.
pub fn update_raises_no_question(
  catalog: Catalog,
  updated: Catalog,
  edit preferences: Preferences,
  old_name: Handler,
  new_name: Handler,
  purpose: Purpose,
  current: Handler,
) -> Decision {
  spec lineage = updated.lineage(purpose.kind)
  spec before = situation(catalog, old preferences, purpose.action, lineage)
  spec is_update = every handler: Handler, other: Purpose {
    not catalog.is_registered(new_name, other)
      and updated.is_registered(handler, other)
        == (handler != old_name
          and catalog.is_registered(if handler == new_name { old_name } else { handler }, other))
  }

  spec is_settled = (old preferences).nearest_default(purpose.action, lineage) == current
    and before.may_assign(current, none, false)
    and not (old preferences).is_blocked(new_name, purpose.action, lineage)
  spec expected = if current == old_name { new_name } else { current }

  claim if is_update and is_settled { gives(result, 0, expected) }

  preferences.rename_handler(old_name, new_name)
  spec now = situation(updated, preferences, purpose.action, lineage)
  prove if is_settled {
    preferences.nearest_default(purpose.action, lineage) == expected
  }

  prove if is_update and is_settled {
    every handler: Handler {
      now.is_usable(handler)
        == (handler != old_name
          and before.is_usable(if handler == new_name { old_name } else { handler }))
    }
  }

  // Without this, the next step takes a much longer search.
  prove if is_update and is_settled { current != new_name and expected != old_name }
  prove if is_update and is_settled {
    now.is_usable(expected) and every handler: Handler { not now.is_new_rival(handler) }
  }

  selection: List<Kind> = [purpose.kind]
  decision = resolve(updated, preferences, purpose.action, selection)
  proof lone_item_is_asked_about(decision)
  proof first_rival_is_listed(decision)
  decision
}

// Doing a rename twice in a row is the same as doing it once.
pub fn second_rename_changes_nothing(
  edit preferences: Preferences,
  old_name: Handler,
  new_name: Handler,
) -> ProofOnly<Bool> {
  claim result

  preferences.rename_handler(old_name, new_name)
  spec once = preferences
  preferences.rename_handler(old_name, new_name)
  proof_only(identical(preferences, once))
}

pub fn needless_rename_changes_nothing(
  edit preferences: Preferences,
  old_name: Handler,
  new_name: Handler,
) {
  spec is_mentioned = (any block in old preferences.blocks { block.handler == old_name })
    or (any block: Block { (old preferences).was_copied(block, old_name) })
    or any purpose: Purpose {
      (old preferences.defaults).get(purpose) == old_name
        or (old preferences).is_marked_seen(old_name, purpose)
    }

  claim if old_name == new_name or not is_mentioned { identical(preferences, old preferences) }

  preferences.rename_handler(old_name, new_name)
}
