// The harm that must never happen, stated of the calls that other programs make. This file is only
// here for its proofs, and can't be imported.
import ./names { Action, Handler, Kind, Purpose }
import ./broad { Narrower, NarrowerDefault }
import ./catalog { Catalog }
import ./choices { Scope }
import ./decisions { Decision, Question, Request, decide }
import ./opener {
  answer, answer_broadly, covering_kinds, narrower_defaults, offer, refresh, resolve, set_default,
}
import ./preferences { Block, Preferences }
import ./rules { Handover, Marking, Situation, is_narrower, is_well_formed, situation }

// Either sort of answer, for the claims that hold of both.
pub type Reply = ordinary(Handler, Scope) | broad(Handler, Kind, Narrower)

fn respond(
  catalog: Catalog,
  edit preferences: Preferences,
  question: Question,
  reply: Reply,
) -> Decision {
  match reply {
    :ordinary(handler, scope) => answer(catalog, edit preferences, question, handler, scope)
    :broad(handler, covering, narrower) =>
      answer_broadly(catalog, edit preferences, question, handler, covering, narrower)
  }
}

spec fn gives(decision: Decision, item: Int, handler: Handler) -> Bool {
  match decision {
    :handler(chosen) => chosen == handler
    :split(split) => split.assigned.get(handler) is some(items) and items.has(item)
    :ask(_) | :unhandled => false
  }
}

spec fn asks_about(decision: Decision, item: Int) -> Bool {
  decision is :ask(question) and question.items.has(item)
}

spec fn gives_or_offers(decision: Decision, item: Int, handler: Handler) -> Bool {
  gives(decision, item, handler)
    or (decision is :ask(question) and question.items.has(item) and question.options.has(handler))
}

spec fn is_unhandled(decision: Decision, item: Int) -> Bool {
  decision is :unhandled or (decision is :split(split) and split.unhandled.has(item))
}

// The prover only tries values that something mentions, so it doesn't find a member of a list just
// from knowing that it isn't empty. This lemma and the next point it to one.
proof fn lone_item_is_asked_about(decision: Decision) {
  require is_well_formed(decision, 1)
  claim if decision is :ask(question) { question.items.has(0) }

  prove if decision is :ask(question) { question.items[0] == 0 }
}

// To rule out a question about new rivals, the prover needs one of them to find fault with.
proof fn first_rival_is_listed(decision: Decision) {
  claim if decision is :ask(question) and question.reason is :new_rivals(_, rivals) {
    rivals.is_empty() or rivals.has(rivals[0])
  }
}

// Whether a handler registered for the kind or one that it falls under, and no block covers that.
// It goes by the parents that were declared, and not by what `lineage` returns.
spec fn can_take(
  handler: Handler,
  catalog: Catalog,
  preferences: Preferences,
  action: Action,
  kind: Kind,
) -> Bool {
  is_registered = any broader: Kind {
    catalog.falls_under(kind, broader)
      and catalog.is_registered(handler, Purpose { action, kind: broader })
  }

  is_blocked = any block in preferences.blocks {
    block.handler == handler
      and (block.action is none or block.action == action)
      and catalog.falls_under(kind, block.kind)
  }

  is_registered and not is_blocked
}

// No block is ignored, no handler is given something that it didn't register for, and no item is
// left that could have been handled.
spec fn is_harmless(
  decision: Decision,
  item: Int,
  catalog: Catalog,
  preferences: Preferences,
  action: Action,
  kind: Kind,
) -> Bool {
  opaque

  every handler: Handler {
    if can_take(handler, catalog, preferences, action, kind) {
      not is_unhandled(decision, item)
    } else {
      not gives_or_offers(decision, item, handler)
    }
  }
}

// A decision that follows the rules for a true lineage does no harm.
proof fn rules_are_harmless(
  decision: Decision,
  item: Int,
  catalog: Catalog,
  preferences: Preferences,
  action: Action,
  kind: Kind,
  lineage: [Kind],
  pick: Handler?,
  wants_menu: Bool,
) {
  about is_harmless(decision, item, catalog, preferences, action, kind),
    situation(catalog, preferences, action, lineage).accepts(decision, item, pick, wants_menu)
  spec here = situation(catalog, preferences, action, lineage)

  require every other: Kind { lineage.has(other) == catalog.falls_under(kind, other) }
  require here.accepts(decision, item, pick, wants_menu)

  claim is_harmless(decision, item, catalog, preferences, action, kind)

  prove every handler: Handler {
    can_take(handler, catalog, preferences, action, kind) == here.is_usable(handler)
  }
}

pub fn first_decision_is_safe(
  catalog: Catalog,
  preferences: Preferences,
  action: Action,
  selection: [Kind],
  wants_menu: Bool,
) -> Decision {
  claim is_well_formed(result, selection.size)
  claim if result is :ask(question) {
    question.action == action
      and question.request.selection == selection
      and question.request.wants_menu == wants_menu
      and question.request.picks.is_empty()
  }

  claim every item, kind in selection {
    if catalog.lineage(kind) returns _ {
      is_harmless(result, item, catalog, preferences, action, kind)
    }
  }

  if wants_menu { return offer(catalog, preferences, action, selection) }
  resolve(catalog, preferences, action, selection)
}

// The question may have been made with any other catalog and preferences.
pub fn later_decision_is_safe(
  catalog: Catalog,
  edit preferences: Preferences,
  question: Question,
  reply: Reply?,
) -> Decision {
  spec request = question.request

  claim preferences.blocks == old preferences.blocks
  claim if succeeds { is_well_formed(result, request.selection.size) }
  claim if succeeds {
    every item, kind in request.selection {
      if catalog.lineage(kind) returns _ {
        is_harmless(result, item, catalog, preferences, request.action, kind)
      }
    }
  }

  given = reply else return refresh(catalog, preferences, question)
  respond(catalog, edit preferences, question, given)
}

// An answer is accepted if its handler was offered and can still take the items, and then they go
// to it. If another question comes first, that isn't about them, and it holds on to the pick.
pub fn answer_is_followed(
  catalog: Catalog,
  edit preferences: Preferences,
  question: Question,
  handler: Handler,
  scope: Scope,
) -> Decision {
  claim succeeds
    == (question.options.has(handler) and every kind in question.kinds {
      situation(catalog, old preferences, question.action, catalog.lineage(kind)).is_usable(handler)
    })

  claim if succeeds {
    every item in question.items {
      if result is :ask(next) {
        not next.items.has(item) and next.request.picks.get(next.request.selection[item]) == handler
      } else {
        gives(result, item, handler)
      }
    }
  }

  answer(catalog, edit preferences, question, handler, scope)
}

// What was picked earlier goes on from each question to the next, until it's answered again. The
// item goes to no other handler, and is only asked about if that one can no longer take it.
pub fn earlier_pick_is_kept(
  catalog: Catalog,
  edit preferences: Preferences,
  question: Question,
  reply: Reply?,
  item: Size,
) -> Decision {
  require item < question.request.selection.size
  require reply is none or not question.items.has(item)
  spec request = question.request
  spec kind = request.selection[item]
  spec here = situation(catalog, old preferences, question.action, catalog.lineage(kind))

  claim if succeeds and result is :ask(next) {
    next.action == question.action
      and identical(next.request, Request { ..request, picks: next.request.picks })
      and next.request.picks.get(kind) == request.picks.get(kind)
  }

  claim if succeeds and request.picks.get(kind) is some(pick) {
    every other: Handler { other == pick or not gives(result, item, other) }
  }

  claim if succeeds and request.picks.get(kind) is some(pick) and here.is_usable(pick) {
    if result is :ask(_) { not asks_about(result, item) } else { gives(result, item, pick) }
  }

  given = reply else return refresh(catalog, preferences, question)
  respond(catalog, edit preferences, question, given)
}

// If nothing has changed since a question was asked, each of its options is accepted.
pub fn every_option_is_accepted(
  catalog: Catalog,
  edit preferences: Preferences,
  request: Request,
  handler: Handler,
  scope: Scope,
) {
  claim succeeds

  :ask(question) = decide(catalog, preferences, request) else return
  if question.options.has(handler) {
    _ = answer(catalog, edit preferences, question, handler, scope)
  }
}

// While nothing else changes, no item is asked about twice, whatever the person replies. Every
// question has an item, so answering ends. This returns how often one item was asked about.
pub fn item_is_asked_about_once(
  catalog: Catalog,
  edit preferences: Preferences,
  request: Request,
  replies: [Reply],
  item: Size,
) -> Int {
  require item < request.selection.size
  spec kind = request.selection[item]
  spec here = situation(catalog, old preferences, request.action, catalog.lineage(kind))

  claim if succeeds { result <= 1 }

  var decision = decide(catalog, preferences, request), times = 0
  for reply in replies {
    invariant 0 <= times <= 1 and preferences.blocks == old preferences.blocks
    invariant if decision is :ask(next) {
      next.action == request.action and identical(next.request.selection, request.selection)
    }

    invariant if times == 1 and decision is :ask(next) {
      not next.items.has(item)
        and next.request.picks.get(kind) is some(pick)
        and here.is_usable(pick)
    }

    :ask(question) = copy decision else break
    if question.items.has(item) { times += 1 }
    decision = respond(catalog, edit preferences, question, reply)
  }

  times
}

// Only a menu leaves out a handler that could take one of its items. Anywhere else, that handler
// would come up next time as a new rival.
pub fn question_hides_no_option(
  catalog: Catalog,
  preferences: Preferences,
  action: Action,
  selection: [Kind],
) -> Decision {
  claim every item, kind in selection {
    here = situation(catalog, preferences, action, catalog.lineage(kind))
    if result is :ask(question) and question.items.has(item) {
      every handler: Handler { question.options.has(handler) == here.is_usable(handler) }
    }
  }

  resolve(catalog, preferences, action, selection)
}

// Someone who asked to choose isn't overruled by a default, or by there being just one handler.
pub fn menu_is_never_skipped(
  catalog: Catalog,
  preferences: Preferences,
  action: Action,
  selection: [Kind],
) -> Decision {
  claim every kind in selection {
    if not situation(catalog, preferences, action, catalog.lineage(kind)).is_hopeless() {
      result is :ask(_)
    }
  }

  offer(catalog, preferences, action, selection)
}

// With no default, rank never settles a choice, and the person isn't asked when there's none to
// make.
pub fn only_a_real_choice_is_asked(
  catalog: Catalog,
  preferences: Preferences,
  action: Action,
  selection: [Kind],
  item: Size,
) -> Decision {
  require item < selection.size
  spec lineage = catalog.lineage(selection[item])
  spec here = situation(catalog, preferences, action, lineage)
  spec has_no_default = preferences.nearest_default(action, lineage) is none

  claim if has_no_default {
    every handler: Handler, other: Handler {
      if gives(result, item, handler) and here.is_usable(other) { other == handler }
    }
  }

  claim if has_no_default and result is :ask(question) and question.items.has(item) {
    question.options.size >= 2
  }

  resolve(catalog, preferences, action, selection)
}

// A default is never passed over in silence, and only a menu questions it without a cause. Nor is
// it used while there's a rival that the person has yet to see.
spec fn respects_default(decision: Decision, item: Int, here: Situation, is_menu: Bool) -> Bool {
  Situation { preferences, action, lineage, .. } = here
  current = preferences.nearest_default(action, lineage) else return true
  is_in_doubt = not here.is_usable(current) or any rival: Handler {
    rival != current
      and here.is_usable(rival)
      and not preferences.counts_as_seen(rival, action, lineage)
  }

  if asks_about(decision, item) { return is_menu or is_in_doubt }
  every handler: Handler {
    if gives(decision, item, handler) { handler == current and not is_in_doubt }
  }
}

pub fn default_is_respected(
  catalog: Catalog,
  preferences: Preferences,
  action: Action,
  selection: [Kind],
  item: Size,
) -> Decision {
  require item < selection.size
  spec here = situation(catalog, preferences, action, catalog.lineage(selection[item]))

  claim respects_default(result, item, here, false)

  decision = resolve(catalog, preferences, action, selection)
  proof first_rival_is_listed(decision)
  decision
}

// The same goes for an item that's still waiting while the person answers about others. It goes by
// the defaults as the answer leaves them, since the item may inherit one that was just set.
pub fn default_is_respected_later(
  catalog: Catalog,
  edit preferences: Preferences,
  question: Question,
  reply: Reply?,
  item: Size,
) -> Decision {
  require item < question.request.selection.size
  require not question.request.picks.has(question.request.selection[item])
  require reply is none or not question.items.has(item)
  spec lineage = catalog.lineage(question.request.selection[item])

  claim if succeeds {
    here = situation(catalog, preferences, question.action, lineage)
    respects_default(result, item, here, question.request.wants_menu)
  }

  decision = match reply {
    some(given) => respond(catalog, edit preferences, question, given)
    none => refresh(catalog, preferences, question)
  }

  // Without this, the next step takes a much longer search.
  prove situation(catalog, preferences, question.action, lineage)
    .accepts(decision, item, none, question.request.wants_menu)

  proof first_rival_is_listed(decision)
  decision
}

// An answer changes no more than the person meant it to.
pub fn answer_has_no_side_effects(
  catalog: Catalog,
  edit preferences: Preferences,
  question: Question,
  handler: Handler,
  scope: Scope,
) {
  claim if fails { identical(preferences, old preferences) }
  claim if succeeds {
    one_off_pick = if scope == :once { some(handler) } else { none }
    Marking { catalog, before: old preferences, question, one_off_pick }.results_in(preferences)
  }

  claim every purpose: Purpose {
    is_answered = purpose.action == question.action and question.kinds.has(purpose.kind)
    if succeeds and scope == :always and is_answered {
      preferences.defaults.get(purpose) == handler
    } else {
      preferences.defaults.get(purpose) == (old preferences.defaults).get(purpose)
    }
  }

  _ = answer(catalog, edit preferences, question, handler, scope)
}

// Answering about one thing never hides a new rival for something else: another action, or a kind
// that falls under neither one of the question's, nor a broader kind of theirs that has a default.
pub fn answer_hides_no_other_rival(
  catalog: Catalog,
  edit preferences: Preferences,
  question: Question,
  handler: Handler,
  scope: Scope,
  purpose: Purpose,
) {
  spec lineage = catalog.lineage(purpose.kind)
  spec is_related = purpose.action == question.action and any asked in question.kinds {
    catalog.falls_under(purpose.kind, asked) or any broader: Kind {
      catalog.falls_under(purpose.kind, broader)
        and catalog.falls_under(asked, broader)
        and (old preferences).defaults.has(Purpose { ..purpose, kind: broader })
    }
  }

  claim every rival: Handler {
    if not is_related or not question.options.has(rival) {
      preferences.counts_as_seen(rival, purpose.action, lineage)
        == (old preferences).counts_as_seen(rival, purpose.action, lineage)
    }
  }

  _ = answer(catalog, edit preferences, question, handler, scope)
}

// Picking a handler just once never hides it from a kind that has no default, whether or not that
// kind was asked about. If none of the question's kinds has one, it's hidden from no kind at all.
pub fn one_off_pick_is_not_hidden(
  catalog: Catalog,
  edit preferences: Preferences,
  question: Question,
  pick: Handler,
  purpose: Purpose,
) {
  spec lineage = catalog.lineage(purpose.kind)
  spec had_no_default = (old preferences).nearest_default(purpose.action, lineage) is none
  spec none_had_a_default = every asked in question.kinds {
    (old preferences).nearest_default(question.action, catalog.lineage(asked)) is none
  }

  claim if had_no_default {
    preferences.counts_as_seen(pick, purpose.action, lineage)
      == (old preferences).counts_as_seen(pick, purpose.action, lineage)
  }

  claim if none_had_a_default {
    preferences.is_marked_seen(pick, purpose) == (old preferences).is_marked_seen(pick, purpose)
  }

  // A kind with no default falls under none that has one, so it can't see what's recorded there.
  prove every asked: Kind, source: Kind {
    if lineage.has(asked) and catalog.falls_under(asked, source) { lineage.has(source) }
  } by {
    catalog.is_transitive(purpose.kind, asked, source)
  }

  _ = answer(catalog, edit preferences, question, pick, :once)
}

// Once a question has been answered, none of its options is a new rival for its kinds, whatever is
// installed. The exception is one that was picked just once, while the kind had no default.
pub fn answered_rivals_are_not_new(
  catalog: Catalog,
  edit preferences: Preferences,
  question: Question,
  reply: Reply,
  later: Catalog,
  kind: Kind,
) -> Decision {
  require question.kinds.has(kind)
  spec had_no_default =
    (old preferences).default_source(question.action, catalog.lineage(kind)) is none

  claim if succeeds and result is :ask(next) and next.reason is :new_rivals(_, rivals) {
    every rival in rivals {
      not question.options.has(rival) or (had_no_default and reply == :ordinary(rival, :once))
    }
  }

  _ = respond(catalog, edit preferences, question, reply)
  selection: List<Kind> = [kind]
  decision = resolve(later, preferences, question.action, selection)
  lineage = later.lineage(kind)
  prove every option in question.options {
    preferences.counts_as_seen(option, question.action, lineage)
      or (had_no_default and reply == :ordinary(option, :once))
  }

  proof lone_item_is_asked_about(decision)
  decision
}

// Setting a default is accepted just if the handler can take the kind, and changes nothing else,
// except that the handlers which could take it count as seen.
pub fn setting_a_default_has_no_side_effects(
  catalog: Catalog,
  edit preferences: Preferences,
  action: Action,
  kind: Kind,
  handler: Handler,
) {
  spec lineage = catalog.lineage(kind)
  spec here = situation(catalog, old preferences, action, lineage)

  claim succeeds == here.is_usable(handler)
  claim if fails { identical(preferences, old preferences) }
  claim preferences.blocks == old preferences.blocks
  claim every purpose: Purpose {
    if succeeds and purpose == Purpose { action, kind } {
      preferences.defaults.get(purpose) == handler
    } else {
      preferences.defaults.get(purpose) == (old preferences.defaults).get(purpose)
    }
  }

  claim if succeeds {
    every option: Handler, purpose: Purpose {
      is_marked =
        here.is_usable(option) and (old preferences).choice_covers(action, kind, lineage, purpose)

      preferences.is_marked_seen(option, purpose)
        == (is_marked or (old preferences).is_marked_seen(option, purpose))
    }
  }

  set_default(catalog, edit preferences, action, kind, handler)
}

// Once a kind's default has been set, its items go there with no question, whatever the broader
// kinds' defaults are.
pub fn new_default_is_used(
  catalog: Catalog,
  edit preferences: Preferences,
  action: Action,
  kind: Kind,
  handler: Handler,
) -> Decision {
  claim if succeeds { gives(result, 0, handler) }

  set_default(catalog, edit preferences, action, kind, handler)
  lineage = catalog.lineage(kind)
  prove preferences.nearest_default(action, lineage) == handler
  prove every other: Handler {
    not situation(catalog, preferences, action, lineage).is_new_rival(other)
  }

  selection: List<Kind> = [kind]
  decision = resolve(catalog, preferences, action, selection)
  proof lone_item_is_asked_about(decision)
  proof first_rival_is_listed(decision)
  decision
}

// A dialog is shown just the narrower defaults, so none that an answer replaces is left out.
pub fn narrower_defaults_are_listed(
  catalog: Catalog,
  preferences: Preferences,
  question: Question,
  kind: Kind,
) -> List<NarrowerDefault> {
  claim every other: NarrowerDefault {
    result.has(other) == is_narrower(catalog, preferences, question, kind, other)
  }

  narrower_defaults(catalog, preferences, question, kind)
}

// A broad answer is accepted just if a dialog could list its kind, and then the question's items go
// to the pick.
pub fn broad_answer_is_followed(
  catalog: Catalog,
  edit preferences: Preferences,
  question: Question,
  handler: Handler,
  covering: Kind,
  narrower: Narrower,
) -> Decision {
  claim succeeds == covering_kinds(catalog, old preferences, question, handler).has(covering)
  claim succeeds
    == (question.options.has(handler)
      and situation(catalog, old preferences, question.action, catalog.lineage(covering))
        .is_usable(handler)
      and every kind in question.kinds {
        catalog.falls_under(kind, covering)
          and situation(catalog, old preferences, question.action, catalog.lineage(kind))
            .is_usable(handler)
      })

  claim if fails { identical(preferences, old preferences) }
  claim if succeeds {
    every item in question.items {
      if result is :ask(next) {
        not next.items.has(item) and next.request.picks.get(next.request.selection[item]) == handler
      } else {
        gives(result, item, handler)
      }
    }
  }

  decision = answer_broadly(catalog, edit preferences, question, handler, covering, narrower)

  // Without this, the last claim takes a much longer search.
  prove every item in question.items {
    here = situation(
      catalog,
      preferences,
      question.action,
      catalog.lineage(question.request.selection[item]),
    )
    here.is_usable(handler) and here.accepts(decision, item, handler, question.request.wants_menu)
  }

  decision
}

// The kinds that were asked about get the pick. Any other has that or what it had, and nothing
// changes for another action, or outside the covering kind.
pub fn broad_answer_brings_no_third_handler(
  catalog: Catalog,
  edit preferences: Preferences,
  question: Question,
  handler: Handler,
  covering: Kind,
  narrower: Narrower,
  purpose: Purpose,
) {
  spec lineage = catalog.lineage(purpose.kind)
  spec before = (old preferences).nearest_default(purpose.action, lineage)

  claim if succeeds and purpose.action == question.action and question.kinds.has(purpose.kind) {
    preferences.nearest_default(purpose.action, lineage) == handler
  }

  claim preferences.nearest_default(purpose.action, lineage) == before
    or (preferences.nearest_default(purpose.action, lineage) == handler
      and purpose.action == question.action
      and catalog.falls_under(purpose.kind, covering))

  _ = answer_broadly(catalog, edit preferences, question, handler, covering, narrower)
}

// A stored default only changes if the person chose that: it's for the covering kind or one that
// they were asked about, or it's a narrower one that they said to replace.
pub fn broad_answer_forgets_nothing_else(
  catalog: Catalog,
  edit preferences: Preferences,
  question: Question,
  handler: Handler,
  covering: Kind,
  narrower: Narrower,
  purpose: Purpose,
) {
  spec kind = purpose.kind
  spec is_replaced = narrower == :replace
    and (old preferences).defaults.has(purpose)
    and not (old preferences).is_blocked(handler, purpose.action, catalog.lineage(kind))
  spec is_chosen = purpose.action == question.action
    and catalog.falls_under(kind, covering)
    and (kind == covering or question.kinds.has(kind) or is_replaced)

  claim preferences.blocks == old preferences.blocks
  claim if succeeds and is_chosen {
    preferences.defaults.get(purpose) == handler
      or (kind != covering and not preferences.defaults.has(purpose))
  } else {
    preferences.defaults.get(purpose) == (old preferences).defaults.get(purpose)
  }

  claim if succeeds {
    Marking { catalog, before: old preferences, question, covering }.results_in(preferences)
  }

  _ = answer_broadly(catalog, edit preferences, question, handler, covering, narrower)
}

// Doing a rename twice in a row is the same as doing it once.
pub fn second_rename_changes_nothing(
  edit preferences: Preferences,
  old_name: Handler,
  new_name: Handler,
) -> ProofOnly<Bool> {
  claim result

  preferences.rename_handler(old_name, new_name)
  spec once = preferences
  preferences.rename_handler(old_name, new_name)
  proof_only(identical(preferences, once))
}

pub fn needless_rename_changes_nothing(
  edit preferences: Preferences,
  old_name: Handler,
  new_name: Handler,
) {
  spec is_mentioned = (any block in old preferences.blocks { block.handler == old_name })
    or (any block: Block { (old preferences).was_copied(block, old_name) })
    or any purpose: Purpose {
      (old preferences.defaults).get(purpose) == old_name
        or (old preferences).is_marked_seen(old_name, purpose)
    }

  claim if old_name == new_name or not is_mentioned { identical(preferences, old preferences) }

  preferences.rename_handler(old_name, new_name)
}

// A handler doesn't get past a block by being renamed, under either name, whether or not the
// catalog has been updated.
pub fn rename_escapes_no_block(
  catalog: Catalog,
  edit preferences: Preferences,
  old_name: Handler,
  new_name: Handler,
  request: Request,
  item: Size,
) -> Decision {
  require item < request.selection.size
  spec lineage = catalog.lineage(request.selection[item])

  claim if (old preferences).is_blocked(old_name, request.action, lineage) {
    not gives_or_offers(result, item, old_name) and not gives_or_offers(result, item, new_name)
  }

  preferences.rename_handler(old_name, new_name)
  decide(catalog, preferences, request)
}

// A handler goes through some names, which may repeat, and a block is lifted under the last. None
// of them then has that block, however the handler is renamed among them afterwards.
pub fn lifted_block_stays_lifted(
  edit preferences: Preferences,
  names: [Handler],
  block: Block,
  later: [(Handler, Handler)],
) {
  require names.last() == block.handler
  require every rename in later { names.has(rename.0) and names.has(rename.1) }
  claim every name in names { not preferences.blocks.has(Block { ..block, handler: name }) }

  for at in 1..names.size {
    invariant every i in 0..at {
      earlier = Block { ..block, handler: names[i] }
      if preferences.blocks.has(earlier) {
        preferences.lifts(Block { ..block, handler: names[at - 1] }, earlier)
      }
    }

    preferences.rename_handler(names[at - 1], names[at])
  }

  preferences.unblock(block)
  for (old_name, new_name) in later { preferences.rename_handler(old_name, new_name) }
}

// A block that has just been set, by the person or by a rename from another name, is only lifted
// by unblocking that very block.
pub fn fresh_block_stands_alone(
  edit preferences: Preferences,
  block: Block,
  old_name: Handler?,
  lifted: Block,
) {
  require lifted != block
  require if old_name is some(name) {
    name != block.handler and preferences.blocks.has(Block { ..block, handler: name })
  }

  claim preferences.blocks.has(block)

  match old_name {
    some(name) => preferences.rename_handler(name, block.handler)
    none => preferences.block(block)
  }

  preferences.unblock(lifted)
}

// Whatever a file says was copied, lifting a block leaves those for other actions and kinds.
pub fn lifting_spares_other_purposes(edit preferences: Preferences, lifted: Block) {
  claim every block in old preferences.blocks {
    preferences.blocks.has(block) or (block.action == lifted.action and block.kind == lifted.kind)
  }

  preferences.unblock(lifted)
}

// If a kind went to its default unasked, it still does after an update to a name that's new to the
// catalog and isn't blocked.
pub fn update_raises_no_question(
  catalog: Catalog,
  updated: Catalog,
  edit preferences: Preferences,
  old_name: Handler,
  new_name: Handler,
  purpose: Purpose,
  current: Handler,
) -> Decision {
  spec lineage = updated.lineage(purpose.kind)
  spec before = situation(catalog, old preferences, purpose.action, lineage)
  spec is_update = every handler: Handler, other: Purpose {
    not catalog.is_registered(new_name, other)
      and updated.is_registered(handler, other)
        == (handler != old_name
          and catalog.is_registered(if handler == new_name { old_name } else { handler }, other))
  }

  spec is_settled = (old preferences).nearest_default(purpose.action, lineage) == current
    and before.may_assign(current, none, false)
    and not (old preferences).is_blocked(new_name, purpose.action, lineage)
  spec expected = if current == old_name { new_name } else { current }

  claim if is_update and is_settled { gives(result, 0, expected) }

  preferences.rename_handler(old_name, new_name)
  spec now = situation(updated, preferences, purpose.action, lineage)
  prove if is_settled {
    preferences.nearest_default(purpose.action, lineage) == expected
  }

  prove if is_update and is_settled {
    every handler: Handler {
      now.is_usable(handler)
        == (handler != old_name
          and before.is_usable(if handler == new_name { old_name } else { handler }))
    }
  }

  // Without this, the next step takes a much longer search.
  prove if is_update and is_settled { current != new_name and expected != old_name }
  prove if is_update and is_settled {
    now.is_usable(expected) and every handler: Handler { not now.is_new_rival(handler) }
  }

  selection: List<Kind> = [purpose.kind]
  decision = resolve(updated, preferences, purpose.action, selection)
  proof lone_item_is_asked_about(decision)
  proof first_rival_is_listed(decision)
  decision
}
