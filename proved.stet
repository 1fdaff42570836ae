// The harm that must never happen, stated of the calls that other programs make. This module is
// only here for its proofs, and can't be imported. Its claims are in proved/, and this file has
// what they share. These are the main claims for each numbered rule in NOTES.md:
//
// Rule   File                  Claims
// 1-3    decisions.stet        first_decision_is_safe, later_decision_is_safe
// 1      renames.stet          rename_escapes_no_block
// 4, 5   defaults.stet         default_is_respected, default_is_respected_later
// 4      defaults.stet         new_default_is_used
// 4      answers.stet          answered_rivals_are_not_new
// 4      renames.stet          update_raises_no_question
// 5      defaults.stet         setting_a_default_has_no_side_effects
// 5, 6   answers.stet          answer_has_no_side_effects
// 5, 8   broad_answers.stet    broad_answer_forgets_nothing_else
// 7, 8   broad_answers.stet    broad_answer_brings_no_third_handler
// 9      ../preferences.stet   the first claim on rename_handler
// 10     renames.stet          second_rename_changes_nothing
// 11     answers.stet          one_off_pick_is_not_hidden
// 12     lifting.stet          lifted_block_stays_lifted
// 13     lifting.stet          fresh_block_stands_alone, lifting_spares_other_purposes
// 13     ../preferences.stet   the claims on block, unblock and rename_handler
part proved/decisions
part proved/defaults
part proved/answers
part proved/broad_answers
part proved/renames
part proved/lifting

import ./names { Action, Handler, Kind, Purpose }
import ./broad { Narrower, NarrowerDefault }
import ./catalog { Catalog }
import ./choices { Scope }
import ./decisions { Decision, Question, Request, decide }
import ./opener {
  answer, answer_broadly, covering_kinds, narrower_defaults, offer, refresh, resolve, set_default,
}
import ./preferences { Block, Preferences }
import ./rules { Marking, Situation, is_narrower, is_well_formed, situation }

// Either sort of answer, for the claims that hold of both.
pub type Reply = ordinary(Handler, Scope) | broad(Handler, Kind, Narrower)

fn respond(
  catalog: Catalog,
  edit preferences: Preferences,
  question: Question,
  reply: Reply,
) -> Decision {
  match reply {
    :ordinary(handler, scope) => answer(catalog, edit preferences, question, handler, scope)
    :broad(handler, covering, narrower) =>
      answer_broadly(catalog, edit preferences, question, handler, covering, narrower)
  }
}

spec fn gives(decision: Decision, item: Int, handler: Handler) -> Bool {
  match decision {
    :handler(chosen) => chosen == handler
    :split(split) => split.assigned.get(handler) is some(items) and items.has(item)
    :ask(_) | :unhandled => false
  }
}

spec fn asks_about(decision: Decision, item: Int) -> Bool {
  decision is :ask(question) and question.items.has(item)
}

spec fn gives_or_offers(decision: Decision, item: Int, handler: Handler) -> Bool {
  gives(decision, item, handler)
    or (decision is :ask(question) and question.items.has(item) and question.options.has(handler))
}

spec fn is_unhandled(decision: Decision, item: Int) -> Bool {
  decision is :unhandled or (decision is :split(split) and split.unhandled.has(item))
}

// The prover only tries values that something mentions, so it doesn't find a member of a list just
// from knowing that it isn't empty. This lemma and the next point it to one.
proof fn lone_item_is_asked_about(decision: Decision) {
  require is_well_formed(decision, 1)
  claim if decision is :ask(question) { question.items.has(0) }
}

// To rule out a question about new rivals, the prover needs one of them to find fault with.
proof fn first_rival_is_listed(decision: Decision) {
  claim if decision is :ask(question) and question.reason is :new_rivals(_, rivals) {
    rivals.is_empty() or rivals.has(rivals[0])
  }
}
