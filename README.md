# opener

Picks a handler for an action on typed items, from registrations and remembered choices, and decides
when a person should be asked again. It's for editors, file managers and plug-in hosts. It only
decides: your program shows the dialogs, starts the handlers and saves the preferences.

Add it with `stet add PATH/TO/opener acme/opener`.

```stet
import acme/opener { Catalog, Preferences }

fn main() {
  var catalog = Catalog.new(), preferences = Preferences.new()
  catalog.add_parent("image/png", "image")
  catalog.register("Gallery", "view", "image")
  catalog.register("Paint", "view", "image")
  catalog.register("Notes", "view", "text")

  // A selection lists each item's kind, and a decision refers to the items by position.
  var decision = opener.resolve(catalog, preferences, "view", ["image/png", "text", "video"])
  while decision is :ask(question) {
    chosen = question.options[0]  // Show these in a dialog, with question.reason.
    decision = opener.answer(catalog, edit preferences, question, chosen, :always)
  }

  match decision {
    :handler(handler) => Console.print("{handler} takes everything")
    :split(split) => {
      for handler, items in split.assigned { Console.print("{handler} takes {items}") }
      Console.print("nothing takes {split.unhandled}")
    }
    :unhandled => Console.print("nothing takes any of it")
    :ask(_) => {}  // The loop has dealt with these.
  }
}
```
```
Gallery takes [0]
Notes takes [1]
nothing takes [2]
```
demo/main.stet is a longer example, with new rivals, blocks, a restart and a broad answer.

## The calls
A `Catalog` holds what's installed, and `Preferences` hold what one person has decided. Actions,
kinds and handlers are names that you choose. Literals work as they are, and other text is converted
as in `Kind(text)`. Every kind falls under `any_kind`, which is `"*"`.

| Call | What it does |
|-|-|
| `catalog.add_parent(kind, parent)` | Puts a kind under another. It may have several parents. Fails on a cycle. |
| `catalog.lineage(kind)` | Lists a kind and all that it falls under, nearest first. |
| `catalog.register(handler, action, kind, priority: 0)` | Registers a handler for a kind and all under it. |
| `catalog.unregister(handler)` | Removes all of its registrations. What people decided about it is kept. |
| `resolve(catalog, preferences, action, selection)` | Returns one handler, a split, a question, or `:unhandled`. |
| `offer(catalog, preferences, action, selection)` | The same for an "Open with" menu, so it asks even if there's a default. |
| `answer(catalog, edit preferences, question, handler, scope)` | Takes an answer, `:once` or `:always`, and returns the next decision. Fails if the handler wasn't offered, or has since been blocked or removed. |
| `covering_kinds(catalog, preferences, question, handler)` | Lists the kinds that an option could be chosen for, such as `image/png` and `image`. |
| `narrower_defaults(catalog, preferences, question, kind)` | Lists the action's defaults strictly under a kind, other than the question's own. Each has a `kind` and a `handler`. |
| `answer_broadly(catalog, edit preferences, question, handler, covering, narrower)` | Answers "always, for all images", and will `:keep` or `:replace` the narrower defaults. Fails as `answer` does, and then with `NotCovering { kind }`. |
| `refresh(catalog, preferences, question)` | Decides afresh and keeps earlier answers. Call it if `answer` fails, or if the person blocks an option from the dialog. |
| `set_default(catalog, edit preferences, action, kind, handler)` | Sets a default for a kind and all under it. Fails if the handler can't take that kind, or is blocked. |
| `preferences.clear_default(action, kind)` | Forgets one. `preferences.defaults` lists them. |
| `preferences.block(block)`, `unblock(block)` | Takes a `Block { handler }`, which an `action` or a `kind` can narrow. `preferences.blocks` lists them. Unblocking also lifts the blocks that renames copied it from, unless they've been set again since. |
| `preferences.rename_handler(old_name, new_name)` | Follows a handler to its new name. Defaults and what has been seen move to it, and blocks are copied, so both names have them. Update the catalog yourself, before or after. |

A `Question` has its `options`, best first, the `items` and `kinds` that an answer will settle, its
`action` and its `reason`. If the person closes the dialog, just drop it.

Save preferences with `json.encode(preferences)`, after any answer or other change, and read them
with `json.decode_saved<Preferences>(text)`. Earlier versions' files still load. Those versions refuse
a file that records a copied block.

For each kind of item, counting only handlers that are registered for it and aren't blocked:

| Situation | Outcome |
|-|-|
| There's no handler | The item is unhandled |
| No default, and one handler | That handler |
| No default, and several | A question, for the reason `:no_default` |
| The default isn't among them | A question, `:unavailable(handler)` |
| A rival of the default hasn't been seen | A question, `:new_rivals(current, rivals)` |
| Otherwise | The default |

NOTES.md has the finer rules, such as how options are ranked, and which defaults give way to a broad
answer.

## Limits
- Whatever has been seen stays seen. Picking a handler just once, for a kind with no default, doesn't
  count as seeing it, but doesn't undo that either. So if another choice counted it as seen, a later
  default beats it unasked. That includes a one-off pick in preferences that an earlier version saved.
- A block stays on its name until it's lifted. A host that gives a freed name to another handler should
  lift the blocks left on it, once the former holder is out of the catalog.
- A host that repeats a handler's renames should repeat them in their order, up to the latest. Each one
  sets its copies again, so after just an earlier one, unblocking the latest name leaves the block on
  the name in between.
- Names are compared exactly, and the kind `"*"` is the only wildcard. A block on the kind `"image/*"`,
  or on the action `"*"`, stops nothing else. To block every action, leave the action out.

## What's proved
These hold for any catalog, preferences and selection, of calls that return. Most are stated in
proved.stet, and the rest in broad.stet and on the methods of `Catalog` and `Preferences`. rules.stet
defines the table above.

An item's *default* is that of the nearest kind in its lineage that has one, at the moment of the
decision. So setting or clearing a default for one of those kinds, or adding a parent, can move an item
to another handler with no question, even partway through a selection. A handler has been *seen* for a
kind if it's recorded as seen for that kind or any that it falls under.

**Decisions**
- A handler is only chosen or offered for an item if it isn't blocked for it, and it registered for
  that action on the item's kind or one that it falls under. An open question still lists a handler
  that has since been blocked or removed, but answering with it is refused, and `refresh` drops it.
- A split has each item exactly once, and an item is only unhandled if no unblocked handler can take it.
- `resolve` never gives an item with a default to another handler. It asks about that item only if
  the default is unavailable or has a rival that hasn't been seen, and doesn't use it while it has one.
  `answer`, `answer_broadly` and `refresh` do the same for the items that haven't been answered for,
  except that a menu may ask about any of them.
- With no default, `resolve` gives an item to a handler only if no other can take it, and asks about
  it only if there are at least two options.
- A question from `resolve` offers every unblocked handler that can take its items.
- `offer` asks a question whenever any of the items can be handled.

**Answers**
- An ordinary answer (`:once` or `:always`) is accepted just if its handler was offered and can still
  take the question's kinds, unblocked. So if nothing has changed, any option is accepted.
- A refused answer, ordinary or broad, changes nothing.
- The question's items go to the handler that was picked. If other questions come first, the pick is
  kept through each answer and `refresh`, and those items aren't asked about again unless their
  handler can no longer take them.
- While one selection is being answered and nothing else changes, no item is asked about twice. Every
  question has an item, so answering comes to an end.
- `:once` leaves the defaults alone. `:always` stores the pick for the question's kinds, and changes no
  other stored default. Neither touches a block.
- An ordinary answer records exactly its options as seen, for its action alone, on the question's
  kinds and those whose defaults they were inheriting. The one exception is a `:once` pick, which
  isn't recorded for a kind that has no default. Apart from that, an option isn't then a new rival
  for the question's kinds.
- Picking a handler just once doesn't make it seen for any kind that has no default at that moment,
  whether or not that kind was asked about. If none of the question's kinds has a default, the pick
  isn't recorded anywhere.
- An answer can also stop an option from being announced for other kinds, but only under one of the
  question's kinds, or under a broader kind of theirs that has a default. With a default for
  `any_kind`, that can be any kind at all.

**Broad answers**
- `covering_kinds` and `narrower_defaults` list just the kinds and defaults that NOTES.md defines. A
  broad answer is accepted just if `covering_kinds` would list its kind at that moment.
- Afterwards the question's kinds have the pick as their default. Every other kind has the pick or
  what it had before, and never a third handler.
- No block changes. Nor does any default, stored or inherited, for another action or for a kind
  outside the covering kind.
- The pick is stored for the covering kind. Any other stored default changes only if its kind *gives
  way*. The question's kinds do, and with `:replace`, so do those of the narrower defaults, unless the
  pick is blocked for them. `:keep` only keeps stored defaults, so an inherited one may still change.
- Every kind has the default that it would have if each kind that gives way were set to the pick. A
  kind that gives way is left with no stored default, apart from the exception in NOTES.md.
- It records as seen what `:always` would, and the options for the covering kind, and no more.

**Settings**
- `set_default` is accepted just if the handler can take the kind and isn't blocked. It changes that
  one default, and records as seen what `:always` would, among all of the kind's unblocked handlers.
  Resolving an item of that kind then gives it to the handler, with no question.
- `clear_default` and `block` each change the one default or block, and no other.
- `unblock` lifts the block, if it's there, and just those that it's recorded as a copy of. Neither it
  nor `block` changes a default or what has been seen, and `clear_default` changes nothing else.

**Renames**
- Each default that had the old name has the new one. No other changes, and none is added or removed.
- The new name has been seen just where either name had, and the old name, if it differs, nowhere.
  What's been seen of other handlers doesn't change.
- No block is lost, and the only new ones are the old name's, copied to the new name. So where the old
  name was blocked, neither name is chosen or offered, whether or not the catalog has been updated.
- Only a rename records a copy. It records each block that it copies to as a copy of the old name's
  block, and of all that that one is a copy of. The record of a block's copies is dropped just when
  that block is lifted or set again, by `block` or by a rename that copies onto it.
- If a handler goes through any series of renames, and a block is then lifted under its last name, none
  of its names has that block, and no renames among them bring it back. That's proved for a series
  with no other calls in between.
- Lifting a block leaves those for any other action or kind. One that has just been set, or copied
  onto by a rename, is only lifted by unblocking that very block.
- Doing a rename twice in a row is the same as doing it once. Renaming a handler to its own name
  changes nothing, and nor does renaming one that the preferences never mention.
- An item that went to its default unasked still does after an update, which moves a handler's
  registrations to a new name, renames it and changes nothing else. That's proved for an item that's
  resolved alone, and a new name that had no registrations and wasn't blocked for it.

**The catalog**
- A kind's lineage has itself, `any_kind`, whatever a chain of declared parents leads to, and nothing
  more. The kind is first, and each one comes before its declared parents.
- `add_parent` adds just that link, and fails, changing nothing, just if it would make a cycle. A
  hierarchy never has one.
- `register` adds just that registration, and `unregister` removes just that handler's. Neither
  changes the hierarchy, and `add_parent` changes no registration.

## What's only tested
- The rest of a lineage's order, such as which of two parents is nearer, and that `any_kind` is last.
  The proofs about defaults take the first one in the lineage, whatever its order.
- Priorities, the ranking of options, and the order of a split's handlers and items.
- Which kinds share a question, which question comes first, and which handlers a menu leaves out.
- The order of covering kinds and of narrower defaults, and which reason is given for a refusal.
- That saved preferences read back, with their copies, and that earlier versions' files do.
- That no call panics. Indexes and lookups that aren't proved safe are checked at run time.

Long random sessions are compared with a plain model, down to the order of each lineage, question and
split. They keep several questions open while handlers, their names, blocks, defaults and the
hierarchy change. test/large.stet uses 5,000 kinds, 2,000 handlers and 1,000 blocks. With those, one
item took about 0.1 ms, and a million took about 0.5 s for each call, or 1 s for a broad answer about
them all. A rename took 0.2 ms.

Some costs are products. An answer saves each option for each of its kinds, so one about 5,000 kinds
with 2,000 options adds about 145 MB of JSON. A call reads every block for each kind that's selected,
`unregister` visits every registered kind, and `add_parent` visits every ancestor of the parent.
A broad answer works out the lineage of every declared kind. Replacing a million defaults took about
2 s, and 4,000 in a single chain of parents took 9 s.
Renaming a handler with a million defaults took 0.1 s. A rename reads every block for each one that it
copies, so 5,000 on one handler took 0.1 s, and 50,000 took 15 s.
Each block saves every later name that it's been copied to. So one block adds 60 KB of JSON if its
handler is renamed 100 times, and 6 MB if it's renamed 1,000 times.
