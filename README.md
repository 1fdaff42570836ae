# opener

This package decides which handler gets to view, edit or share the items that a person has selected,
and when that person should be asked. It's for editors, file managers and plug-in hosts. It only
decides, so your program shows the dialogs, starts the handlers and saves the preferences.

## Choosing a handler
Add the package to your project with `stet add PATH/TO/opener acme/opener`.

A `Catalog` holds what's installed, and `Preferences` hold what one person has decided. Pass both to
`resolve`, with an action and the kind of each selected item. If it returns a question, show that to
the person and pass their pick to `answer`, until there are no more questions.

```stet
import acme/opener { Catalog, Preferences }

fn main() {
  var catalog = Catalog.new(), preferences = Preferences.new()
  catalog.add_parent("image/png", "image")
  catalog.register("Gallery", "view", "image")
  catalog.register("Paint", "view", "image")
  catalog.register("Notes", "view", "text")

  // A selection lists each item's kind, and a decision refers to the items by position.
  var decision = opener.resolve(catalog, preferences, "view", ["image/png", "text", "video"])
  while decision is :ask(question) {
    chosen = question.options[0]  // Show these in a dialog, with question.reason.
    decision = opener.answer(catalog, edit preferences, question, chosen, :always)
  }

  match decision {
    :handler(handler) => Console.print("{handler} takes everything")
    :split(split) => {
      for handler, items in split.assigned { Console.print("{handler} takes {items}") }
      Console.print("nothing takes {split.unhandled}")
    }
    :unhandled => Console.print("nothing takes any of it")
    :ask(_) => {}  // The loop has dealt with these.
  }
}
```
It prints this:
```
Gallery takes [0]
Notes takes [1]
nothing takes [2]
```

A `Question` has its `options`, best first, the `items` and `kinds` that an answer will settle, its
`action` and its `reason`. If the person closes the dialog, just drop the question, and it will come
back the next time.

Save the preferences with `json.encode(preferences)` after any answer or other change, and read them
with `json.decode_saved<Preferences>(text)`.

## Running the demo
Run `stet run demo/main.stet` in this folder. It plays a small file manager with scripted answers, and
goes through new rivals, a block, a restart and an answer for all images.

## How it decides
Kinds fall under other kinds, as `image/png` does under `image`, and they all fall under `any_kind`,
which is `"*"`. An item's *default* is that of its nearest kind that has one, at the moment of the
decision. Any other handler that can take the item is a *rival*. When the person answers a question,
its options count as *seen*, apart from a one-off pick for a kind with no default.

`resolve` goes by this table for each kind of item. It only counts the handlers that are registered
for that kind and aren't blocked.

| Situation | Outcome |
|-|-|
| There's no handler. | The item is unhandled. |
| There's no default, and one handler. | That handler takes it. |
| There's no default, and several handlers. | It asks, for the reason `:no_default`. |
| The default isn't among the handlers. | It asks, for the reason `:unavailable(handler)`. |
| The default has a rival that hasn't been seen. | It asks, for the reason `:new_rivals(current, rivals)`. |
| None of those applies. | The default takes it. |

NOTES.md has the finer rules, such as how options are ranked, and which defaults give way to a broad
answer.

## The calls
Actions, kinds and handlers are names that you choose. Literals work as they are, and other text is
converted as in `Kind(text)`.

| Call | What it does |
|-|-|
| `catalog.add_parent(kind, parent)` | Puts a kind under another. It may have several parents. Fails on a cycle. |
| `catalog.lineage(kind)` | Lists a kind and all that it falls under, nearest first. |
| `catalog.register(handler, action, kind, priority: 0)` | Registers a handler for a kind and all under it. |
| `catalog.unregister(handler)` | Removes all of its registrations. What people decided about it is kept. |
| `resolve(catalog, preferences, action, selection)` | Returns one handler, a split, a question, or `:unhandled`. |
| `offer(catalog, preferences, action, selection)` | Does the same for an "Open with" menu, so it asks even if there's a default. |
| `answer(catalog, edit preferences, question, handler, scope)` | Takes an answer, `:once` or `:always`, and returns the next decision. Fails if the handler wasn't offered, or has since been blocked or removed. |
| `covering_kinds(catalog, preferences, question, handler)` | Lists the kinds that an option could be chosen for, such as `image/png` and `image`. |
| `narrower_defaults(catalog, preferences, question, kind)` | Lists the action's defaults strictly under a kind, other than the question's own. Each has a `kind` and a `handler`. |
| `answer_broadly(catalog, edit preferences, question, handler, covering, narrower)` | Takes a broad answer, such as "always, for all images", and will `:keep` or `:replace` the narrower defaults. Fails as `answer` does, and then with `NotCovering { kind }`. |
| `refresh(catalog, preferences, question)` | Decides afresh and keeps earlier answers. Call it if `answer` fails, or if the person blocks an option from the dialog. |
| `set_default(catalog, edit preferences, action, kind, handler)` | Sets a default for a kind and all under it. Fails if the handler can't take that kind, or is blocked. |
| `preferences.clear_default(action, kind)` | Forgets one. `preferences.defaults` lists them. |
| `preferences.block(block)`, `unblock(block)` | Takes a `Block { handler }`, which an `action` or a `kind` can narrow. `preferences.blocks` lists them. Unblocking also lifts the blocks that renames copied it from, unless they've been set again since. |
| `preferences.rename_handler(old_name, new_name)` | Follows a handler to its new name. Defaults and what has been seen move to it, and blocks are copied, so both names have them. Update the catalog yourself, before or after. |

## Limits
- Whatever has been seen stays seen. Picking a handler just once, for a kind with no default, doesn't
  count as seeing it, but doesn't undo that either. So if another choice counted it as seen, a later
  default beats it unasked. That includes a one-off pick in preferences that an earlier version saved.
- A block stays on its name until it's lifted. A host that gives a freed name to another handler should
  lift the blocks left on it, once the former holder is out of the catalog.
- A host that repeats a handler's renames should repeat them in their order, up to the latest. Each one
  sets its copies again, so after just an earlier one, unblocking the latest name leaves the block on
  the name in between.
- Names are compared exactly, and the kind `"*"` is the only wildcard. A block on the kind `"image/*"`,
  or on the action `"*"`, stops nothing else. To block every action, leave the action out. If you use
  MIME types, lower their case and drop their parameters first.
- Preferences that earlier versions saved still load, but those versions refuse a file that records a
  copied block.

## Costs
test/large.stet uses 5,000 kinds, 2,000 handlers and 1,000 blocks. With those, resolving one item takes
about 0.1 ms, and a rename takes 0.2 ms. A million items take about 0.5 s for each call, or 1 s for a
broad answer about them all. These costs grow faster than you might expect:

| What it does | What was measured |
|-|-|
| An answer saves each option for each of its kinds. | One about 5,000 kinds with 2,000 options added about 145 MB of JSON. |
| A broad answer works out the lineage of every declared kind. | Replacing a million defaults took about 2 s, and 4,000 in one chain of parents took 9 s. |
| A rename visits every default, and reads every block for each one that it copies. | A million defaults took 0.1 s. So did 5,000 blocks on one handler, and 50,000 took 15 s. |
| A block saves every later name that it's been copied to. | One block added 60 KB of JSON after 100 renames, and 6 MB after 1,000. |

Also, a decision reads every block for each kind that's selected, `unregister` visits every registered
kind, and `add_parent` visits every ancestor of the parent.

## What's proved
`stet prove` shows that these hold for any catalog, preferences and selection, whenever a call returns.
The claims say more exactly what holds, and proved.stet lists them by the numbered rules in NOTES.md.

**Decisions**
- A handler is never chosen or offered for an item that it's blocked for, or didn't register for. A
  question that's already open may still list it, but that answer is refused.
- A split has each item exactly once, and an item is only unhandled if no unblocked handler can take it.
- Whatever `resolve` does with an item agrees with the table above, and `offer` asks whenever any of
  the items can be handled.
- An item with a default never goes to another handler, unless the person picked that one for it.

**Answers**
- An answer is accepted just if its handler was offered and can still take the items, and for a broad
  answer, if `covering_kinds` would list its kind. A refused answer changes nothing.
- The items go to the pick, whatever later answers do to their defaults, and are only asked about again
  if it can no longer take them. So while nothing else changes, the questions come to an end.
- `:once` changes no default, `:always` stores one for just the question's kinds, and no answer changes
  a block.
- An answer marks as seen just what NOTES.md says. A one-off pick doesn't become seen for any kind that
  has no default at that moment.
- After a broad answer, the question's kinds have the pick as their default. Every other kind has the
  pick or what it had before. No default changes for another action, or outside the covering kind.

**Settings and renames**
- Once `set_default` has succeeded, resolving an item of that kind gives it to that handler unasked.
  Setting or clearing a default changes no other stored default, and no block.
- `block` adds just that block. `unblock` lifts just that one, and those that it's recorded as a copy of.
- A rename moves the handler's defaults and what has been seen of it, and copies its blocks. It loses
  no default or block. Renaming twice in a row is the same as renaming once, and renaming a handler to
  its own name, or one that the preferences never mention, changes nothing.
- If a block is lifted under a handler's last name, no renames among its names bring it back. That's
  proved for a series of renames with no other calls in between.
- An item that went to its default unasked still does after a handler is updated to a new name. That's
  proved for an item that's resolved alone, and a name that had no registrations and wasn't blocked.

**The catalog**
- The kinds never form a cycle. A kind's lineage has itself and just what it falls under, with each
  kind before its declared parents.
- `add_parent` adds just that link, `register` adds just that registration, and `unregister` removes
  just that handler's.

## What's only tested
- The rest of a lineage's order is only tested, such as which of two parents is nearer, and that
  `any_kind` is last. The proofs take the first default in a lineage, whatever its order.
- So are priorities, the ranking of options, and the order of splits, covering kinds and narrower
  defaults.
- Only tests check which kinds share a question, which question comes first, which handlers a menu
  leaves out, and which reason is given for a refusal.
- Only tests check that a lifted block stays lifted when other calls come between the renames.
- Saving and loading are only tested, for this version's files and for earlier ones.
- It isn't proved that no call panics. Indexes and lookups that aren't proved safe are checked at run
  time.

`stet test --scripts` runs the tests. Besides examples, they compare long random sessions with a plain
model, down to the order of each lineage, question and split. The sessions keep several questions open
while handlers, their names, blocks, defaults and the hierarchy change.
