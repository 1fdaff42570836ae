# Notes

## Rules that must always hold
1. A handler that I blocked is never chosen for me, and never offered to me, even if it's renamed.
2. Each item that I select goes to exactly one handler, or I'm told that nothing can take it.
3. An item only goes to a handler that registered for that action on that kind of item.
4. Once I've set a default, it's used, and I'm asked again only if it's unavailable or there's a
   rival that I haven't seen.
5. An item that has a default never goes to another handler without my being asked. Its default is
   the nearest of mine at that moment. So it can come to inherit another of mine unasked, even partway
   through a selection, when I set or clear a default or when a kind gets a new parent. No default
   that I set is replaced or forgotten except by my own choice.
6. Choosing a handler just this once leaves my defaults as they were.
7. After a broad answer, the kinds that I was asked about have my pick as their default. Every other
   kind has my pick or just what it had before, never a third handler.
8. A broad answer changes no block, and no default for another action or for a kind outside the
   covering kind.
9. A rename never adds or removes a default, and changes none that names another handler. It's still
   the same handler, so a default that follows it isn't replaced under rule 5.
10. Doing the same rename twice in a row is the same as doing it once.
11. Picking a handler just once, for a kind with no default, never stops me from being asked about
    that handler later.
12. Once I've lifted a block from a handler under its latest name, repeating or undoing its renames
    doesn't bring that block back. This counts on renames being repeated in their order, up to the
    latest. Repeating only an earlier rename sets its copy again, and that block stays.
13. Lifting a block also lifts each one that it was copied from, back through any number of renames,
    and no other. The exception is one that has been set again since, by me or by a rename that copies
    onto it. That one stays, and lifting passes over it to those before it. A rename lifts none.

## Kinds, defaults and blocks
- A kind that was never declared falls under `any_kind` alone.
- A kind is as far off as the longest chain of parents that leads to it, so it's nearer than its own
  parents. Between equally near ones, the one with the shortest chain wins, and then the one that's
  reached through the parent that was declared first.
- If the nearest default is unavailable, a broader one doesn't step in. The default works again once
  its handler is back or unblocked.
- A block on a kind covers all that falls under it. Any block beats any default, however narrow, even
  if a rename copied it onto a name that already had that default.

## Questions
- For one kind, options are ranked with the default first, then by the nearest registered kind, then
  by the highest priority, then by name. A tie between kinds is broken as for defaults, before
  priority counts. For several kinds, they go by the sum of those places, then by name.
- Kinds share a question if they have the same options for the same reason. Questions come in the
  selection's order. Nothing is assigned, or reported as unhandled, until the last is answered.
- A menu starts with the first item that can be handled, and takes in each later kind that leaves
  some handler able to take them all. Any others get a further menu.
- If an earlier answer's handler becomes unavailable before the selection's last answer, the person
  is asked about those items again, unless nothing is left that can take them.
- An empty selection is `:unhandled`.

## What counts as seen
- An answer marks its options as seen, for its action, on each of the question's kinds and on the kind
  whose default that one was inheriting. A mark counts for all that falls under its kind. So with a
  default for `"*"`, a newcomer that's seen for a PNG is never announced for text, even if text has
  its own default. If PNG and GIF each have their own, it's announced for both.
- A one-off pick isn't marked for those of the question's kinds that have no default, own or inherited,
  at the moment of the answer. A default that's unavailable is still a default.
- A broad answer marks what `:always` would, going by the defaults before it. It also marks its options
  on the covering kind, but not on a kind whose default the covering kind was inheriting.
- `set_default` marks what `:always` would, with all the handlers that could then take that kind as
  its options.
- A handler that was installed all along, but wasn't an option, hasn't been seen. So a default that's
  set from a menu of mixed items, or for a broad kind, may be questioned on its first use.

## Broad answers
- An option's *covering kinds* are those that all of the question's kinds equal or fall under, `"*"`
  included, and that the handler can take, unblocked. They're in the order of the first kind's
  lineage. There are none if an ordinary answer with that handler would be refused.
- Narrower defaults are sorted by kind. Both lists, and the answer itself, go by the catalog and
  preferences at that moment. So `:replace` can replace a default that was set in another window while
  the dialog was open.
- The pick becomes the covering kind's default, and the question's other kinds *give way*. With
  `:replace`, so do those of the narrower defaults, unless the pick is blocked for them. Every kind
  then has the handler that it would have if each kind that gives way were set to the pick. So even
  with `:keep`, an inherited default may change.
- A kind that gives way is left with no default of its own, with one exception. Suppose that they all
  had none. If one of them, or a kind that would have inherited from it, would then get another
  handler, that one has the pick as its own default.

## Renames
- The new name has been seen wherever either name had. If the old name is registered again, it's an
  unseen rival, except where it's still blocked.
- A block counts as a copy under rule 13 even if the new name already had it, or it's set again later.
  In preferences from a version that didn't record copies, each block stands alone until a rename
  copies it.
- A question that's already open keeps the old name, in its options and its earlier picks. So
  answering it counts the old name as seen again, and not the new one.
