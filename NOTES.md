# Notes

## Rules that must always hold
1. A handler that I blocked is never chosen for me, and never offered to me, even if it's renamed.
2. Each item that I select goes to exactly one handler, or I'm told that nothing can take it.
3. An item only goes to a handler that registered for that action on that kind of item.
4. Once I've set a default, it's used, and I'm asked again only if it's unavailable or there's a
   rival that I haven't seen.
5. An item that has a default never goes to another handler without my being asked. Its default is
   the nearest of mine at that moment, so it can come to inherit another of mine unasked, when I set
   or clear a default or when a kind gets a new parent. No default that I set is replaced or forgotten
   except by my own choice.
6. Choosing a handler just this once leaves my defaults as they were.
7. After a broad answer, the kinds that I was asked about have my pick as their default. Every other
   kind has my pick or just what it had before, never a third handler.
8. A broad answer changes no block, and no default for another action or for a kind outside the
   covering kind.
9. A rename never adds or removes a default, and changes none that names another handler.
10. Doing the same rename twice in a row is the same as doing it once.
11. Picking a handler just once, for a kind with no default, never stops me from being asked about
    that handler later.
12. Once I've lifted a block from a handler under its latest name, repeating or undoing its renames
    doesn't bring that block back. This counts on renames being repeated in their order, up to the
    latest. Repeating only an earlier rename sets its copy again, and that block stays.
13. Lifting a block lifts no other, except those that it was copied from and that haven't been set
    again since. A rename lifts none.

## Other rules
- Names are compared exactly. A host that uses MIME types should lower their case and drop their
  parameters first. A kind that was never declared falls under `any_kind` alone.
- The nearest kind's default applies. A kind is as far off as the longest chain of parents that
  leads to it, so it's nearer than its own parents. Between equally near ones, the one with the
  shortest chain wins, and then the one that's reached through the parent that was declared first.
- If that default is unavailable, a broader one doesn't step in, and the person is asked even if just
  one handler is left. The default is kept, and works again once its handler is back or unblocked.
- A kind that comes to inherit another of the person's defaults raises no question by doing so. An
  SVG that went to their text viewer goes to their image viewer once they set one, if `image` was
  declared as its first parent. A new parent can do the same.
- A block may name an action, a kind, both or neither. One on a kind covers all that falls under it,
  and beats any default, however narrow.
- For one kind, options are ranked with the default first, then by the nearest registered kind, then
  by the highest priority, then by name. A tie between kinds is broken as for defaults, before
  priority counts. For several kinds, they go by the sum of those places, then by name.
- Rank never settles a choice: with several handlers and no default, the person is asked.
- Kinds share a question if they have the same options for the same reason. Questions come in the
  selection's order. Nothing is assigned, or reported as unhandled, until the last is answered.
- A menu starts with the first item that can be handled, and takes in each later kind that leaves
  some handler able to take them all. Any others get a further menu.
- `:always` sets the default for exactly the question's kinds, and not for a broader one. Narrower
  kinds inherit it at once, even in the same selection.
- A handler has been seen for an action on a kind if it was on offer at a choice for that kind, for
  a broader one, or for one that was then inheriting its default from either. That's never
  forgotten, though a rename moves it to the new name. So with a default for `"*"`, a newcomer that's
  shown for a PNG is never announced for text, even if text has its own default. If PNG and GIF each
  have their own, it's announced for both.
- A one-off answer is a choice, so its options count as seen. The exception is the pick, for each of
  the question's kinds that has no default, own or inherited, at the moment of the answer. A default
  that's unavailable is still a default.
- A question that's closed without an answer isn't a choice, so it comes back.
- A handler that was installed all along, but wasn't on offer, hasn't been seen. So a default that's
  set from a menu of mixed items, or for a broad kind, may be questioned on its first use.
- `set_default` counts as a choice among all the handlers that could then take that kind.
- If an earlier answer's handler becomes unavailable before the selection's last answer, the person
  is asked about those items again, unless nothing is left that can take them.
- An empty selection is `:unhandled`.

## Broad answers
- An option's *covering kinds* are those that all of the question's kinds equal or fall under, `"*"`
  included, and that the handler can take, unblocked. They're in the order of the first kind's
  lineage. There are none if an ordinary answer with that handler would be refused.
- A kind's *narrower defaults* are the action's defaults on kinds strictly under it, other than the
  question's, sorted by kind. Both lists go by the catalog and preferences as they are now.
- A broad answer is refused as any answer would be, and then if its kind isn't now a covering kind.
  A refused answer changes nothing.
- The pick becomes the covering kind's default, and the question's other kinds *give way*. With
  `:replace`, so do those of the narrower defaults, unless the pick is blocked for them. All other
  defaults stay.
- `:replace` goes by the narrower defaults at the moment of the answer, so it can replace one that was
  set in another window while the dialog was open.
- Every kind then has the handler that it would have if each kind that gives way were set to the pick.
- A kind that gives way is left with no default of its own, with one exception. Suppose that they all
  had none. If one of them, or a kind that would have inherited from it, would then get another
  handler, that one has the pick as its own default.
- The options count as seen as for `:always`, going by the defaults before it. They count for the
  covering kind too, but that doesn't extend to a kind whose default the covering kind was inheriting.
- The selection carries on as after `:always`. Items that were already answered for keep their picks,
  even if their defaults have just been replaced.

## Renames
- Each default that named the old name now names the new one, for every action and kind. It's the
  same handler, so that doesn't count as replacing a default under rule 5.
- Wherever the old name had been seen, the new one has been seen instead. If the old name is
  registered again, it's an unseen rival, except where it's still blocked.
- The new name keeps its own defaults and blocks, and stays seen where it was.
- Each block on the old name is copied to the new one, for the same action and kind, and the old name
  keeps it. Like any block, the copy beats a default, even one that the new name already had.
- Lifting a copy also lifts each block that it was copied from, back through any number of renames.
  That goes for a copy that the new name already had, too. Lifting an original leaves its copies alone.
- An original that's set again, by the person or by a rename that copies onto it, is a block in its own
  right, and lifting its earlier copies no longer lifts it. They still lift the blocks that it had been
  copied from, and so does lifting it.
- Lifting a block that isn't there lifts nothing.
- All of that survives saving and loading. In preferences from a version that didn't record copies,
  each block stands alone until a rename copies it.
- Renaming a handler to its own name changes nothing. Nor does renaming one that the preferences never
  mention.
- A rename doesn't touch the catalog, which the host may update before or after.
- A question that's already open keeps the old name, in its options and its earlier picks. So
  answering it counts the old name as seen again, and not the new one.
