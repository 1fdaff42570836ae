# Notes

## Open questions
- **Does a one-off answer count as having seen the rivals?** We say yes: the spec remembers what was
  on offer "at each choice". A question that's closed without an answer isn't a choice, so it comes
  back.
- **Should a person be asked when their default is gone and just one handler is left?** We say yes,
  since otherwise their items would go to something that they had passed over.
- **Is a block for everything, or for one use?** The spec doesn't say, so a block may name an
  action, a kind, both or neither.
- **How far does having seen a rival reach?** We go by kinds, as below. So with a default for `"*"`,
  a newcomer that's shown for a PNG is never announced for text, even if text has its own default.
  But if PNG and GIF each have their own, it's announced for both. The alternatives are to keep a list
  for each default, which asks more, or one for each action, which asks less.
- **Does a handler "appear" if it was installed all along, but wasn't on offer?** We say yes. So a
  default that's set from a menu of mixed items, or for a broad kind, may be questioned on its first
  use. The alternative is to count all that's installed as seen, shown or not.
- **Should a person be asked when a kind comes to inherit another of their defaults?** We say no. An
  SVG that went to their text viewer goes to their image viewer once they set one, if `image` was
  declared as its first parent. A new parent can do the same. The alternative is to ask whenever two
  parents' defaults disagree.

## Rules that must always hold
1. A handler that I blocked is never chosen for me, and never offered to me.
2. Each item that I select goes to exactly one handler, or I'm told that nothing can take it.
3. An item only goes to a handler that registered for that action on that kind of item.
4. Once I've set a default, it's used, and I'm asked again only if it's unavailable or there's a
   rival that I haven't seen.
5. An item that has a default never goes to another handler without my being asked.
6. Choosing a handler just this once leaves my defaults as they were.

## Other rules
- Names are compared exactly. A host that uses MIME types should lower their case and drop their
  parameters first. A kind that was never declared falls under `any_kind` alone.
- The nearest kind's default applies. A kind is as far off as the longest chain of parents that
  leads to it, so it's nearer than its own parents. Between equally near ones, the one with the
  shortest chain wins, and then the one that's reached through the parent that was declared first.
- If that default is unavailable, a broader one doesn't step in. The default is kept, and works
  again once its handler is back or unblocked.
- A block on a kind covers all that falls under it, and beats any default, however narrow.
- For one kind, options are ranked with the default first, then by the nearest registered kind, then
  by the highest priority, then by name. A tie between kinds is broken as for defaults, before
  priority counts. For several kinds, they go by the sum of those places, then by name.
- Rank never settles a choice: with several handlers and no default, the person is asked.
- Kinds share a question if they have the same options for the same reason. Questions come in the
  selection's order. Nothing is assigned, or reported as unhandled, until the last is answered.
- A menu starts with the first item that can be handled, and takes in each later kind that leaves
  some handler able to take them all. Any others get a further menu.
- `:always` sets the default for exactly the question's kinds, and not for a broader one. Narrower
  kinds inherit it at once, even in the same selection.
- A handler has been seen for an action on a kind if it was on offer at a choice for that kind, for
  a broader one, or for one that was then inheriting its default from either. That's never
  forgotten.
- `set_default` counts as a choice among all the handlers that could then take that kind.
- If an earlier answer's handler becomes unavailable before the selection's last answer, the person
  is asked about those items again, unless nothing is left that can take them.
- An empty selection is `:unhandled`.
