# Notes

## Open questions
- **Does a one-off answer count as having seen the rivals?** We say yes: the spec remembers what was
  on offer "at each choice". A question that's closed without an answer isn't a choice, so it comes
  back.
- **Should a person be asked when their default is gone and just one handler is left?** We say yes,
  since otherwise their items would go to something that they had passed over.
- **Is a block for everything, or for one use?** The spec doesn't say, so a block may name an
  action, a kind, both or neither.

## Rules that must always hold
1. A handler that I blocked is never chosen for me, and never offered to me.
2. Each item that I select goes to exactly one handler, or I'm told that nothing can take it.
3. An item only goes to a handler that registered for that action on that kind of item.
4. Once I've set a default, it's used, and I'm asked again only if it's unavailable or there's a
   rival that I haven't seen.
5. My default is never swapped for another handler without asking me.
6. Choosing a handler just this once leaves my defaults as they were.
