# Reviews

## 2027-01-08, at f4ca088
**No bug was found.** The package was tried from a separate program, added by `stet add`:
- The README's example, the demo and test/large.stet, whose times match the README's.
- Empty selections, `"*"` and `""` as kinds, ties, and the largest and smallest priorities.
- Saving names that are empty, 1 MB long, or have quotes, NUL or a byte-order mark. They read back, and
  so did 145 MB of preferences. A file that was cut at any byte, doubled, or given an unknown field or
  a repeated default was refused.
- 10,000 random sessions, each beside a twin whose handlers kept being updated to new names, and whose
  preferences were saved and loaded at every step. All 612,291 decisions agreed. No kind was asked
  about again straight after an "always" or broad answer, menus aside.
- A chain of 4,000 parents, 200 layers of five kinds with five parents each, and 100,000 kinds with a
  handler each. No call took a second. One question about 5,000 kinds with 2,000 options took 3 s to
  ask and 4 s to answer.

### For the owner to decide
NOTES.md allows each of these, and each was seen to happen. The likeliest to hurt come first. png and
gif fall under image, and Gallery and Paint are registered to view image.

1. **An item can change handlers unasked, even with `:keep`.** Put svg under image and then text. Set
   text: Notes, open an svg and answer Notes once, so that svgs go to Notes unasked. Open a png and an
   svg, and answer "Gallery, for all images" with `:keep`. No narrower default is listed, yet Gallery
   gets both items. Rule 5 in NOTES.md reads as if that couldn't happen.
2. **A default for `"*"` hides newcomers.** Register Hex for `"*"`, and set `"*"`: Hex and text: Notes.
   Register New for png and text. Text now asks about New. But answer Hex once for a png first, and
   text goes to Notes unasked, though New was never offered for text.
3. **A rename can block a handler that the person chose.** Each of these comes of copying blocks,
   which is the open question in NOTES.md.
   - Block Paint, update it to Studio, unblock Studio and set image: Studio. If the host repeats the
     rename, as it might at each start, Studio is blocked again. If it rolls the update back, the
     default meets Paint's leftover block. Either way, a png asks with Gallery as its only option.
   - Let Studio be png's only handler and its default, and block Paint. After Paint is renamed to
     Studio, a png is `:unhandled`.
4. **`:replace` can remove a default that the dialog never showed.** Open a png, with no narrower
   defaults to list. Set gif: Gallery in another window, and then answer "Paint, for all images" with
   `:replace`. A gif goes to Paint. The last ticket settled this as it is.
5. **An answer in the middle of an update brings one more question.**
   - Open a png, update Paint to Studio, and then answer Gallery always. The next png announces Studio
     as a new rival, though the person has just turned it down as Paint.
   - Set image: Paint, and rename it before the catalog is updated. A png says that Studio is
     unavailable. Answer Paint always and update the catalog, and it says that Paint is unavailable.
6. **Nothing says that a default is gone if no handler is left.** Set image: Paint, and unregister
   Paint and Gallery. A png is just `:unhandled`, as it would be if nothing had ever been chosen.

## 2027-01-08, at 7ce5707
**No bug was found.** This review looked where the one above didn't, again from separate programs:
- Exact answers on larger input, since the project's model has four handlers and six kinds. A new model,
  in Python, agreed on all 483,779 calls of 600 random sessions, down to each order, refusal and saved
  fact. They had up to 229 options, names that are accented, hold NUL or share a long prefix, and stale
  questions. A fifth of them used freedesktop.org's MIME hierarchy, and the rest tangled ones.
- 2,000 tasks answering into one person's preferences, and several people's preferences saved inside
  a host's own settings. Nothing was lost or mixed up.
- Files edited by hand: reordered fields, a repeated block, a misspelled field, nulls, repeats in
  `seen` and a million open brackets. Each was read sensibly or refused.
- Costs as one argument grows. An answer took no longer with 200,000 defaults than with 1,000. Selections
  of 100,000 different kinds, and 100,000 tied handlers, took under a second. 100,000 items of 851 MIME
  types, with 320 handlers, raised 723 questions, at 15 ms an answer.
- `stet release`, of the package and of a program that imports it. Both pass.

### For the owner to decide
These add to the six above, with the same starting point. NOTES.md or README.md allows each, and each was
seen to happen. The likeliest to hurt come first.

7. **Choosing a handler once can send later items to one that was turned down.** Put docx under zip, as
   the MIME hierarchy does. Register Writer for docx, and Archive and Unzip for zip. Open a docx and
   answer Writer once. Open a zip and answer Archive always. Every docx now goes to Archive, unasked.
   Without the one-off answer, a docx would have asked about Writer.
8. **A block can silently miss.** Register only Hex, for `"*"`, and put `image/png` under image. A block on
   the kind `image/*`, or on the action `"*"`, is accepted and stops nothing. With Hex blocked for image,
   `Image/PNG` and an undeclared `image/x-new` still go to it, unasked.
9. **A block left on an old name catches the next handler to have it.** Like 3, this bears on the open
   question in NOTES.md. Block Paint, and update it to Studio. Set image: Gallery, and later update
   Gallery to Paint. A png is `:unhandled`, though Gallery was never blocked. Swapping two names through
   a spare one does the same, and leaves the spare blocked for the next swap.
10. **Keeping a default can detach a kind from it.** Set image: Gallery, and register Zoom for image. A png
    asks about Zoom. Answer Gallery always, which stores png: Gallery. Later set image: Zoom. A gif goes
    to Zoom, but a png still goes to Gallery.
11. **A broad answer can leave a blocked kind asking.** Block Paint for gif, and set image: Gallery. From
    a png's menu, answer "Paint, for all images" with `:keep`. No narrower default is listed. A gif, which
    went to Gallery, now says that Paint is unavailable, with Gallery as its only option.
12. **With no default, a newcomer can take over unasked.** Let Notes be the only handler for text, so that
    nothing is ever asked. Unregister it, and register Adware for `"*"`. Text goes straight to Adware.
