// What one person has decided. It refers to handlers by name, so it outlasts their registrations.
import json { Json }
import ./names { Action, Handler, Kind, Purpose, any_kind }

// Rules a handler out for a kind and all that falls under it. With no action, it covers them all.
pub data Block { handler: Handler, action: Action? = none, kind: Kind = any_kind }

pub type Preferences {
  pub readonly blocks: List<Block>,
  pub readonly defaults: Map<Purpose, Handler>,

  // The handlers that choices have marked as seen, which may leave out a one-off pick. This is kept
  // apart from the defaults, so that changing one doesn't make a rival that was seen look new.
  seen: Map<Purpose, Set<Handler>>,

  // The names that renames have copied each block to since it was last set. Copies of copies are
  // listed too, so that they still lift it if a block in between is set again.
  copies: Map<Block, Set<Handler>> = Map(),
}
  claim every method except [block, unblock, rename_handler, extend_copies, copy_blocks] {
    identical(@copies, old @copies)
  }

// Only copies has a default, since older files lack it. So a file that has lost its blocks is
// refused, and doesn't lift them.
pub Preferences is Json {
  is_saved = true
  omits_defaults = true
}

pub fn Preferences.new() -> Preferences {
  claim result.blocks.is_empty() and result.defaults.is_empty()
  claim every handler: Handler, purpose: Purpose { not result.is_marked_seen(handler, purpose) }
  claim every block: Block, name: Handler { not result.was_copied(block, name) }

  Preferences { blocks: [], defaults: Map(), seen: Map() }
}

// Sets a block. If it was already there, lifting its earlier copies no longer lifts it.
pub fn Preferences.block(edit self, block: Block) {
  claim every other: Block {
    @blocks.has(other) == (other == block or (old @blocks).has(other))
  }

  claim every other: Block, name: Handler {
    @was_copied(other, name) == (other != block and (old self).was_copied(other, name))
  }

  claim identical(self, Preferences { ..old self, blocks: @blocks, copies: @copies })

  @blocks.push_unique(block)
  @copies.swap_remove(block)
}

// Lifts this block and those that renames copied it from, and returns whether it was there. Others
// on the handler still apply.
pub fn Preferences.unblock(edit self, block: Block) -> ignorable Bool {
  claim result == (old @blocks).has(block)
  claim every other: Block {
    @blocks.has(other) == ((old @blocks).has(other) and not (old self).lifts(block, other))
  }

  claim every other: Block, name: Handler {
    @was_copied(other, name)
      == ((old self).was_copied(other, name) and not (old self).lifts(block, other))
  }

  claim identical(self, Preferences { ..old self, blocks: @blocks, copies: @copies })

  if not @blocks.has(block) { return false }

  lifted = @originals_of(block).union(Set.of([block]))
  @blocks.retain(other => not lifted.has(other))
  for other in lifted {
    invariant every original: Block {
      is_done = lifted.has(original) and not _rest.has(original)
      identical(@copies.get(original), if is_done { none } else { (old @copies).get(original) })
    }

    @copies.swap_remove(other)
  }

  true
}

fn Preferences.originals_of(self, block: Block) -> Set<Block> {
  claim every other: Block { result.has(other) == @is_copy(block, other) }

  var originals = Set<Block>()
  for other, names in @copies {
    invariant every original: Block {
      originals.has(original) == (not _rest.has(original) and @is_copy(block, original))
    }

    if other.action == block.action and other.kind == block.kind and names.has(block.handler) {
      originals.add(other)
    }
  }

  originals
}

// Returns the handlers that are blocked for an action on any kind in a lineage.
internal fn Preferences.blocked_for(self, action: Action, lineage: [Kind]) -> Set<Handler> {
  claim every handler: Handler { result.has(handler) == @is_blocked(handler, action, lineage) }

  var blocked = Set<Handler>()
  for block in @blocks {
    if (block.action is none or block.action == action) and lineage.has(block.kind) {
      blocked.add(block.handler)
    }
  }

  blocked
}

// This checks nothing and marks nothing as seen, so the caller has to have done both.
internal fn Preferences.store_default(edit self, action: Action, kind: Kind, handler: Handler) {
  @defaults[Purpose { action, kind }] = handler
}

// Forgets the default for exactly this kind, and returns it. A broader kind's may then apply.
pub fn Preferences.clear_default(edit self, action: Action, kind: Kind) -> ignorable Handler? {
  claim result == (old @defaults).get(Purpose { action, kind })
  claim not @defaults.has(Purpose { action, kind })
  claim every other: Purpose {
    other == Purpose { action, kind } or @defaults.get(other) == (old @defaults).get(other)
  }

  claim identical(self, Preferences { ..old self, defaults: @defaults })

  @defaults.swap_remove(Purpose { action, kind })
}

// Follows a handler to its new name, which takes the old one's place in the defaults and in what
// has been seen. Its blocks then cover both names, since the catalog may still have the old one.
pub fn Preferences.rename_handler(edit self, old_name: Handler, new_name: Handler) {
  // Defaults and marks move to the new name.
  claim every purpose: Purpose {
    before = (old @defaults).get(purpose)
    @defaults.get(purpose) == if before == old_name { some(new_name) } else { before }
  }

  claim every handler: Handler, purpose: Purpose {
    is_moved = handler == new_name and (old self).is_marked_seen(old_name, purpose)
    is_kept = handler != old_name and (old self).is_marked_seen(handler, purpose)
    @is_marked_seen(handler, purpose) == (is_moved or is_kept)
  }

  // Blocks are copied, and none is lost.
  claim every block: Block {
    @blocks.has(block)
      == ((old @blocks).has(block) or (old self).rename_sets(block, old_name, new_name))
  }

  claim every handler: Handler, action: Action, lineage: [Kind] {
    is_carried_over = handler == new_name and (old self).is_blocked(old_name, action, lineage)
    @is_blocked(handler, action, lineage)
      == (is_carried_over or (old self).is_blocked(handler, action, lineage))
  }

  // Whatever had reached the old name reaches the new one, unless the rename sets it again.
  claim old_name == new_name or every block: Block, name: Handler {
    reached_old_name = (block.handler == old_name and (old @blocks).has(block))
      or (old self).was_copied(block, old_name)
    @was_copied(block, name)
      == (not (old self).rename_sets(block, old_name, new_name)
        and ((name == new_name and reached_old_name) or (old self).was_copied(block, name)))
  }

  // Doing it again would change nothing.
  claim @is_renamed(old_name, new_name)
  claim if (old self).is_renamed(old_name, new_name) { identical(self, old self) }

  if old_name == new_name { return }
  @move_defaults(old_name, new_name)
  @move_seen(old_name, new_name)
  @extend_copies(old_name, new_name)
  @copy_blocks(old_name, new_name)

  // Without this, the claim about is_blocked takes a much longer search.
  prove every block in old @blocks {
    block.handler != old_name or @blocks.has(Block { ..block, handler: new_name })
  }
}

fn Preferences.move_defaults(edit self, old_name: Handler, new_name: Handler) {
  for _, edit handler in @defaults {
    if handler == old_name { handler = new_name }
  }
}

fn Preferences.move_seen(edit self, old_name: Handler, new_name: Handler) {
  for _, edit handlers in @seen {
    invariant every handler: Handler, purpose: Purpose {
      is_moved = handler == new_name and (old self).is_marked_seen(old_name, purpose)
      was_marked = (old self).is_marked_seen(handler, purpose)
      @is_marked_seen(handler, purpose)
        == if _rest.has(purpose) {
          was_marked
        } else {
          is_moved or (was_marked and handler != old_name)
        }
    }

    if handlers.swap_remove(old_name) { handlers.add(new_name) }
  }
}

// A block that had been copied to the old name has now reached the new one too.
fn Preferences.extend_copies(edit self, old_name: Handler, new_name: Handler) {
  for _, edit names in @copies {
    invariant every block: Block, name: Handler {
      is_added =
        name == new_name and not _rest.has(block) and (old self).was_copied(block, old_name)
      @was_copied(block, name) == (is_added or (old self).was_copied(block, name))
    }

    invariant if (old self).is_renamed(old_name, new_name) { identical(@copies, old @copies) }

    if names.has(old_name) { names.add(new_name) }
  }
}

// Copies the old name's blocks to the new name, and records that they were copied.
fn Preferences.copy_blocks(edit self, old_name: Handler, new_name: Handler) {
  proved require old_name != new_name

  old_blocks = @blocks.filter(block => block.handler == old_name)
  for at, block in old_blocks {
    invariant every other: Block, name: Handler {
      is_set =
        other.handler == new_name and old_blocks[..at].has(Block { ..other, handler: old_name })
      is_added = name == new_name and old_blocks[..at].has(other)
      @blocks.has(other) == (is_set or (old @blocks).has(other))
        and @was_copied(other, name)
          == (not is_set and (is_added or (old self).was_copied(other, name)))
    }

    invariant every done in old_blocks[..at] {
      not @copies.has(Block { ..done, handler: new_name })
    }

    invariant if (old self).is_renamed(old_name, new_name) { identical(@copies, old @copies) }

    // If the new name already has this block, calling `block` is what sets it again, so that
    // lifting its own earlier copies no longer lifts it.
    @block(Block { ..block, handler: new_name })
    @copies.get_or_insert(block, Set()).add(new_name)
  }
}

// Returns the default of the nearest kind that has one, whether or not it's available.
internal fn Preferences.default_for(self, action: Action, lineage: [Kind]) -> Handler? {
  claim result == @nearest_default(action, lineage)

  kind = try @nearest_with_default(action, lineage)
  @defaults[Purpose { action, kind }]
}

fn Preferences.nearest_with_default(self, action: Action, lineage: [Kind]) -> Kind? {
  lineage.first_where(kind => @defaults.has(Purpose { action, kind }))
}

internal fn Preferences.has_seen(self, handler: Handler, action: Action, lineage: [Kind]) -> Bool {
  claim result == @counts_as_seen(handler, action, lineage)

  lineage.any(kind => @seen.get(Purpose { action, kind }) is some(seen) and seen.has(handler))
}

// Marks handlers as seen for a kind, and for the source of its default, which is the kind that it
// inherits from. Nothing under either will then ask about them.
internal fn Preferences.mark_seen_with_source(
  edit self,
  handlers: [Handler],
  action: Action,
  kind: Kind,
  lineage: [Kind],
) {
  claim identical(self, Preferences { ..old self, seen: @seen })
  claim every handler: Handler, purpose: Purpose {
    is_marked = handlers.has(handler) and (old self).choice_covers(action, kind, lineage, purpose)
    @is_marked_seen(handler, purpose) == (is_marked or (old self).is_marked_seen(handler, purpose))
  }

  if @nearest_with_default(action, lineage) is some(source) { @mark_seen(handlers, action, source) }

  @mark_seen(handlers, action, kind)
}

// Marks handlers as seen for exactly this kind.
internal fn Preferences.mark_seen(edit self, handlers: [Handler], action: Action, kind: Kind) {
  claim identical(self, Preferences { ..old self, seen: @seen })
  claim every handler: Handler, purpose: Purpose {
    is_marked = handlers.has(handler) and purpose == Purpose { action, kind }
    @is_marked_seen(handler, purpose) == (is_marked or (old self).is_marked_seen(handler, purpose))
  }

  if handlers.is_empty() { return }
  @seen.get_or_insert(Purpose { action, kind }, Set()).extend(handlers)
}

pub spec fn Preferences.is_blocked(
  self,
  handler: Handler,
  action: Action,
  lineage: [Kind],
) -> Bool {
  any block in @blocks {
    block.handler == handler and (block.action else action) == action and lineage.has(block.kind)
  }
}

// Whether renames have copied a block to a name, since the block was last set.
pub spec fn Preferences.was_copied(self, block: Block, name: Handler) -> Bool {
  @copies.get(block) is some(names) and names.has(name)
}

// Whether a block is a copy of an original, through any number of renames.
pub spec fn Preferences.is_copy(self, block: Block, original: Block) -> Bool {
  block == Block { ..original, handler: block.handler } and @was_copied(original, block.handler)
}

// Whether lifting one block lifts the other.
pub spec fn Preferences.lifts(self, block: Block, other: Block) -> Bool {
  @blocks.has(block) and (other == block or @is_copy(block, other))
}

// The nearest kind in a lineage that has a default.
pub spec fn Preferences.default_source(self, action: Action, lineage: [Kind]) -> Kind? {
  at = try lineage.find_where(kind => @defaults.has(Purpose { action, kind }))
  lineage[at]
}

pub spec fn Preferences.nearest_default(self, action: Action, lineage: [Kind]) -> Handler? {
  @defaults.get(Purpose { action, kind: try @default_source(action, lineage) })
}

// A choice counts for its own action alone, on its kind and the one whose default that inherits.
pub spec fn Preferences.choice_covers(
  self,
  action: Action,
  kind: Kind,
  lineage: [Kind],
  purpose: Purpose,
) -> Bool {
  purpose.action == action
    and (purpose.kind == kind or @default_source(action, lineage) == purpose.kind)
}

// Whether a handler is marked as seen for exactly this action and kind.
pub spec fn Preferences.is_marked_seen(self, handler: Handler, purpose: Purpose) -> Bool {
  @seen.get(purpose) is some(seen) and seen.has(handler)
}

// A mark counts for its kind, and for all that falls under it.
pub spec fn Preferences.counts_as_seen(
  self,
  handler: Handler,
  action: Action,
  lineage: [Kind],
) -> Bool {
  any kind in lineage { @is_marked_seen(handler, Purpose { action, kind }) }
}

// Whether a rename sets this block, by copying the old name's onto it. It may be there already.
pub spec fn Preferences.rename_sets(
  self,
  block: Block,
  old_name: Handler,
  new_name: Handler,
) -> Bool {
  block.handler == new_name and @blocks.has(Block { ..block, handler: old_name })
}

// Whether a rename has nothing left to do.
pub spec fn Preferences.is_renamed(self, old_name: Handler, new_name: Handler) -> Bool {
  if old_name == new_name { return true }
  (every _, handler in @defaults { handler != old_name })
    and (every _, handlers in @seen { not handlers.has(old_name) })
    and (every _, names in @copies { not names.has(old_name) or names.has(new_name) })
    and every block in @blocks {
      copied = Block { ..block, handler: new_name }
      if block.handler == old_name {
        @blocks.has(copied) and @was_copied(block, new_name) and not @copies.has(copied)
      }
    }
}
