// What one person has decided. It refers to handlers by name, so it outlasts their registrations.
import ./names { Action, Handler, Kind, any_kind }

// Rules a handler out for a kind and all that falls under it. With no action, it covers them all.
pub data Block { handler: Handler, action: Action? = none, kind: Kind = any_kind }

pub type Preferences { pub readonly blocks: List<Block> }

pub fn Preferences.new() -> Preferences { Preferences { blocks: [] } }

pub fn Preferences.block(edit self, block: Block) { @blocks.push_unique(block) }

// Lifts exactly this block, and returns whether it was there. Others on the handler still apply.
pub fn Preferences.unblock(edit self, block: Block) -> ignorable Bool {
  was_there = @blocks.has(block)
  @blocks.retain(other => other != block)
  was_there
}

// Returns the handlers that are blocked for an action on any kind in a lineage.
internal fn Preferences.blocked_for(self, action: Action, lineage: [Kind]) -> Set<Handler> {
  var blocked = Set<Handler>()
  for block in @blocks {
    if (block.action is none or block.action == action) and lineage.has(block.kind) {
      blocked.add(block.handler)
    }
  }

  blocked
}
