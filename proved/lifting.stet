// Rules 12 and 13: which blocks are lifted along with a copy, and that they stay lifted.
part of proved

// A handler goes through some names, which may repeat, and a block is lifted under the last. None
// of them then has that block, however the handler is renamed among them afterwards.
pub fn lifted_block_stays_lifted(
  edit preferences: Preferences,
  names: [Handler],
  block: Block,
  later: [(Handler, Handler)],
) {
  require names.last() == block.handler
  require every rename in later { names.has(rename.0) and names.has(rename.1) }
  claim every name in names { not preferences.blocks.has(Block { ..block, handler: name }) }

  for at in 1..names.size {
    invariant every i in 0..at {
      earlier = Block { ..block, handler: names[i] }
      if preferences.blocks.has(earlier) {
        preferences.lifts(Block { ..block, handler: names[at - 1] }, earlier)
      }
    }

    preferences.rename_handler(names[at - 1], names[at])
  }

  preferences.unblock(block)
  for (old_name, new_name) in later { preferences.rename_handler(old_name, new_name) }
}

// A block that has just been set, by the person or by a rename from another name, is only lifted
// by unblocking that very block.
pub fn fresh_block_stands_alone(
  edit preferences: Preferences,
  block: Block,
  old_name: Handler?,
  lifted: Block,
) {
  require lifted != block
  require if old_name is some(name) {
    name != block.handler and preferences.blocks.has(Block { ..block, handler: name })
  }

  claim preferences.blocks.has(block)

  match old_name {
    some(name) => preferences.rename_handler(name, block.handler)
    none => preferences.block(block)
  }

  preferences.unblock(lifted)
}

// Whatever a file says was copied, lifting a block leaves those for other actions and kinds.
pub fn lifting_spares_other_purposes(edit preferences: Preferences, lifted: Block) {
  claim every block in old preferences.blocks {
    preferences.blocks.has(block) or (block.action == lifted.action and block.kind == lifted.kind)
  }

  preferences.unblock(lifted)
}
