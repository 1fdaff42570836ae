import ./preferences { Block }

fn two_image_handlers() -> Catalog {
  var catalog = Catalog.new()
  catalog.add_parent("png", "image")
  catalog.add_parent("gif", "image")
  for action in [Action("view"), "edit"] {
    catalog.register("gallery", action, "image")
    catalog.register("paint", action, "image")
  }

  catalog
}

test "the person is only asked if there's a choice to make" {
  catalog = two_image_handlers()
  var preferences = Preferences.new()
  expect verdict_for(catalog, preferences, "view", "png") is :ask(doubt)
    and doubt.options.keys() == ["gallery", "paint"]

  preferences.block(Block { handler: "gallery" })
  expect verdict_for(catalog, preferences, "view", "png") == :assign("paint")
  preferences.block(Block { handler: "paint" })
  expect verdict_for(catalog, preferences, "view", "png") == :unhandled
}

fn keeps_paint_from(block: Block, action: Action, kind: Kind) -> Bool {
  var preferences = Preferences.new()
  preferences.block(block)
  not candidates(two_image_handlers(), preferences, action, kind).has("paint")
}

test keeps_paint_from {
  Block { handler: "paint" }, "edit", "png"                  => true
  Block { handler: "gallery" }, "edit", "png"                => false
  Block { handler: "paint", action: "view" }, "view", "png"  => true
  Block { handler: "paint", action: "view" }, "edit", "png"  => false
  Block { handler: "paint", kind: "image" }, "view", "png"   => true
  Block { handler: "paint", kind: "png" }, "view", "png"     => true
  Block { handler: "paint", kind: "png" }, "view", "gif"     => false
  Block { handler: "paint", kind: "png" }, "view", "image"   => false
  Block { handler: "paint", kind: "image/*" }, "view", "png" => false
  Block { handler: "paint", action: "*" }, "view", "png"     => false
}

test "lifting one block leaves the handler's others in force" {
  catalog = two_image_handlers()
  var preferences = Preferences.new()
  preferences.block(Block { handler: "paint" })
  preferences.block(Block { handler: "paint" })
  preferences.block(Block { handler: "paint", kind: "png" })
  expect preferences.unblock(Block { handler: "paint" })
  expect not preferences.unblock(Block { handler: "paint" })
  expect candidates(catalog, preferences, "view", "gif").has("paint")
  expect not candidates(catalog, preferences, "view", "png").has("paint")
}
