fn Catalog.viewers(self, kind: Kind) -> List<Handler> {
  @handlers_for("view", @lineage(kind)).into_list()
}

test "a registration covers narrower kinds, but not broader ones or other actions" {
  var catalog = Catalog.new()
  catalog.register("gallery", "view", "image")
  catalog.register("paint", "edit", "png")
  catalog.add_parent("png", "image")
  expect catalog.viewers("png") == ["gallery"]
  expect catalog.viewers(any_kind).is_empty()
}

test "handlers are ranked by the nearest kind, then by priority, then by name" {
  var catalog = Catalog.new()
  catalog.add_parent("png", "image")
  catalog.register("hex", "view", any_kind, priority: Int.max_value())
  catalog.register("paint", "view", "image")
  catalog.register("gallery", "view", "image")
  catalog.register("zoom", "view", "image", priority: 1)
  catalog.register("pixels", "view", "image")
  catalog.register("pixels", "view", "png", priority: Int.min_value())
  expect catalog.viewers("png") == ["pixels", "zoom", "gallery", "paint", "hex"]
}

test "registering again replaces the priority" {
  var catalog = Catalog.new()
  catalog.register("gallery", "view", "png")
  catalog.register("paint", "view", "png", priority: 1)
  catalog.register("paint", "view", "png", priority: -1)
  expect catalog.viewers("png") == ["gallery", "paint"]
}

test "unregistering a handler leaves the others, and nothing of its own" {
  var catalog = Catalog.new()
  catalog.register("gallery", "view", "png")
  catalog.register("gallery", "view", "gif")
  catalog.register("paint", "view", "png")
  catalog.register("paint", "edit", "png")
  catalog.unregister("paint")
  expect catalog.viewers("png") == ["gallery"] and catalog.viewers("gif") == ["gallery"]
  expect catalog.priorities.size == 2
}
