// The lists that a dialog shows in order to offer a broad answer.
import opener { Block, Preferences, any_kind, covering_kinds, offer, resolve }
import ./desk { installed, question_in }

test "an option's covering kinds go as far up as it's registered" {
  var catalog = installed()
  catalog.register("hex", "view", any_kind)
  catalog.register("crush", "view", "png")
  catalog.register("crush", "edit", "image")
  preferences = Preferences.new()
  question = question_in(resolve(catalog, preferences, "view", ["png"]))
  expect covering_kinds(catalog, preferences, question, "hex") == ["png", "image", any_kind]
  expect covering_kinds(catalog, preferences, question, "paint") == ["png", "image"]
  expect covering_kinds(catalog, preferences, question, "crush") == ["png"]
}

test "covering kinds cover all of a question's kinds, in the order of the first one's lineage" {
  var catalog = installed()
  catalog.register("hex", "view", any_kind)
  catalog.add_parent("svg", "text")
  catalog.add_parent("svg", "image")
  catalog.add_parent("xpm", "image")
  catalog.add_parent("xpm", "text")
  preferences = Preferences.new()
  svg_first = question_in(offer(catalog, preferences, "view", ["svg", "xpm"]))
  expect covering_kinds(catalog, preferences, svg_first, "hex") == ["text", "image", any_kind]

  xpm_first = question_in(offer(catalog, preferences, "view", ["xpm", "svg"]))
  expect covering_kinds(catalog, preferences, xpm_first, "hex") == ["image", "text", any_kind]

  mixed = question_in(offer(catalog, preferences, "view", ["svg", "image", "png"]))
  expect covering_kinds(catalog, preferences, mixed, "hex") == ["image", any_kind]
}

test "a handler that an ordinary answer would refuse has no covering kinds" {
  var catalog = installed(), preferences = Preferences.new()
  question = question_in(resolve(catalog, preferences, "view", ["png", "gif"]))
  catalog.register("zoom", "view", "image")
  catalog.unregister("paint")
  preferences.block(Block { handler: "gallery", kind: "gif" })
  expect covering_kinds(catalog, preferences, question, each("zoom", "paint", "gallery")) == []
}
