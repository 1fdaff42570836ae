import json
import opener { Block, Catalog, Preferences, answer, any_kind, resolve, set_default }
import ./desk { installed, question_in }
import ./viewer { Viewer }

fn paint_for_images(catalog: Catalog) -> Preferences {
  var preferences = Preferences.new()
  set_default(catalog, edit preferences, "view", "image", "paint")
  preferences
}

test "a default covers narrower kinds, until one has its own" {
  catalog = installed()
  var preferences = paint_for_images(catalog)
  expect resolve(catalog, preferences, "view", ["png", "gif"]) is :handler("paint")

  set_default(catalog, edit preferences, "view", "png", "gallery")
  expect resolve(catalog, preferences, "view", ["png"]) is :handler("gallery")
  expect resolve(catalog, preferences, "view", ["gif"]) is :handler("paint")

  expect preferences.clear_default("view", "png") == "gallery"
  expect resolve(catalog, preferences, "view", ["png"]) is :handler("paint")
}

test "a new rival raises a question, in which the default comes first" {
  var catalog = installed()
  preferences = paint_for_images(catalog)
  catalog.register("player", "view", "gif", priority: 9)
  question = question_in(resolve(catalog, preferences, "view", ["gif"]))
  expect question.reason == :new_rivals("paint", ["player"])
  expect question.options == ["paint", "player", "gallery"]
}

test "a newcomer isn't a rival if it's for something else, or is blocked" {
  var catalog = installed()
  var preferences = paint_for_images(catalog)
  catalog.register("player", "view", "gif")
  catalog.register("mail", "share", "png")
  catalog.register("adware", "view", "png")
  preferences.block(Block { handler: "adware" })
  expect resolve(catalog, preferences, "view", ["png"]) is :handler("paint")
}

test "a rival that leaves and comes back isn't new, even if the default changed meanwhile" {
  var catalog = installed()
  var preferences = paint_for_images(catalog)
  catalog.unregister("gallery")
  expect resolve(catalog, preferences, "view", ["png"]) is :handler("paint")

  set_default(catalog, edit preferences, "view", each("image", "png"), "paint")
  catalog.register("gallery", "view", "png", priority: 9)
  expect resolve(catalog, preferences, "view", ["png"]) is :handler("paint")
}

test "a default that's gone raises a question, even with one handler left, until it's back" {
  var catalog = installed()
  preferences = paint_for_images(catalog)
  catalog.unregister("paint")
  question = question_in(resolve(catalog, preferences, "view", ["png"]))
  expect question.reason == :unavailable("paint") and question.options == ["gallery"]

  catalog.register("paint", "view", "image")
  expect resolve(catalog, preferences, "view", ["png"]) is :handler("paint")
}

test "a blocked default isn't used or offered, and a broader default doesn't step in" {
  catalog = installed()
  var preferences = paint_for_images(catalog)
  set_default(catalog, edit preferences, "view", "png", "gallery")
  preferences.block(Block { handler: "gallery" })
  question = question_in(resolve(catalog, preferences, "view", ["png"]))
  expect question.reason == :unavailable("gallery") and question.options == ["paint"]

  preferences.block(Block { handler: "paint" })
  expect resolve(catalog, preferences, "view", ["png"]) is :unhandled
}

test "a handler that's blocked or can't take the kind can't become its default" {
  var preferences = Preferences.new()
  preferences.block(Block { handler: "paint" })
  expect set_default(
    installed(),
    edit preferences,
    "view",
    "png",
    each("paint", "notes"),
  ) fails :unavailable(_)

  expect preferences.defaults.is_empty()
}

test "a rival that was seen under a broad default isn't new for a kind that has its own" {
  var catalog = installed(), preferences = Preferences.new()
  catalog.register("hex", "view", any_kind)
  set_default(catalog, edit preferences, "view", any_kind, "hex")
  set_default(catalog, edit preferences, "view", "text", "notes")
  catalog.register("zoom", "view", "png")
  catalog.register("zoom", "view", "text")
  expect question_in(resolve(catalog, preferences, "view", ["text"])).reason
    == :new_rivals("notes", ["zoom"])

  question = question_in(resolve(catalog, preferences, "view", ["png"]))
  expect answer(catalog, edit preferences, question, "hex", :once) is :handler("hex")
  expect resolve(catalog, preferences, "view", ["text"]) is :handler("notes")
}

test "a rival that was seen under one kind's own default is still new for another's" {
  var catalog = installed(), preferences = Preferences.new()
  first = question_in(resolve(catalog, preferences, "view", ["png", "gif"]))
  expect answer(catalog, edit preferences, first, "paint", :always) is :handler("paint")

  catalog.register("zoom", "view", "image")
  second = question_in(resolve(catalog, preferences, "view", ["png"]))
  expect answer(catalog, edit preferences, second, "paint", :always) is :handler("paint")
  expect question_in(resolve(catalog, preferences, "view", ["gif"])).reason
    == :new_rivals("paint", ["zoom"])
}

test "a kind with two parents follows the first one's default, as soon as there is one" {
  var catalog = installed(), preferences = Preferences.new()
  catalog.add_parent("svg", "image")
  catalog.add_parent("svg", "text")
  catalog.register("gallery", "view", "text")
  catalog.register("paint", "view", "text")
  set_default(catalog, edit preferences, "view", "text", "notes")
  expect resolve(catalog, preferences, "view", ["svg"]) is :handler("notes")

  question = question_in(resolve(catalog, preferences, "view", ["image", "svg"]))
  expect question.items == [0]
  expect answer(catalog, edit preferences, question, "paint", :always) is :handler("paint")
}

test "a new parent can bring a kind another of the person's defaults, with no question" {
  var catalog = installed(), preferences = Preferences.new()
  catalog.register("hex", "view", any_kind)
  set_default(catalog, edit preferences, "view", any_kind, "hex")
  set_default(catalog, edit preferences, "view", "image", "paint")
  expect resolve(catalog, preferences, "view", ["webp"]) is :handler("hex")

  catalog.add_parent("webp", "image")
  expect resolve(catalog, preferences, "view", ["webp"]) is :handler("paint")
}

test "a question that's closed without an answer comes back, even after a restart" {
  var viewer = Viewer.new()
  viewer.set("image", "Paint")
  viewer.register("Zoom", "image")
  for _ in 0..2 {
    question = question_in(viewer.open(["png"]))
    expect question.reason == :new_rivals("Paint", ["Zoom"])
    expect question.options == ["Paint", "Gallery", "Zoom"]
    viewer.preferences = json.decode_saved<Preferences>(json.encode(viewer.preferences))
  }
}

test "clearing a default forgets nothing that was seen" {
  var viewer = Viewer.new()
  viewer.set("image", "Paint")
  viewer.catalog.unregister("Gallery")
  viewer.preferences.clear_default("view", "image")
  viewer.set("image", "Paint")
  viewer.register("Gallery", "image")
  expect viewer.open(["png"]) is :handler("Paint")
}
