import opener { Block, Catalog, Preferences, answer, any_kind, resolve, set_default }
import ./desk { installed, question_in }
import ./viewer { Viewer }

fn paint_for_images(catalog: Catalog) -> Preferences {
  var preferences = Preferences.new()
  set_default(catalog, edit preferences, "view", "image", "Paint")
  preferences
}

test "a default covers narrower kinds, until one has its own" {
  catalog = installed()
  var preferences = paint_for_images(catalog)
  expect resolve(catalog, preferences, "view", ["png", "gif"]) is :handler("Paint")

  set_default(catalog, edit preferences, "view", "png", "Gallery")
  expect resolve(catalog, preferences, "view", ["png"]) is :handler("Gallery")
  expect resolve(catalog, preferences, "view", ["gif"]) is :handler("Paint")

  expect preferences.clear_default("view", "png") == "Gallery"
  expect resolve(catalog, preferences, "view", ["png"]) is :handler("Paint")
}

test "a new rival raises a question, in which the default comes first" {
  var catalog = installed()
  preferences = paint_for_images(catalog)
  catalog.register("Player", "view", "gif", priority: 9)
  question = question_in(resolve(catalog, preferences, "view", ["gif"]))
  expect question.reason == :new_rivals("Paint", ["Player"])
  expect question.options == ["Paint", "Player", "Gallery"]
}

test "a newcomer isn't a rival if it's for something else, or is blocked" {
  var catalog = installed()
  var preferences = paint_for_images(catalog)
  catalog.register("Player", "view", "gif")
  catalog.register("Mail", "share", "png")
  catalog.register("Adware", "view", "png")
  preferences.block(Block { handler: "Adware" })
  expect resolve(catalog, preferences, "view", ["png"]) is :handler("Paint")
}

test "a rival that leaves and comes back isn't new, even if the default changed meanwhile" {
  var catalog = installed()
  var preferences = paint_for_images(catalog)
  catalog.unregister("Gallery")
  expect resolve(catalog, preferences, "view", ["png"]) is :handler("Paint")

  set_default(catalog, edit preferences, "view", each("image", "png"), "Paint")
  catalog.register("Gallery", "view", "png", priority: 9)
  expect resolve(catalog, preferences, "view", ["png"]) is :handler("Paint")
}

test "a default that's gone raises a question, even with one handler left, until it's back" {
  var catalog = installed()
  preferences = paint_for_images(catalog)
  catalog.unregister("Paint")
  question = question_in(resolve(catalog, preferences, "view", ["png"]))
  expect question.reason == :unavailable("Paint") and question.options == ["Gallery"]

  catalog.register("Paint", "view", "image")
  expect resolve(catalog, preferences, "view", ["png"]) is :handler("Paint")
}

test "a blocked default isn't used or offered, and a broader default doesn't step in" {
  catalog = installed()
  var preferences = paint_for_images(catalog)
  set_default(catalog, edit preferences, "view", "png", "Gallery")
  preferences.block(Block { handler: "Gallery" })
  question = question_in(resolve(catalog, preferences, "view", ["png"]))
  expect question.reason == :unavailable("Gallery") and question.options == ["Paint"]

  preferences.block(Block { handler: "Paint" })
  expect resolve(catalog, preferences, "view", ["png"]) is :unhandled
}

test "a handler that's blocked or can't take the kind can't become its default" {
  var preferences = Preferences.new()
  preferences.block(Block { handler: "Paint" })
  expect set_default(
    installed(),
    edit preferences,
    "view",
    "png",
    each("Paint", "Notes"),
  ) fails :unavailable(_)

  expect preferences.defaults.is_empty()
}

test "a rival that was seen under a broad default isn't new for a kind that has its own" {
  var catalog = installed(), preferences = Preferences.new()
  catalog.register("Hex", "view", any_kind)
  set_default(catalog, edit preferences, "view", any_kind, "Hex")
  set_default(catalog, edit preferences, "view", "text", "Notes")
  catalog.register("Zoom", "view", "png")
  catalog.register("Zoom", "view", "text")
  expect question_in(resolve(catalog, preferences, "view", ["text"])).reason
    == :new_rivals("Notes", ["Zoom"])

  question = question_in(resolve(catalog, preferences, "view", ["png"]))
  expect answer(catalog, edit preferences, question, "Hex", :once) is :handler("Hex")
  expect resolve(catalog, preferences, "view", ["text"]) is :handler("Notes")
}

test "a rival that was seen under one kind's own default is still new for another's" {
  var catalog = installed(), preferences = Preferences.new()
  first = question_in(resolve(catalog, preferences, "view", ["png", "gif"]))
  expect answer(catalog, edit preferences, first, "Paint", :always) is :handler("Paint")

  catalog.register("Zoom", "view", "image")
  second = question_in(resolve(catalog, preferences, "view", ["png"]))
  expect answer(catalog, edit preferences, second, "Paint", :always) is :handler("Paint")
  expect question_in(resolve(catalog, preferences, "view", ["gif"])).reason
    == :new_rivals("Paint", ["Zoom"])
}

test "a kind with two parents follows the first one's default, as soon as there is one" {
  var catalog = installed(), preferences = Preferences.new()
  catalog.add_parent("svg", "image")
  catalog.add_parent("svg", "text")
  catalog.register("Gallery", "view", "text")
  catalog.register("Paint", "view", "text")
  set_default(catalog, edit preferences, "view", "text", "Notes")
  expect resolve(catalog, preferences, "view", ["svg"]) is :handler("Notes")

  question = question_in(resolve(catalog, preferences, "view", ["image", "svg"]))
  expect question.items == [0]
  expect answer(catalog, edit preferences, question, "Paint", :always) is :handler("Paint")
}

test "a new parent can bring a kind another of the person's defaults, with no question" {
  var catalog = installed(), preferences = Preferences.new()
  catalog.register("Hex", "view", any_kind)
  set_default(catalog, edit preferences, "view", any_kind, "Hex")
  set_default(catalog, edit preferences, "view", "image", "Paint")
  expect resolve(catalog, preferences, "view", ["webp"]) is :handler("Hex")

  catalog.add_parent("webp", "image")
  expect resolve(catalog, preferences, "view", ["webp"]) is :handler("Paint")
}

test "a question that's closed without an answer comes back, even after a restart" {
  var viewer = Viewer.new()
  viewer.set("image", "Paint")
  viewer.register("Zoom", "image")
  for _ in 0..2 {
    question = question_in(viewer.open(["png"]))
    expect question.reason == :new_rivals("Paint", ["Zoom"])
    expect question.options == ["Paint", "Gallery", "Zoom"]
    viewer.restart()
  }
}

test "clearing a default forgets nothing that was seen" {
  var viewer = Viewer.new()
  viewer.set("image", "Paint")
  viewer.catalog.unregister("Gallery")
  viewer.preferences.clear_default("view", "image")
  viewer.set("image", "Paint")
  viewer.register("Gallery", "image")
  expect viewer.open(["png"]) is :handler("Paint")
}
