import json
import opener { Block, Kind, Narrower, NotCovering, Preferences, Purpose }
import ./desk { question_in }
import ./viewer { Viewer }

test "one answer settles all images, and so does one more when a viewer is installed" {
  var viewer = Viewer.new()
  first = question_in(viewer.open(["png"]))
  expect viewer.covering_kinds(first, "Paint") == ["png", "image"]
  expect viewer.answer_broadly(first, "Paint", "image", :keep) is :handler("Paint")
  expect viewer.defaults() == "image: Paint"
  expect viewer.open(["png", "gif", "jpeg"]) is :handler("Paint")

  viewer.register("Zoom", "image")
  second = question_in(viewer.open(["gif"]))
  expect second.reason == :new_rivals("Paint", ["Zoom"])
  viewer.answer_broadly(second, "Zoom", "image", :keep)
  expect viewer.defaults() == "image: Zoom"
  expect viewer.open(["png", "gif", "jpeg"]) is :handler("Zoom")

  viewer.restart()
  expect viewer.open(["png", "gif", "jpeg"]) is :handler("Zoom")
}

test "the ordinary refusals come first, then a kind that isn't covering, and none changes anything" {
  var viewer = Viewer.new()
  viewer.register("Hex", "*")
  viewer.register("Crush", "png")
  question = question_in(viewer.open(["png"]))
  narrower = each(Narrower.all)
  expect viewer.answer_broadly(question, "Crush", "image", narrower) fails NotCovering {
    kind: "image",
  }

  expect viewer.answer_broadly(question, "Hex", "gif", narrower) fails NotCovering { kind: "gif" }
  expect viewer.answer_broadly(question, "Zoom", "image", narrower) fails :not_offered("Zoom")

  viewer.catalog.unregister("Paint")
  viewer.register("Paint", "png")
  expect viewer.answer_broadly(question, "Paint", "image", narrower) fails NotCovering {
    kind: "image",
  }

  block = Block { handler: "Gallery", kind: "png" }
  viewer.preferences.block(block)
  expect viewer.covering_kinds(question, "Gallery") == []
  expect viewer.answer_broadly(question, "Gallery", "image", narrower) fails :unavailable("Gallery")

  expect viewer.preferences.unblock(block)
  expect json.encode(viewer.preferences) == json.encode(Preferences.new())
}

fn with_a_default_for_each_format() -> Viewer {
  var viewer = Viewer.new()
  viewer.set("png", "Gallery")
  viewer.set("jpeg", "Paint")
  viewer.set("gif", "Gallery")
  viewer
}

test "keeping leaves the narrower defaults, but the question's kind follows the covering kind" {
  var viewer = with_a_default_for_each_format()
  question = viewer.menu(["png"])
  expect viewer.defaults_under(question, "image") == "gif: Gallery, jpeg: Paint"
  viewer.answer_broadly(question, "Paint", "image", :keep)
  expect viewer.defaults() == "gif: Gallery, image: Paint, jpeg: Paint"

  viewer.set("image", "Gallery")
  expect viewer.open(["png"]) is :handler("Gallery")
}

test "replacing leaves a default only where the pick is blocked" {
  var viewer = with_a_default_for_each_format()
  viewer.preferences.block(Block { handler: "Paint", kind: "gif" })
  question = viewer.menu(["png"])
  expect viewer.defaults_under(question, "image") == "gif: Gallery, jpeg: Paint"
  viewer.answer_broadly(question, "Paint", "image", :replace)
  expect viewer.defaults() == "gif: Gallery, image: Paint"
  expect viewer.open(["png", "gif", "jpeg"]) is :split(split)
    and split.assigned.into_list() == [("Paint", [0, 2]), ("Gallery", [1])]
}

test "a kind that would follow its other parent gets a default of its own" {
  var viewer = Viewer.new()
  viewer.declare("svg", ["text", "image"])
  viewer.set("text", "Notes")
  question = question_in(viewer.open(["svg"]))
  expect question.reason == :new_rivals("Notes", ["Gallery", "Paint"])
  viewer.answer_broadly(question, "Paint", "image", :keep)
  expect viewer.defaults() == "image: Paint, svg: Paint, text: Notes"
  expect viewer.open(["svg"]) is :handler("Paint")
  expect viewer.open(["text"]) is :handler("Notes")
}

test "a kind that inherited a replaced default doesn't fall to a third handler" {
  var viewer = Viewer.new()
  viewer.declare("xml", ["text"])
  viewer.declare("csv", ["text"])
  viewer.declare("svg", ["xml", "image"])
  viewer.register("Code", "text")
  viewer.set("image", "Gallery")
  viewer.set("xml", "Code")
  viewer.set("csv", "Code")
  viewer.answer_broadly(question_in(viewer.open(["text"])), "Notes", "text", :replace)
  expect viewer.defaults() == "image: Gallery, text: Notes, xml: Notes"
  expect viewer.open(["svg"]) is :handler("Notes")
}

test "a handler that wasn't shown is still a new rival" {
  var viewer = Viewer.new()
  viewer.register("Loop", "gif")
  viewer.answer_broadly(question_in(viewer.open(["png"])), "Paint", "image", :keep)
  expect viewer.open(["jpeg"]) is :handler("Paint")

  question = question_in(viewer.open(["gif"]))
  expect question.reason == :new_rivals("Paint", ["Loop"])
  expect question.options == ["Paint", "Loop", "Gallery"]
}

test "waiting items inherit the new default at once, and answered ones keep their picks" {
  var viewer = Viewer.new()
  viewer.register("Loop", "gif")
  viewer.register("Crush", "png")
  first = question_in(viewer.open(["gif", "png", "jpeg"]))
  expect first.kinds == ["gif"]

  second = question_in(viewer.answer(first, "Loop", :always))
  expect second.kinds == ["png"]
  expect viewer.answer_broadly(second, "Paint", "image", :replace) is :split(split)
    and split.assigned.into_list() == [("Loop", [0]), ("Paint", [1, 2])]
  expect viewer.defaults() == "image: Paint"
  expect viewer.open(["gif"]) is :handler("Paint")
}

test "exceptions are judged with every kind cleared, even if one would make another needless" {
  var viewer = Viewer.new()
  viewer.declare("svg", ["text", "image"])
  viewer.declare("svgz", ["svg"])
  viewer.set("text", "Notes")
  selection: List<Kind> = each(["svg", "svgz"], ["svgz", "svg"])
  viewer.answer_broadly(viewer.menu(selection), "Paint", "image", :keep)
  expect viewer.defaults() == "image: Paint, svg: Paint, svgz: Paint, text: Notes"
}

test "options are seen for the covering kind, and not for the kind that it was inheriting from" {
  var viewer = Viewer.new()
  viewer.register("Hex", "*")
  viewer.set("*", "Hex")
  viewer.set("png", "Gallery")
  viewer.register("Zoom", "*")
  viewer.answer_broadly(question_in(viewer.open(["png"])), "Paint", "image", each(Narrower.all))
  expect viewer.open(["gif"]) is :handler("Paint")
  expect question_in(viewer.open(["zip"])).reason == :new_rivals("Hex", ["Zoom"])
}

test "an answer about a kind that was never declared can cover everything" {
  var viewer = with_a_default_for_each_format()
  viewer.register("Hex", "*")
  viewer.answer_broadly(viewer.menu(["mystery"]), "Hex", "*", :replace)
  expect viewer.defaults() == "*: Hex"
}

test "with questions open in two windows, replacing goes by the defaults as they are by then" {
  var viewer = Viewer.new()
  older = question_in(viewer.open(["png"]))
  viewer.answer_broadly(question_in(viewer.open(["gif"])), "Gallery", "gif", :keep)
  expect viewer.defaults_under(older, "image") == "gif: Gallery"
  viewer.answer_broadly(older, "Paint", "image", :replace)
  expect viewer.defaults() == "image: Paint"
}

test "a kind that comes to inherit a pick that's blocked for it is asked about" {
  var viewer = with_a_default_for_each_format()
  viewer.declare("animation", ["gif"])
  viewer.preferences.block(Block { handler: "Paint", kind: "animation" })
  viewer.answer_broadly(viewer.menu(["png"]), "Paint", "image", :replace)
  question = question_in(viewer.open(["animation"]))
  expect question.reason == :unavailable("Paint") and question.options == ["Gallery"]
}

test "replacing stays within its action" {
  var viewer = Viewer.new()
  viewer.catalog.register("Gallery", "edit", "image")
  viewer.catalog.register("Paint", "edit", "image")
  viewer.set("png", "Gallery")
  question = question_in(opener.resolve(viewer.catalog, viewer.preferences, "edit", ["png"]))
  expect viewer.defaults_under(question, "image") == ""

  viewer.answer_broadly(question, "Paint", "image", :replace)
  expect viewer.preferences.defaults.into_list() == [
    (Purpose { action: "view", kind: "png" }, "Gallery"),
    (Purpose { action: "edit", kind: "image" }, "Paint"),
  ]
  expect viewer.open(["png"]) is :handler("Gallery")
  expect question_in(viewer.open(["gif"])).reason == :no_default
}
