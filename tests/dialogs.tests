// The lists that a dialog shows in order to offer a broad answer.
import opener { Block, Kind, Preferences, any_kind, covering_kinds, offer, resolve, set_default }
import ./desk { installed, question_in }
import ./viewer { Viewer }

test "an option's covering kinds go as far up as it's registered" {
  var catalog = installed()
  catalog.register("Hex", "view", any_kind)
  catalog.register("Crush", "view", "png")
  catalog.register("Crush", "edit", "image")
  preferences = Preferences.new()
  question = question_in(resolve(catalog, preferences, "view", ["png"]))
  expect covering_kinds(catalog, preferences, question, "Hex") == ["png", "image", any_kind]
  expect covering_kinds(catalog, preferences, question, "Paint") == ["png", "image"]
  expect covering_kinds(catalog, preferences, question, "Crush") == ["png"]
}

test "covering kinds cover all of a question's kinds, in the order of the first one's lineage" {
  var catalog = installed()
  catalog.register("Hex", "view", any_kind)
  catalog.add_parent("svg", "text")
  catalog.add_parent("svg", "image")
  catalog.add_parent("xpm", "image")
  catalog.add_parent("xpm", "text")
  preferences = Preferences.new()
  svg_first = question_in(offer(catalog, preferences, "view", ["svg", "xpm"]))
  expect covering_kinds(catalog, preferences, svg_first, "Hex") == ["text", "image", any_kind]

  xpm_first = question_in(offer(catalog, preferences, "view", ["xpm", "svg"]))
  expect covering_kinds(catalog, preferences, xpm_first, "Hex") == ["image", "text", any_kind]

  mixed = question_in(offer(catalog, preferences, "view", ["svg", "image", "png"]))
  expect covering_kinds(catalog, preferences, mixed, "Hex") == ["image", any_kind]
}

test "a handler that an ordinary answer would refuse has no covering kinds" {
  var catalog = installed(), preferences = Preferences.new()
  question = question_in(resolve(catalog, preferences, "view", ["png", "gif"]))
  catalog.register("Zoom", "view", "image")
  catalog.unregister("Paint")
  preferences.block(Block { handler: "Gallery", kind: "gif" })
  expect covering_kinds(catalog, preferences, question, each("Zoom", "Paint", "Gallery")) == []
}

// Lists a kind's narrower defaults, for a question about a PNG.
fn listed_under(kind: Kind) -> Text {
  var viewer = Viewer.new()
  question = question_in(viewer.open(["png"]))
  viewer.declare("apng", ["png"])
  viewer.catalog.register("Paint", "edit", "image")
  set_default(viewer.catalog, edit viewer.preferences, "edit", "gif", "Paint")
  viewer.set("text", "Notes")
  viewer.set("png", "Gallery")
  viewer.set("image", "Paint")
  viewer.set("gif", "Gallery")
  viewer.set("apng", "Paint")
  viewer.defaults_under(question, kind)
}

test listed_under {
  "*"       => "apng: Paint, gif: Gallery, image: Paint, text: Notes"
  "image"   => "apng: Paint, gif: Gallery"
  "png"     => "apng: Paint"
  "gif"     => ""
  "mystery" => ""
}
