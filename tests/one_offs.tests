// What a one-off answer counts as seen.
import json
import opener { Block, Handler, Preferences }
import ./desk { question_in }
import ./viewer { Viewer }

// A docx is a zip, so the archive tools can view it too.
fn office() -> Viewer {
  var viewer = Viewer {}
  viewer.declare("docx", ["zip"])
  viewer.register("Writer", "docx")
  viewer.register("Archive", "zip")
  viewer.register("Unzip", "zip")
  viewer
}

test "a handler that was picked once is asked about when its kind gets a default" {
  var viewer = office()
  viewer.answer(question_in(viewer.open(["docx"])), "Writer", :once)
  viewer.answer(question_in(viewer.open(["zip"])), "Archive", :always)
  viewer.maybe_restart()

  question = question_in(viewer.open(["docx"]))
  expect question.reason == :new_rivals("Archive", ["Writer"])
  expect question.options == ["Archive", "Writer", "Unzip"]

  // There's a default now, so this pick does count as seen.
  expect viewer.answer(question, "Writer", :once) is :handler("Writer")
  expect viewer.open(["docx"]) is :handler("Archive")
}

test "a rival that was turned down in a one-off answer isn't asked about" {
  var viewer = office()
  viewer.answer(question_in(viewer.open(["docx"])), "Archive", :once)
  viewer.set("zip", "Archive")
  expect viewer.open(["docx"]) is :handler("Archive")
}

test "a one-off pick is seen for a question's kinds that have a default, and not for the rest" {
  var viewer = office()
  viewer.register("Notes", "text")
  viewer.set("text", "Notes")
  viewer.register("Writer", "text")
  menu = viewer.menu(["docx", "text"])
  expect menu.options == ["Writer"]

  viewer.answer(menu, "Writer", :once)
  viewer.set("zip", "Archive")
  expect viewer.open(["text"]) is :handler("Notes")
  expect question_in(viewer.open(["docx"])).reason == :new_rivals("Archive", ["Writer"])
}

test "it's the defaults at the moment of the answer that count, and not those at the question" {
  var gained = office()
  without_default = question_in(gained.open(["docx"]))
  gained.set("zip", "Archive")
  gained.answer(without_default, "Writer", :once)
  expect gained.open(["docx"]) is :handler("Archive")

  var lost = office()
  lost.set("zip", "Archive")
  with_default = question_in(lost.open(["docx"]))
  lost.preferences.clear_default("view", "zip")
  lost.answer(with_default, "Writer", :once)
  lost.set("zip", "Archive")
  expect question_in(lost.open(["docx"])).reason == :new_rivals("Archive", ["Writer"])
}

test "a default that's unavailable is still a default, so a one-off pick counts as seen" {
  var viewer = office()
  viewer.set("zip", "Archive")
  viewer.preferences.block(Block { handler: "Archive" })
  viewer.answer(question_in(viewer.open(["docx"])), "Writer", :once)
  viewer.preferences.unblock(Block { handler: "Archive" })
  expect viewer.open(["docx"]) is :handler("Archive")
}

test "a handler that had been seen stays seen, though it's then picked once" {
  var viewer = office()
  viewer.answer(question_in(viewer.open(["docx"])), "Unzip", :once)
  viewer.answer(question_in(viewer.open(["docx"])), "Writer", :once)
  viewer.set("zip", "Archive")
  expect viewer.open(["docx"]) is :handler("Archive")
}

// Paint becomes Studio after a one-off answer, and is only installed once there's a default.
fn renamed_after_picking(pick: Handler) -> Viewer {
  var viewer = Viewer.new()
  viewer.answer(question_in(viewer.open(["png"])), pick, :once)
  viewer.catalog.unregister("Paint")
  viewer.preferences.rename_handler("Paint", "Studio")
  viewer.set("image", "Gallery")
  viewer.register("Studio", "image")
  viewer
}

test "after a rename, a one-off pick is still unseen, and one that was turned down is seen" {
  expect question_in(renamed_after_picking("Paint").open(["png"])).reason
    == :new_rivals("Gallery", ["Studio"])
  expect renamed_after_picking("Gallery").open(["png"]) is :handler("Gallery")
}

test "a one-off pick of the only option leaves nothing to save" {
  var viewer = Viewer.new()
  expect viewer.answer(viewer.menu(["text"]), "Notes", :once) is :handler("Notes")
  expect json.encode(viewer.preferences) == json.encode(Preferences.new())
}
