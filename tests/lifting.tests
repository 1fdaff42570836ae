// Lifting blocks that renames have copied.
import json
import opener { Block, Handler, Preferences }
import ./desk { question_in }
import ./viewer { Viewer }

// Paint was blocked for everything, and has been updated to Studio.
fn with_studio_blocked() -> Viewer {
  var viewer = Viewer.new()
  viewer.preferences.block(Block { handler: "Paint" })
  viewer.update("Paint", "Studio")
  viewer
}

fn blocks(viewer: Viewer) -> Text {
  viewer.preferences.blocks.map(block => "{block.handler} {block.kind}").sorted().join(", ")
}

test "a lifted block stays lifted when the rename is repeated, or the update is rolled back" {
  var viewer = with_studio_blocked()
  viewer.maybe_restart()
  expect blocks(viewer) == "Paint *, Studio *"
  expect viewer.preferences.unblock(Block { handler: "Studio" })
  expect blocks(viewer) == ""

  viewer.set("image", "Studio")
  viewer.preferences.rename_handler("Paint", "Studio")
  expect viewer.open(["png"]) is :handler("Studio")
  viewer.update("Studio", "Paint")
  expect viewer.open(["png"]) is :handler("Paint")
}

test "lifting goes back through two renames, and leaves the handler's other blocks" {
  var viewer = Viewer.new()
  viewer.preferences.block(Block { handler: "Paint", kind: "png" })
  viewer.preferences.block(Block { handler: "Paint", kind: "gif" })
  viewer.update("Paint", "Studio")
  viewer.update("Studio", "Canvas")
  viewer.maybe_restart()
  viewer.preferences.unblock(Block { handler: "Canvas", kind: "png" })
  expect blocks(viewer) == "Canvas gif, Paint gif, Studio gif"
  expect question_in(viewer.open(["png"])).options == ["Canvas", "Gallery"]
  expect viewer.open(["gif"]) is :handler("Gallery")
}

test "lifting an original leaves its copy" {
  var viewer = Viewer.new()
  viewer.preferences.block(Block { handler: "Paint" })
  viewer.preferences.rename_handler("Paint", "Studio")
  expect viewer.open(["png"]) is :handler("Gallery")

  viewer.reinstall("Paint", "Studio")
  viewer.maybe_restart()
  viewer.preferences.unblock(Block { handler: "Paint" })
  expect blocks(viewer) == "Studio *"
  expect viewer.open(["png"]) is :handler("Gallery")
}

test "an original that I set again isn't lifted with its copy" {
  var viewer = with_studio_blocked()
  viewer.register("Paint", "image")
  viewer.preferences.block(Block { handler: "Paint" })
  viewer.maybe_restart()
  viewer.preferences.unblock(Block { handler: "Studio" })
  expect blocks(viewer) == "Paint *"
  expect question_in(viewer.open(["png"])).options == ["Gallery", "Studio"]
}

test "an original that a rename copies onto isn't lifted with its earlier copy" {
  var viewer = Viewer.new()
  viewer.preferences.block(Block { handler: "Paint" })
  viewer.preferences.block(Block { handler: "Gallery" })
  viewer.update("Paint", "Studio")
  viewer.update("Gallery", "Paint")
  viewer.maybe_restart()
  viewer.preferences.unblock(Block { handler: "Studio" })
  expect blocks(viewer) == "Gallery *, Paint *"
  expect viewer.open(["png"]) is :handler("Studio")
}

test "in preferences from before copies were recorded, a block stands alone until it's copied" {
  saved = `{"blocks":[{"handler":"Paint","kind":"*"},{"handler":"Studio","kind":"*"}],`
    + `"defaults":[],"seen":[]}`

  var viewer = Viewer { preferences: json.decode_saved<Preferences>(saved) }
  viewer.preferences.unblock(Block { handler: "Studio" })
  expect blocks(viewer) == "Paint *"

  viewer.preferences = json.decode_saved<Preferences>(saved)
  viewer.preferences.rename_handler("Paint", "Studio")
  viewer.preferences.unblock(Block { handler: "Studio" })
  expect blocks(viewer) == ""
}

test "a copy that I set again still lifts its original" {
  var viewer = with_studio_blocked()
  viewer.preferences.block(Block { handler: "Studio" })
  viewer.preferences.unblock(Block { handler: "Studio" })
  expect blocks(viewer) == ""
}

test "lifting passes over a block that was set again, to one before it that wasn't" {
  var viewer = with_studio_blocked()
  viewer.update("Studio", "Canvas")
  viewer.preferences.block(Block { handler: "Studio" })
  viewer.maybe_restart()
  viewer.preferences.unblock(Block { handler: "Canvas" })
  expect blocks(viewer) == "Studio *"
}

test "after a rollback, it's the first name's block that lifts both" {
  var viewer = with_studio_blocked()
  viewer.update("Studio", "Paint")
  (lifted, left) = each(("Paint", ""), ("Studio", "Paint *"))
  viewer.preferences.unblock(Block { handler: Handler(lifted) })
  expect blocks(viewer) == left
}

test "repeating two renames in order keeps the chain, and repeating just the first breaks it" {
  var viewer = with_studio_blocked()
  viewer.update("Studio", "Canvas")
  viewer.preferences.rename_handler("Paint", "Studio")
  is_whole = each(true, false)
  if is_whole { viewer.preferences.rename_handler("Studio", "Canvas") }
  viewer.preferences.unblock(Block { handler: "Canvas" })
  expect blocks(viewer) == if is_whole { "" } else { "Studio *" }
}

test "a block stays on a freed name until the host lifts it, which leaves the former holder's" {
  var viewer = with_studio_blocked()
  viewer.set("image", "Gallery")
  viewer.update("Gallery", "Paint")
  expect viewer.open(["png"]) is :unhandled

  viewer.preferences.unblock(Block { handler: "Paint" })
  expect blocks(viewer) == "Studio *"
  expect viewer.open(["png"]) is :handler("Paint")
}

test "where copies fork, lifting one lifts the original and leaves the other" {
  var viewer = with_studio_blocked()
  viewer.preferences.rename_handler("Paint", "Canvas")
  viewer.preferences.unblock(Block { handler: "Studio" })
  expect viewer.preferences.blocks == [Block { handler: "Canvas" }]
}

test "where copies meet, lifting that very block lifts both originals" {
  var viewer = Viewer.new()
  viewer.preferences.block(Block { handler: "Paint" })
  viewer.preferences.block(Block { handler: "Gallery" })
  viewer.preferences.rename_handler("Paint", "Studio")
  viewer.preferences.rename_handler("Gallery", "Studio")
  expect not viewer.preferences.unblock(Block { handler: "Studio", action: "view" })
  expect blocks(viewer) == "Gallery *, Paint *, Studio *"
  expect viewer.preferences.unblock(Block { handler: "Studio" })
  expect blocks(viewer) == ""
}
