import json
import opener { Block, Handler, Preferences, Purpose }
import ./desk { question_in }
import ./viewer { Viewer }

test "defaults follow a handler to its new name, for every action" {
  var viewer = Viewer.new()
  viewer.catalog.register("Paint", "edit", "image")
  viewer.set("image", "Paint")
  viewer.set("gif", "Gallery")
  opener.set_default(viewer.catalog, edit viewer.preferences, "edit", "png", "Paint")
  viewer.update("Paint", "Studio")
  viewer.catalog.register("Studio", "edit", "image")
  viewer.maybe_restart()

  expect viewer.preferences.defaults.into_list() == [
    (Purpose { action: "view", kind: "image" }, "Studio"),
    (Purpose { action: "view", kind: "gif" }, "Gallery"),
    (Purpose { action: "edit", kind: "png" }, "Studio"),
  ]
  expect viewer.open(["png", "gif"]) is :split(split)
    and split.assigned.into_list() == [("Studio", [0]), ("Gallery", [1])]
}

test "the new name has been seen only where the old one was" {
  var viewer = Viewer.new()
  viewer.set("text", "Notes")
  viewer.set("image", "Gallery")
  viewer.register("Paint", "text")
  viewer.update("Paint", "Studio")
  viewer.register("Studio", "text")
  expect viewer.open(["png"]) is :handler("Gallery")

  question = question_in(viewer.open(["text"]))
  expect question.reason == :new_rivals("Notes", ["Studio"])
  expect question.options == ["Notes", "Studio"]
}

test "a new name that's already known keeps its defaults, and stays seen" {
  var viewer = Viewer.new()
  viewer.set("png", "Gallery")
  viewer.reinstall("Paint", "Studio")
  viewer.set("gif", "Gallery")
  viewer.set("jpeg", "Studio")
  viewer.preferences.rename_handler("Paint", "Studio")
  expect viewer.defaults() == "gif: Gallery, jpeg: Studio, png: Gallery"
  expect viewer.open(["png", "gif", "jpeg"]) is :split(split)
    and split.assigned.into_list() == [("Gallery", [0, 1]), ("Studio", [2])]
}

test "an old name that comes back is an unseen rival" {
  var viewer = Viewer.new()
  viewer.set("image", "Paint")
  viewer.update("Paint", "Studio")
  viewer.register("Paint", "image")
  question = question_in(viewer.open(["png"]))
  expect question.reason == :new_rivals("Studio", ["Paint"])
  expect question.options == ["Studio", "Gallery", "Paint"]
}

test "renaming to the same name, or from one that's never mentioned, changes nothing" {
  var viewer = Viewer.new()
  viewer.set("image", "Paint")
  saved = json.encode(viewer.preferences)
  renames: List<(Handler, Handler)> = [
    ("Paint", "Paint"),
    ("Zoom", "Gallery"),
    ("Gallery", "Gallery"),
  ]
  for (old_name, new_name) in renames {
    viewer.preferences.rename_handler(old_name, new_name)
    expect json.encode(viewer.preferences) == saved
    expect viewer.open(["png"]) is :handler("Paint")
  }
}

test "a question that's open isn't rewritten, and has to be refreshed" {
  var viewer = Viewer.new()
  question = question_in(viewer.open(["png"]))
  expect question.options == ["Gallery", "Paint"]
  viewer.update("Paint", "Studio")
  expect viewer.answer(question, "Paint", :always) fails :unavailable("Paint")
  expect viewer.answer(question, "Studio", :always) fails :not_offered("Studio")

  refreshed = question_in(opener.refresh(viewer.catalog, viewer.preferences, question))
  expect refreshed.options == ["Gallery", "Studio"]
}

test "answering a question from before a rename doesn't count the new name as seen" {
  var viewer = Viewer.new()
  question = question_in(viewer.open(["png"]))
  viewer.update("Paint", "Studio")
  expect viewer.answer(question, "Gallery", :always) is :handler("Gallery")
  expect question_in(viewer.open(["png"])).reason == :new_rivals("Gallery", ["Studio"])
}

test "an open question's earlier pick keeps the old name, so it's asked about again" {
  var viewer = Viewer.new()
  viewer.register("Loop", "gif")
  first = question_in(viewer.open(["png", "gif"]))
  second = question_in(viewer.answer(first, "Paint", :always))
  viewer.update("Paint", "Studio")
  again = question_in(viewer.answer(second, "Loop", :always))
  expect again.items == [0] and again.reason == :unavailable("Paint")
  expect again.options == ["Studio", "Gallery"]
}

test "the catalog may be updated after the rename" {
  var viewer = Viewer.new()
  viewer.set("image", "Paint")
  viewer.preferences.rename_handler("Paint", "Studio")
  expect question_in(viewer.open(["png"])).reason == :unavailable("Studio")

  viewer.reinstall("Paint", "Studio")
  expect viewer.open(["png"]) is :handler("Studio")
}

test "a blocked handler stays blocked under both names, all through an update" {
  var viewer = Viewer.new()
  viewer.set("image", "Paint")
  earlier = viewer.menu(["gif"])
  viewer.preferences.block(Block { handler: "Paint", action: "view", kind: "gif" })
  viewer.preferences.rename_handler("Paint", "Studio")
  expect viewer.menu(["gif"]).options == ["Gallery"]
  expect viewer.answer(earlier, "Paint", :always) fails :unavailable("Paint")

  viewer.reinstall("Paint", "Studio")
  question = question_in(viewer.open(["gif"]))
  expect question.reason == :unavailable("Studio") and question.options == ["Gallery"]
  expect viewer.open(["png"]) is :handler("Studio")
}

test "a copied block beats a default that the new name already had, until it's lifted" {
  var viewer = Viewer.new()
  viewer.preferences.block(Block { handler: "Paint" })
  viewer.reinstall("Paint", "Studio")
  viewer.set("png", "Studio")
  viewer.preferences.rename_handler("Paint", "Studio")
  expect question_in(viewer.open(["png"])).reason == :unavailable("Studio")

  expect viewer.preferences.unblock(Block { handler: "Studio" })
  expect viewer.open(["png"]) is :handler("Studio")
}

test "a block that both names have isn't listed twice, however often the rename is done" {
  var preferences = Preferences.new()
  blocks: List<Block> = [
    Block { handler: "Paint", kind: "gif" },
    Block { handler: "Studio", kind: "gif" },
    Block { handler: "Paint", action: "edit" },
    Block { handler: "Gallery" },
  ]
  for block in blocks { preferences.block(block) }
  for _ in 0..2 {
    preferences.rename_handler("Paint", "Studio")
    expect preferences.blocks == blocks + [Block { handler: "Studio", action: "edit" }]
  }
}
