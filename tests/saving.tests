import json
import opener { Block, Catalog, Handler, Preferences, Purpose, resolve, set_default }
import ./desk { installed, question_in, reloaded }

// People's files look like this, so later versions have to go on reading it.
const saved: Text = `{"blocks":[{"handler":"Adware","kind":"*"},`
  + `{"handler":"Notes","action":"view","kind":"png"}],`
  + `"defaults":[[{"action":"view","kind":"image"},"Paint"]],`
  + `"seen":[[{"action":"view","kind":"image"},["Gallery","Paint"]]]}`

test "preferences are written as JSON" {
  var preferences = Preferences.new()
  preferences.block(Block { handler: "Adware" })
  preferences.block(Block { handler: "Notes", action: "view", kind: "png" })
  set_default(installed(), edit preferences, "view", "image", "Paint")
  expect json.encode(preferences) == saved
}

test "defaults, blocks and seen rivals survive a restart" {
  preferences = json.decode_saved<Preferences>(saved)
  var catalog = installed()
  catalog.register("Adware", "view", "png")
  expect resolve(catalog, preferences, "view", ["png"]) is :handler("Paint")

  catalog.register("Zoom", "view", "png")
  question = question_in(resolve(catalog, preferences, "view", ["png"]))
  expect question.reason == :new_rivals("Paint", ["Zoom"])
}

test "a copied block is saved with the names that it has reached" {
  with_copies = `{"blocks":[{"handler":"a","kind":"*"},{"handler":"b","kind":"*"},`
    + `{"handler":"c","kind":"*"}],"defaults":[],"seen":[],`
    + `"copies":[[{"handler":"a","kind":"*"},["b","c"]],[{"handler":"b","kind":"*"},["c"]]]}`

  var preferences = Preferences.new()
  preferences.block(Block { handler: "a" })
  preferences.rename_handler("a", "b")
  preferences.rename_handler("b", "c")
  expect json.encode(preferences) == with_copies

  preferences = json.decode_saved<Preferences>(with_copies)
  preferences.unblock(Block { handler: "c" })
  expect json.encode(preferences) == json.encode(Preferences.new())
}

test "any names read back as they were" (blocks: List<Block>, defaults: List<(Purpose, Handler)>) {
  var catalog = Catalog.new(), preferences = Preferences.new()
  for (purpose, handler) in defaults {
    catalog.register(handler, purpose.action, purpose.kind)
    set_default(catalog, edit preferences, purpose.action, purpose.kind, handler)
  }

  for block in blocks { preferences.block(block) }
  restored = reloaded(preferences)
  expect restored.blocks == preferences.blocks and restored.defaults == preferences.defaults
  expect json.encode(restored) == json.encode(preferences)
}

test "a damaged file is refused, and isn't read as having no blocks" {
  damaged = each(
    saved.replace("blocks", "blacks"),
    saved.replace(`"defaults"`, `"blocks":[],"defaults"`),
    `{"blocks":null,"defaults":[],"seen":[]}`,
    `{"defaults":[],"seen":[]}`,
    "",
    "\{}",
  )

  expect json.decode_saved<Preferences>(damaged) fails json.Error { .. }
}
