import json
import opener { Block, Preferences, resolve, set_default }
import ./desk { installed, question_in }

// People's files look like this, so later versions have to go on reading it.
const saved: Text = `{"blocks":[{"handler":"adware","kind":"*"},`
  + `{"handler":"notes","action":"view","kind":"png"}],`
  + `"defaults":[[{"action":"view","kind":"image"},"paint"]],`
  + `"seen":[[{"action":"view","kind":"image"},["gallery","paint"]]]}`

test "preferences are written as JSON" {
  var preferences = Preferences.new()
  preferences.block(Block { handler: "adware" })
  preferences.block(Block { handler: "notes", action: "view", kind: "png" })
  set_default(installed(), edit preferences, "view", "image", "paint")
  expect json.encode(preferences) == saved
}

test "defaults, blocks and seen rivals survive a restart" {
  preferences = json.decode_saved<Preferences>(saved)
  var catalog = installed()
  catalog.register("adware", "view", "png")
  expect resolve(catalog, preferences, "view", ["png"]) is :handler("paint")

  catalog.register("zoom", "view", "png")
  question = question_in(resolve(catalog, preferences, "view", ["png"]))
  expect question.reason == :new_rivals("paint", ["zoom"])
}

test "a damaged file is refused, and isn't read as having no blocks" {
  damaged = each(saved.replace("blocks", "blacks"), `{"defaults":[],"seen":[]}`, "", "\{}")
  expect json.decode_saved<Preferences>(damaged) fails json.Error { .. }
}
