// What the tests in this folder share. They use the package as another program would.
import json
import opener { Catalog, Decision, Kind, Preferences, Question }

// Two handlers can view any image, and one can view text.
pub fn installed() -> Catalog {
  var catalog = Catalog.new()
  for kind in [Kind("png"), "gif", "jpeg"] { catalog.add_parent(kind, "image") }
  catalog.register("Gallery", "view", "image")
  catalog.register("Paint", "view", "image")
  catalog.register("Notes", "view", "text")
  catalog
}

// Saves preferences and loads them again, as a host would across a restart.
pub fn reloaded(preferences: Preferences) -> Preferences {
  json.decode_saved<Preferences>(json.encode(preferences))
}

pub fn question_in(decision: Decision) -> Question {
  :ask(question) = decision else panic("expected a question")
  question
}
