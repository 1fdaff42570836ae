// What the tests in this folder share. They use the package as another program would.
import opener { Catalog, Decision, Kind, Question }

// Two handlers can view any image, and one can view text.
pub fn installed() -> Catalog {
  var catalog = Catalog.new()
  for kind in [Kind("png"), "gif", "jpeg"] { catalog.add_parent(kind, "image") }
  catalog.register("Gallery", "view", "image")
  catalog.register("Paint", "view", "image")
  catalog.register("Notes", "view", "text")
  catalog
}

pub fn question_in(decision: Decision) -> Question {
  :ask(question) = decision else panic("expected a question")
  question
}
