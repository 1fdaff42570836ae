// What the tests in this folder share. They use the package as another program would.
import opener { Catalog, Decision, Question }

// Two handlers can view any image, and one can view text.
pub fn installed() -> Catalog {
  var catalog = Catalog.new()
  catalog.add_parent("png", "image")
  catalog.add_parent("gif", "image")
  catalog.register("gallery", "view", "image")
  catalog.register("paint", "view", "image")
  catalog.register("notes", "view", "text")
  catalog
}

pub fn question_in(decision: Decision) -> Question {
  :ask(question) = decision else panic("expected a question")
  question
}
