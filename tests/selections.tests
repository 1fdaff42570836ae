import opener { Block, Kind, Preferences, Split, resolve }
import ./desk { installed, question_in }
import ./viewer { Viewer }

test "the only handler for some items takes them all" {
  expect resolve(installed(), Preferences.new(), "view", ["text", "text"]) is :handler("Notes")
}

test "a selection is unhandled if nothing can take any of it" {
  expect resolve(installed(), Preferences.new(), "view", ["zip", "iso"]) is :unhandled
  expect resolve(installed(), Preferences.new(), "print", ["text"]) is :unhandled
  expect resolve(installed(), Preferences.new(), "view", []) is :unhandled
}

test "a mixed selection is split, and each handler appears once" {
  var preferences = Preferences.new()
  preferences.block(Block { handler: "Gallery" })
  decision = resolve(installed(), preferences, "view", ["png", "text", "zip", "gif", "png"])
  expect decision is :split(split)
    and split.assigned.into_list() == [("Paint", [0, 3, 4]), ("Notes", [1])]
    and split.unhandled == [2]
}

test "one handler isn't said to take everything if an item is left over" {
  expect resolve(installed(), Preferences.new(), "view", ["zip", "text"]) is :split(split)
    and split == Split { assigned: Map.of_pairs([("Notes", [1])]), unhandled: [0] }
}

test "kinds with the same options share a question" {
  selection: List<Kind> = ["text", "png", "gif", "png"]
  question = question_in(resolve(installed(), Preferences.new(), "view", selection))
  expect question.reason == :no_default and question.options == ["Gallery", "Paint"]
  expect question.items == [1, 2, 3] and question.kinds == ["png", "gif"]
}

test "a kind with another option waits for a question of its own" {
  var catalog = installed()
  catalog.register("Player", "view", "gif")
  question = question_in(resolve(catalog, Preferences.new(), "view", ["gif", "png"]))
  expect question.items == [0] and question.options == ["Player", "Gallery", "Paint"]
}

test "a shared question is ranked by all of its kinds, and not just the first" {
  var catalog = installed()
  catalog.register("Paint", "view", "png")
  catalog.register("Paint", "view", "gif")
  question = question_in(resolve(catalog, Preferences.new(), "view", ["image", "png", "gif"]))
  expect question.options == ["Paint", "Gallery"]
}

test "a tie between a question's kinds goes by name, whichever kind comes first" {
  var viewer = Viewer.new()
  viewer.register("Paint", "png")
  viewer.register("Gallery", "gif")
  expect question_in(viewer.open(["png"])).options == ["Paint", "Gallery"]

  selection: List<Kind> = each(["png", "gif"], ["gif", "png"])
  question = question_in(viewer.open(selection))
  expect question.kinds == selection and question.options == ["Gallery", "Paint"]
}
