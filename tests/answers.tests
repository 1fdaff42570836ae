import opener { Block, Preferences, Scope, answer, offer, refresh, resolve, set_default }
import ./desk { installed, question_in }

test "always sets a default for each of the question's kinds, and once sets none" {
  catalog = installed()
  var preferences = Preferences.new()
  question = question_in(resolve(catalog, preferences, "view", ["png", "gif"]))
  expect answer(catalog, edit preferences, question, "Paint", :once) is :handler("Paint")
  expect preferences.defaults.is_empty()
  expect resolve(catalog, preferences, "view", ["png"]) is :ask(_)

  expect answer(catalog, edit preferences, question, "Paint", :always) is :handler("Paint")
  expect resolve(catalog, preferences, "view", ["gif", "png"]) is :handler("Paint")
  expect resolve(catalog, preferences, "view", ["image"]) is :ask(_)
}

test "trying a new rival once keeps the default, and none of its kinds asks about it again" {
  var catalog = installed(), preferences = Preferences.new()
  set_default(catalog, edit preferences, "view", "image", "Paint")
  catalog.register("Zoom", "view", "image")
  question = question_in(resolve(catalog, preferences, "view", ["png"]))
  expect answer(catalog, edit preferences, question, "Zoom", :once) is :handler("Zoom")
  expect resolve(catalog, preferences, "view", ["png", "gif"]) is :handler("Paint")
}

test "a rival that registers while a question is open hasn't been seen" {
  var catalog = installed(), preferences = Preferences.new()
  question = question_in(resolve(catalog, preferences, "view", ["png"]))
  catalog.register("Zoom", "view", "image")
  expect answer(catalog, edit preferences, question, "Zoom", :always) fails :not_offered("Zoom")
  expect answer(catalog, edit preferences, question, "Paint", :always) is :handler("Paint")

  next = question_in(resolve(catalog, preferences, "view", ["png"]))
  expect next.reason == :new_rivals("Paint", ["Zoom"])
}

test "an option that was blocked or removed while the question was open is refused" {
  var catalog = installed(), preferences = Preferences.new()
  question = question_in(resolve(catalog, preferences, "view", ["png", "gif"]))
  if each(true, false) {
    preferences.block(Block { handler: "Paint", kind: "gif" })
  } else {
    catalog.unregister("Paint")
  }

  scope = each(Scope.all)
  expect answer(catalog, edit preferences, question, "Paint", scope) fails :unavailable("Paint")
  expect preferences.defaults.is_empty()
}

test "a selection with two questions ends in a split that follows both answers" {
  var catalog = installed(), preferences = Preferences.new()
  catalog.register("Vim", "view", "text")
  first = question_in(resolve(catalog, preferences, "view", ["png", "zip", "text", "png"]))
  second = question_in(answer(catalog, edit preferences, first, "Paint", :once))
  expect second.items == [2]
  expect answer(catalog, edit preferences, second, "Vim", :once) is :split(split)
    and split.assigned.into_list() == [("Paint", [0, 3]), ("Vim", [2])]
    and split.unhandled == [1]
}

test "an earlier answer is asked again if its handler is blocked before the last one" {
  var catalog = installed(), preferences = Preferences.new()
  catalog.register("Vim", "view", "text")
  first = question_in(resolve(catalog, preferences, "view", ["png", "text"]))
  second = question_in(answer(catalog, edit preferences, first, "Paint", :once))
  preferences.block(Block { handler: "Paint" })
  third = question_in(answer(catalog, edit preferences, second, "Vim", :once))
  expect third.reason == :unavailable("Paint") and third.options == ["Gallery"]
}

test "when an earlier answer is asked again, the default still comes first" {
  var catalog = installed(), preferences = Preferences.new()
  catalog.register("Zoom", "view", "image")
  set_default(catalog, edit preferences, "view", "image", "Zoom")
  first = question_in(offer(catalog, preferences, "view", ["png", "text"]))
  second = question_in(answer(catalog, edit preferences, first, "Paint", :once))
  catalog.unregister("Paint")
  third = question_in(answer(catalog, edit preferences, second, "Notes", :once))
  expect third.reason == :unavailable("Paint") and third.options == ["Zoom", "Gallery"]
}

test "refreshing a question drops a blocked option, and keeps the earlier answers" {
  var catalog = installed(), preferences = Preferences.new()
  catalog.register("Vim", "view", "text")
  first = question_in(resolve(catalog, preferences, "view", ["png", "text"]))
  second = question_in(answer(catalog, edit preferences, first, "Paint", :once))
  preferences.block(Block { handler: "Vim" })
  expect refresh(catalog, preferences, second) is :split(split)
    and split.assigned.into_list() == [("Paint", [0]), ("Notes", [1])]
}

test "with questions open in two windows, the later answer wins and both offers count as seen" {
  var catalog = installed(), preferences = Preferences.new()
  older = question_in(resolve(catalog, preferences, "view", ["png"]))
  catalog.register("Zoom", "view", "png")
  newer = question_in(resolve(catalog, preferences, "view", ["png"]))
  expect answer(catalog, edit preferences, newer, "Zoom", :always) is :handler("Zoom")
  expect answer(catalog, edit preferences, older, "Paint", :always) is :handler("Paint")
  expect resolve(catalog, preferences, "view", ["png"]) is :handler("Paint")
}

test "an option is refused if its kind came under a block while the question was open" {
  var catalog = installed(), preferences = Preferences.new()
  preferences.block(Block { handler: "Paint", kind: "secret" })
  question = question_in(resolve(catalog, preferences, "view", ["png"]))
  catalog.add_parent("image", "secret")
  expect answer(catalog, edit preferences, question, "Paint", :always) fails :unavailable("Paint")
  expect refresh(catalog, preferences, question) is :handler("Gallery")
}

test "a rival that a new parent brings while a question is open hasn't been seen" {
  var catalog = installed(), preferences = Preferences.new()
  question = question_in(resolve(catalog, preferences, "view", ["png"]))
  catalog.add_parent("png", "text")
  expect answer(catalog, edit preferences, question, "Paint", :always) is :handler("Paint")

  next = question_in(resolve(catalog, preferences, "view", ["png"]))
  expect next.reason == :new_rivals("Paint", ["Notes"])
}

test "a host that knows just two scopes and two refusals still compiles" {
  expect Scope.all.map(scope => Text(scope.name)) == ["once", "always"]

  catalog = installed()
  var preferences = Preferences.new()
  question = question_in(resolve(catalog, preferences, "view", ["png"]))
  _ = answer(catalog, edit preferences, question, "Zoom", :always) catch refusal {
    match refusal {
      :not_offered(_) => return
      :unavailable(_) => panic("Zoom was never offered")
    }
  }

  panic("Zoom should have been refused")
}
