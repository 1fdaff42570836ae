import opener { Block, Preferences, Scope, answer, offer, refresh, resolve, set_default }
import ./desk { installed, question_in }

test "always sets a default for each of the question's kinds, and once sets none" {
  catalog = installed()
  var preferences = Preferences.new()
  question = question_in(resolve(catalog, preferences, "view", ["png", "gif"]))
  expect answer(catalog, edit preferences, question, "paint", :once) is :handler("paint")
  expect preferences.defaults.is_empty()
  expect resolve(catalog, preferences, "view", ["png"]) is :ask(_)

  expect answer(catalog, edit preferences, question, "paint", :always) is :handler("paint")
  expect resolve(catalog, preferences, "view", ["gif", "png"]) is :handler("paint")
  expect resolve(catalog, preferences, "view", ["image"]) is :ask(_)
}

test "trying a new rival once keeps the default, and none of its kinds asks about it again" {
  var catalog = installed(), preferences = Preferences.new()
  set_default(catalog, edit preferences, "view", "image", "paint")
  catalog.register("zoom", "view", "image")
  question = question_in(resolve(catalog, preferences, "view", ["png"]))
  expect answer(catalog, edit preferences, question, "zoom", :once) is :handler("zoom")
  expect resolve(catalog, preferences, "view", ["png", "gif"]) is :handler("paint")
}

test "a rival that registers while a question is open hasn't been seen" {
  var catalog = installed(), preferences = Preferences.new()
  question = question_in(resolve(catalog, preferences, "view", ["png"]))
  catalog.register("zoom", "view", "image")
  expect answer(catalog, edit preferences, question, "zoom", :always) fails :not_offered("zoom")
  expect answer(catalog, edit preferences, question, "paint", :always) is :handler("paint")

  next = question_in(resolve(catalog, preferences, "view", ["png"]))
  expect next.reason == :new_rivals("paint", ["zoom"])
}

test "an option that was blocked or removed while the question was open is refused" {
  var catalog = installed(), preferences = Preferences.new()
  question = question_in(resolve(catalog, preferences, "view", ["png", "gif"]))
  if each(true, false) {
    preferences.block(Block { handler: "paint", kind: "gif" })
  } else {
    catalog.unregister("paint")
  }

  scope = each(Scope.all)
  expect answer(catalog, edit preferences, question, "paint", scope) fails :unavailable("paint")
  expect preferences.defaults.is_empty()
}

test "a selection with two questions ends in a split that follows both answers" {
  var catalog = installed(), preferences = Preferences.new()
  catalog.register("vim", "view", "text")
  first = question_in(resolve(catalog, preferences, "view", ["png", "zip", "text", "png"]))
  second = question_in(answer(catalog, edit preferences, first, "paint", :once))
  expect second.items == [2]
  expect answer(catalog, edit preferences, second, "vim", :once) is :split(split)
    and split.assigned.into_list() == [("paint", [0, 3]), ("vim", [2])]
    and split.unhandled == [1]
}

test "an earlier answer is asked again if its handler is blocked before the last one" {
  var catalog = installed(), preferences = Preferences.new()
  catalog.register("vim", "view", "text")
  first = question_in(resolve(catalog, preferences, "view", ["png", "text"]))
  second = question_in(answer(catalog, edit preferences, first, "paint", :once))
  preferences.block(Block { handler: "paint" })
  third = question_in(answer(catalog, edit preferences, second, "vim", :once))
  expect third.reason == :unavailable("paint") and third.options == ["gallery"]
}

test "when an earlier answer is asked again, the default still comes first" {
  var catalog = installed(), preferences = Preferences.new()
  catalog.register("zoom", "view", "image")
  set_default(catalog, edit preferences, "view", "image", "zoom")
  first = question_in(offer(catalog, preferences, "view", ["png", "text"]))
  second = question_in(answer(catalog, edit preferences, first, "paint", :once))
  catalog.unregister("paint")
  third = question_in(answer(catalog, edit preferences, second, "notes", :once))
  expect third.reason == :unavailable("paint") and third.options == ["zoom", "gallery"]
}

test "refreshing a question drops a blocked option, and keeps the earlier answers" {
  var catalog = installed(), preferences = Preferences.new()
  catalog.register("vim", "view", "text")
  first = question_in(resolve(catalog, preferences, "view", ["png", "text"]))
  second = question_in(answer(catalog, edit preferences, first, "paint", :once))
  preferences.block(Block { handler: "vim" })
  expect refresh(catalog, preferences, second) is :split(split)
    and split.assigned.into_list() == [("paint", [0]), ("notes", [1])]
}

test "with questions open in two windows, the later answer wins and both offers count as seen" {
  var catalog = installed(), preferences = Preferences.new()
  older = question_in(resolve(catalog, preferences, "view", ["png"]))
  catalog.register("zoom", "view", "png")
  newer = question_in(resolve(catalog, preferences, "view", ["png"]))
  expect answer(catalog, edit preferences, newer, "zoom", :always) is :handler("zoom")
  expect answer(catalog, edit preferences, older, "paint", :always) is :handler("paint")
  expect resolve(catalog, preferences, "view", ["png"]) is :handler("paint")
}

test "an option is refused if its kind came under a block while the question was open" {
  var catalog = installed(), preferences = Preferences.new()
  preferences.block(Block { handler: "paint", kind: "secret" })
  question = question_in(resolve(catalog, preferences, "view", ["png"]))
  catalog.add_parent("image", "secret")
  expect answer(catalog, edit preferences, question, "paint", :always) fails :unavailable("paint")
  expect refresh(catalog, preferences, question) is :handler("gallery")
}

test "a rival that a new parent brings while a question is open hasn't been seen" {
  var catalog = installed(), preferences = Preferences.new()
  question = question_in(resolve(catalog, preferences, "view", ["png"]))
  catalog.add_parent("png", "text")
  expect answer(catalog, edit preferences, question, "paint", :always) is :handler("paint")

  next = question_in(resolve(catalog, preferences, "view", ["png"]))
  expect next.reason == :new_rivals("paint", ["notes"])
}

test "a host that knows just two scopes and two refusals still compiles" {
  expect Scope.all.map(scope => Text(scope.name)) == ["once", "always"]

  catalog = installed()
  var preferences = Preferences.new()
  question = question_in(resolve(catalog, preferences, "view", ["png"]))
  _ = answer(catalog, edit preferences, question, "zoom", :always) catch refusal {
    match refusal {
      :not_offered(_) => return
      :unavailable(_) => panic("zoom was never offered")
    }
  }

  panic("zoom should have been refused")
}
