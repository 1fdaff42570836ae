import opener { Block, Preferences, answer, any_kind, offer, resolve, set_default }
import ./desk { installed, question_in }
import ./viewer { Viewer }

test "a menu leads with the default, and choosing another once leaves it in place" {
  catalog = installed()
  var preferences = Preferences.new()
  set_default(catalog, edit preferences, "view", "image", "Paint")
  menu = question_in(offer(catalog, preferences, "view", ["png"]))
  expect menu.reason == :requested and menu.options == ["Paint", "Gallery"]
  expect answer(catalog, edit preferences, menu, "Gallery", :once) is :handler("Gallery")
  expect resolve(catalog, preferences, "view", ["png"]) is :handler("Paint")
}

test "a menu leaves out a blocked default, and is shown even for one handler" {
  catalog = installed()
  var preferences = Preferences.new()
  set_default(catalog, edit preferences, "view", "image", "Paint")
  preferences.block(Block { handler: "Paint" })
  expect question_in(offer(catalog, preferences, "view", ["png"])).options == ["Gallery"]
  expect offer(catalog, preferences, "view", ["zip"]) is :unhandled
}

test "a menu for mixed items has the handlers that can take them all" {
  var catalog = installed()
  catalog.register("Hex", "view", any_kind)
  catalog.register("Paint", "view", "text")
  menu = question_in(offer(catalog, Preferences.new(), "view", ["png", "text"]))
  expect menu.items == [0, 1] and menu.options == ["Paint", "Hex"]
}

test "if no handler can take them all, the rest get a menu of their own" {
  catalog = installed()
  var preferences = Preferences.new()
  first = question_in(offer(catalog, preferences, "view", ["png", "text", "gif", "zip"]))
  expect first.items == [0, 2]

  second = question_in(answer(catalog, edit preferences, first, "Paint", :once))
  expect second.items == [1] and second.options == ["Notes"]
  expect answer(catalog, edit preferences, second, "Notes", :once) is :split(split)
    and split.unhandled == [3]
}

test "a handler that a menu left out hasn't been seen" {
  var catalog = installed(), preferences = Preferences.new()
  catalog.register("Paint", "view", "text")
  menu = question_in(offer(catalog, preferences, "view", ["png", "text"]))
  expect answer(catalog, edit preferences, menu, "Paint", :always) is :handler("Paint")

  question = question_in(resolve(catalog, preferences, "view", ["png"]))
  expect question.reason == :new_rivals("Paint", ["Gallery"])
}

test "an item is unhandled, with no more questions, if its pick is gone and nothing is left" {
  var viewer = Viewer.new()
  second = question_in(viewer.answer(viewer.menu(["text", "png"]), "Notes", :once))
  viewer.catalog.unregister("Notes")
  expect viewer.answer(second, "Paint", :once) is :split(split)
    and split.assigned.into_list() == [("Paint", [1])]
    and split.unhandled == [0]
}
