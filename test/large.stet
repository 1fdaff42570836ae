// Resolves a million items against far more kinds and handlers than a desktop has.
import opener { Block, Catalog, Handler, Kind, Preferences }

const families = 20
const kind_count = 5000
const handler_count = 2000
const item_count = 1_000_000

// Each family of kinds has a hundred handlers, each of which also registers for 50 of its kinds.
fn installed() -> Catalog {
  var catalog = Catalog.new()
  for kind in 0..kind_count { catalog.add_parent(kind_at(kind), family_of(kind)) }
  for number in 0..handler_count {
    handler = handler_at(number)
    catalog.register(handler, "view", family_of(number))
    for i in 0..50 {
      catalog.register(handler, "view", kind_at(number + i * families))
    }
  }

  catalog
}

fn kind_at(number: Int) -> Kind { Kind("kind {number}") }
fn family_of(number: Int) -> Kind { Kind("family {number % families}") }
fn handler_at(number: Int) -> Handler { Handler("handler {number}") }

fn main() {
  started = Clock.monotonic()
  catalog = installed()
  var preferences = Preferences.new()
  for number in 1000..handler_count { preferences.block(Block { handler: handler_at(number) }) }
  selection = List.filled_by(item_count, item => kind_at(item % kind_count))
  Console.print("setting up: {Clock.monotonic() - started}")

  asked = Clock.monotonic()
  var decision = opener.resolve(catalog, preferences, "view", selection), questions = 0
  while decision is :ask(question) {
    questions += 1
    handler = handler_at(question.items[0] % families)
    decision = opener.answer(catalog, edit preferences, question, handler, :always)
  }

  Console.print("{questions} questions: {Clock.monotonic() - asked}")
  if questions != families { panic("there should be one question for each family") }

  resolved = Clock.monotonic()
  again = opener.resolve(catalog, preferences, "view", selection)
  Console.print("from defaults: {Clock.monotonic() - resolved}")

  :split(split) = again else panic("the defaults should have settled it")
  for family in 0..families {
    expected = List.filled_by(item_count / families, i => i * families + family)
    if split.assigned[handler_at(family)] != expected { panic("family {family} went astray") }
  }

  single = Clock.monotonic()
  for item in 0..1000 {
    _ = opener.resolve(catalog, preferences, "view", selection[item..=item])
  }

  Console.print("one item: {(Clock.monotonic() - single) / 1000}")
  rename_handlers(preferences)
  lift_through_renames(preferences)
  replace_defaults(catalog, edit preferences, selection)
}

// Every handler gets a new name, in a copy of the preferences.
fn rename_handlers(take preferences: Preferences) {
  started = Clock.monotonic()
  for number in 0..handler_count {
    preferences.rename_handler(handler_at(number), handler_at(handler_count + number))
  }

  Console.print("a rename: {(Clock.monotonic() - started) / handler_count}")
  if preferences.blocks.size != 2000 { panic("each block should have been copied once") }
  for kind in 0..kind_count {
    handler = preferences.defaults[opener.Purpose { action: "view", kind: kind_at(kind) }]
    if handler != handler_at(handler_count + kind % families) { panic("a default was left behind") }
  }
}

// One blocked handler goes through a thousand names, in a copy of the preferences.
fn lift_through_renames(take preferences: Preferences) {
  others = preferences.blocks
  started = Clock.monotonic()
  preferences.block(Block { handler: "version 0" })
  for version in 0..1000 {
    preferences.rename_handler(Handler("version {version}"), Handler("version {version + 1}"))
  }

  preferences.unblock(Block { handler: "version 1000" })
  Console.print("1,000 renames and a lifting: {Clock.monotonic() - started}")
  if preferences.blocks != others { panic("just that handler's blocks should have been lifted") }
}

// One answer about every kind leaves a single default, in place of one for each.
fn replace_defaults(take catalog: Catalog, edit preferences: Preferences, selection: [Kind]) {
  catalog.register("hex", "view", opener.any_kind)
  :ask(question) = opener.offer(catalog, preferences, "view", selection) else {
    panic("a menu should ask")
  }

  started = Clock.monotonic()
  decision =
    opener.answer_broadly(catalog, edit preferences, question, "hex", opener.any_kind, :replace)
  Console.print("a broad answer: {Clock.monotonic() - started}")
  if decision is not :handler("hex") { panic("the pick should take everything") }
  if preferences.defaults.size != 1 { panic("every kind should have given way") }
}
