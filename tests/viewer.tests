// A shorthand for tests that follow one person through several steps.
import opener { Catalog, Decision, Handler, Kind, Narrower, Preferences, Question, Scope }
import ./desk { installed, question_in, reloaded }

// Someone who only ever views things.
pub data Viewer { catalog: Catalog = Catalog.new(), preferences: Preferences = Preferences.new() }

pub fn Viewer.new() -> Viewer { Viewer { catalog: installed() } }

pub fn Viewer.declare(edit self, kind: Kind, parents: [Kind]) {
  for parent in parents { @catalog.add_parent(kind, parent) }
}

pub fn Viewer.register(edit self, handler: Handler, kind: Kind) {
  @catalog.register(handler, "view", kind)
}

// The catalog's half of an update, for a handler that views images.
pub fn Viewer.reinstall(edit self, old_name: Handler, new_name: Handler) {
  @catalog.unregister(old_name)
  @register(new_name, "image")
}

pub fn Viewer.update(edit self, old_name: Handler, new_name: Handler) {
  @reinstall(old_name, new_name)
  @preferences.rename_handler(old_name, new_name)
}

pub fn Viewer.restart(edit self) { @preferences = reloaded(@preferences) }

// Each test that calls this runs with a restart there, and without one.
pub fn Viewer.maybe_restart(edit self) {
  if each(true, false) { @restart() }
}

pub fn Viewer.set(edit self, kind: Kind, handler: Handler) {
  opener.set_default(@catalog, edit @preferences, "view", kind, handler)
}

pub fn Viewer.open(self, selection: [Kind]) -> Decision {
  opener.resolve(@catalog, @preferences, "view", selection)
}

pub fn Viewer.menu(self, selection: [Kind]) -> Question {
  question_in(opener.offer(@catalog, @preferences, "view", selection))
}

pub fn Viewer.answer(
  edit self,
  question: Question,
  handler: Handler,
  scope: Scope,
) -> ignorable Decision {
  opener.answer(@catalog, edit @preferences, question, handler, scope)
}

pub fn Viewer.answer_broadly(
  edit self,
  question: Question,
  handler: Handler,
  covering: Kind,
  narrower: Narrower,
) -> ignorable Decision {
  opener.answer_broadly(@catalog, edit @preferences, question, handler, covering, narrower)
}

pub fn Viewer.covering_kinds(self, question: Question, handler: Handler) -> List<Kind> {
  opener.covering_kinds(@catalog, @preferences, question, handler)
}

pub fn Viewer.defaults_under(self, question: Question, kind: Kind) -> Text {
  opener.narrower_defaults(@catalog, @preferences, question, kind)
    .map(narrower => "{narrower.kind}: {narrower.handler}")
    .join(", ")
}

// All that are stored.
pub fn Viewer.defaults(self) -> Text {
  @preferences.defaults.map((purpose, handler) => "{purpose.kind}: {handler}").sorted().join(", ")
}
