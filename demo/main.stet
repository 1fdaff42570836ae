// A file manager in miniature. A real one would show a dialog where this one follows a script.
import json
import opener { Block, Catalog, Handler, Kind, Preferences, Question, Scope }

data File { name: Text, kind: Kind }
data Reply { handler: Handler, scope: Scope }

fn main() {
  var catalog = installed(), preferences = Preferences.new()
  cat = File { name: "cat.png", kind: "image/png" }
  logo = File { name: "logo.svg", kind: "image/svg+xml" }
  todo = File { name: "todo.txt", kind: "text" }
  backup = File { name: "backup.zip", kind: "application/zip" }

  Console.print("The first image raises a question, and the answer is remembered.")
  view(catalog, edit preferences, [cat], [Reply { handler: "Gallery", scope: :always }])
  view(catalog, edit preferences, [cat], [])

  Console.print("A mixed selection is split.")
  replies = [Reply { handler: "Notes", scope: :once }]
  view(catalog, edit preferences, [cat, logo, todo, backup], replies)

  Console.print("A new rival raises one question, even if it's only tried once.")
  catalog.register("Zoom", "view", "image")
  view(catalog, edit preferences, [cat], [Reply { handler: "Zoom", scope: :once }])
  view(catalog, edit preferences, [cat], [])

  Console.print("After a restart, the default is blocked.")
  preferences = json.decode_saved<Preferences>(json.encode(preferences))
  preferences.block(Block { handler: "Gallery" })
  view(catalog, edit preferences, [cat], [Reply { handler: "Paint", scope: :always }])

  Console.print("One answer settles all images, even a format that was never opened.")
  view_for_all(
    catalog,
    edit preferences,
    File { name: "wave.gif", kind: "image/gif" },
    "Zoom",
    "image",
  )
  view(catalog, edit preferences, [cat, File { name: "dog.jpg", kind: "image/jpeg" }], [])
}

fn installed() -> Catalog {
  var catalog = Catalog.new()
  catalog.add_parent("image/png", "image")
  catalog.add_parent("image/gif", "image")
  catalog.add_parent("image/jpeg", "image")
  catalog.add_parent("image/svg+xml", "image")
  catalog.add_parent("image/svg+xml", "text")
  catalog.register("Gallery", "view", "image", priority: 1)
  catalog.register("Paint", "view", "image")
  catalog.register("Notes", "view", "text")
  catalog
}

fn view(catalog: Catalog, edit preferences: Preferences, files: [File], replies: [Reply]) {
  var decision = opener.resolve(catalog, preferences, "view", files.map(file => file.kind))
  var script = replies.reversed()
  loop {
    match decision {
      :handler(handler) => return Console.print("  {handler} opens {names(files)}")
      :unhandled => return Console.print("  Nothing can open {names(files)}")
      :split(split) => {
        for handler, items in split.assigned {
          Console.print("  {handler} opens {names_at(files, items)}")
        }

        for item in split.unhandled { Console.print("  Nothing can open {files[item].name}") }
        return
      }
      :ask(question) => {
        show(question, files)
        reply = script.pop() else return  // Closing the dialog opens nothing.
        Console.print("  > {reply.handler}, {reply.scope.name}")
        decision = opener.answer(catalog, edit preferences, question, reply.handler, reply.scope)
      }
    }
  }
}

// The person picks a handler, then a kind to use it for, and agrees to replace what's under that.
fn view_for_all(
  catalog: Catalog,
  edit preferences: Preferences,
  file: File,
  pick: Handler,
  covering: Kind,
) {
  :ask(question) = opener.resolve(catalog, preferences, "view", [file.kind]) else {
    panic("the script expects a question")
  }

  show(question, [file])
  kinds = opener.covering_kinds(catalog, preferences, question, pick).map(kind => Text(kind))
  Console.print("  > {pick}\n  For all of {kinds.join(" / ")}?\n  > {covering}")

  narrower = opener.narrower_defaults(catalog, preferences, question, covering)
    .map(other => "{other.handler} for {other.kind}")
  Console.print("  Keep or replace {narrower.join(", ")}?\n  > replace")

  decision = opener.answer_broadly(catalog, edit preferences, question, pick, covering, :replace)
  if decision is :handler(handler) { Console.print("  {handler} opens {file.name}") }
}

fn show(question: Question, files: [File]) {
  preface = match question.reason {
    :no_default | :requested => ""
    :unavailable(handler) => "{handler} isn't available. "
    :new_rivals(_, rivals) => "New: {listed(rivals)}. "
  }

  Console.print(
    "  {preface}Open {names_at(files, question.items)} with {listed(question.options)}?"
  )
}

fn listed(handlers: [Handler]) -> Text { handlers.map(handler => Text(handler)).join(" / ") }
fn names(files: [File]) -> Text { files.map(file => file.name).join(", ") }
fn names_at(files: [File], items: [Int]) -> Text { names(items.map(item => files[item])) }
