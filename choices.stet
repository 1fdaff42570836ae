// Checks what a person has chosen, and remembers it.
import ./catalog { Catalog }
import ./names { Action, Handler, Kind }
import ./preferences { Preferences }
import ./verdicts { candidates }

// Why a choice wasn't accepted. Nothing has been remembered.
pub type Refusal = unavailable(Handler)

Refusal is Shown {
  fn text(self) -> Text {
    match self {
      :unavailable(handler) => "{handler} is blocked, or isn't registered for that"
    }
  }
}

pub fn set_default(
  catalog: Catalog,
  edit preferences: Preferences,
  action: Action,
  kind: Kind,
  handler: Handler,
) fails Refusal {
  options = candidates(catalog, preferences, action, kind)
  if not options.has(handler) { fail :unavailable(handler) }
  preferences.record_offer(options.keys(), action, kind, catalog.lineage(kind))
  preferences.set_default(action, kind, handler)
}
