// Broad answers, such as "always, for all images", and what a dialog needs in order to offer them.
import ./catalog { Catalog }
import ./choices { refusal_for }
import ./decisions { Question }
import ./names { Handler, Kind }
import ./preferences { Preferences }
import ./verdicts { candidates }

// A default that a broad answer may keep or replace.
pub data NarrowerDefault { kind: Kind, handler: Handler }

pub fn covering_kinds(
  catalog: Catalog,
  preferences: Preferences,
  question: Question,
  handler: Handler,
) -> List<Kind> {
  if refusal_for(catalog, preferences, question, handler) is not none { return [] }
  shared_lineage(catalog, question.kinds)
    .filter(kind => candidates(catalog, preferences, question.action, kind).has(handler))
}

// Returns what all of these kinds equal or fall under, in the order of the first one's lineage.
fn shared_lineage(catalog: Catalog, kinds: [Kind]) -> List<Kind> {
  var shared = Set.of(catalog.lineage(kinds[0]))
  for kind in kinds { shared.retain_all(Set.of(catalog.lineage(kind))) }
  shared.keys()
}

pub fn narrower_defaults(
  catalog: Catalog,
  preferences: Preferences,
  question: Question,
  broader: Kind,
) -> List<NarrowerDefault> {
  asked = Set.of(question.kinds)
  var found = List<NarrowerDefault>()
  for purpose, handler in preferences.defaults {
    kind = purpose.kind
    if purpose.action != question.action or kind == broader or asked.has(kind) { continue }
    if catalog.lineage(kind).has(broader) { found.push(NarrowerDefault { kind, handler }) }
  }

  found.sorted_by(narrower => narrower.kind)
}
