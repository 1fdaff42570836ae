// Which kinds of content are special cases of which others. A kind may have several parents, as an
// SVG file is both an image and XML.
import graph
import ./names { Kind, any_kind }

pub type Hierarchy { parents: Map<Kind, List<Kind>> = Map() }

// Two kinds can't each fall under the other, since neither's default could then take precedence.
pub data Cycle { kind: Kind, parent: Kind }

Cycle is Shown {
  fn text(self) -> Text {
    "{@kind} can't fall under {@parent}, which already falls under it"
  }
}

pub fn Hierarchy.new() -> Hierarchy { Hierarchy {} }

// Declares that a kind is a special case of another. Neither has to have been mentioned before.
pub fn Hierarchy.add_parent(edit self, kind: Kind, parent: Kind) fails Cycle {
  if @reachable_from(parent).has(kind) { fail Cycle { kind, parent } }
  @parents.get_or_insert(kind, []).push_unique(parent)
}

// Returns the kind and all that it falls under, nearest first. Each kind comes before its own
// parents, and equally near ones are in the order that they were declared.
pub fn Hierarchy.lineage(self, kind: Kind) -> List<Kind> {
  kinds = @reachable_from(kind).into_list()
  distances = @longest_distances(kind, kinds)
  kinds.sorted_by(each => distances[each])
}

fn Hierarchy.parents_of(self, kind: Kind) -> List<Kind> {
  if kind == any_kind { return [] }
  declared = @parents.get(kind) else return [any_kind]
  declared + [any_kind]
}

fn Hierarchy.reachable_from(self, kind: Kind) -> Set<Kind> {
  graph.reachable([kind], each => @parents_of(each))
}

// Counts the steps from start to each of the kinds that it reaches. With shortest paths, a shortcut
// to a broad kind would put that ahead of a narrower one.
fn Hierarchy.longest_distances(self, start: Kind, kinds: [Kind]) -> Map<Kind, Int> {
  var children_left = Map<Kind, Int>()
  for kind in kinds {
    for parent in @parents_of(kind) { children_left.increment(parent) }
  }

  var distances = Map<Kind, Int>(), level: List<Kind> = [start]
  for distance in 0..kinds.size {
    var next_level = List<Kind>()
    for kind in level {
      distances[kind] = distance
      for parent in @parents_of(kind) {
        children_left[parent] -= 1
        if children_left[parent] == 0 { next_level.push(parent) }
      }
    }

    level = next_level
  }

  distances
}
