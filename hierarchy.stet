// Which kinds of content are special cases of which others. A kind may have several parents, as an
// SVG file is both an image and XML.
part proofs/ancestry

import graph
import ./names { Kind, any_kind }

type Parents = Map<Kind, List<Kind>>

pub type Hierarchy { parents: Parents = Map() }
  claim not @parents.has(any_kind)
  claim has_no_cycle(@parents)

// Two kinds can't each fall under the other, since neither's default could then take precedence.
pub data Cycle { kind: Kind, parent: Kind }

Cycle is Shown {
  fn text(self) -> Text {
    "{@kind} can't fall under {@parent}, which already falls under it"
  }
}

pub fn Hierarchy.new() -> Hierarchy {
  claim every kind: Kind, parent: Kind { not result.is_parent(kind, parent) }

  Hierarchy {}
}

// Declares that a kind is a special case of another. Neither has to have been mentioned before.
pub fn Hierarchy.add_parent(edit self, kind: Kind, parent: Kind) fails Cycle {
  claim fails == (old self).falls_under(parent, kind)
  claim if fails { identical(self, old self) }
  claim if succeeds { @has_only_added(old self, kind, parent) }

  if kind == any_kind or @reachable_from(parent).has(kind) { fail Cycle { kind, parent } }
  if parent == any_kind { return }  // That's implied, and storing it would move it up the lineage.
  @parents.get_or_insert(kind, []).push_unique(parent)
  proof new_link_makes_no_cycle(old @parents, @parents, kind, parent)
}

// Returns the kind and all that it falls under, nearest first. Each kind comes before its own
// parents, and equally near ones are in the order that they were declared.
pub fn Hierarchy.lineage(self, kind: Kind) -> List<Kind> {
  claim every other: Kind { result.has(other) == @falls_under(kind, other) }
  claim result.has(kind) and result.has(any_kind)
  claim every child in result {
    every parent: Kind {
      if @is_parent(child, parent) { result.has(parent) }
    }
  }

  reached = @reachable_from(kind)
  var kinds = reached.keys()
  distances = @longest_distances(kind, kinds)
  kinds.sort_by(each => distances[each])
  prove every each: Kind { kinds.has(each) == reached.has(each) }
  kinds.push_unique(any_kind)
  kinds
}

fn Hierarchy.parents_of(self, kind: Kind) -> List<Kind> { @parents.get(kind) else [] }

fn Hierarchy.reachable_from(self, kind: Kind) -> Set<Kind> {
  claim every other: Kind { result.has(other) == leads_to(@parents, kind, other) }
  claim result.has(kind)
  claim every child in result {
    every parent: Kind {
      if @is_parent(child, parent) { result.has(parent) }
    }
  }

  reached = graph.reachable([kind], each => @parents_of(each))
  prove every child in reached.keys() {
    every parent: Kind {
      if is_link(@parents, child, parent) { @parents_of(child).has(parent) and reached.has(parent) }
    }
  }

  proof search_finds_only_ancestors(@parents, kind, reached.keys(), reached.size)
  proof closed_list_has_every_ancestor(@parents, kind, reached.keys())
  reached
}

// Counts the steps from start to each of the kinds that it reaches. With shortest paths, a shortcut
// to a broad kind would put that ahead of a narrower one.
fn Hierarchy.longest_distances(self, start: Kind, kinds: [Kind]) -> Map<Kind, Int> {
  var children_left = Map<Kind, Int>()
  for kind in kinds {
    for parent in @parents_of(kind) { children_left.increment(parent) }
  }

  var distances = Map<Kind, Int>(), level: List<Kind> = [start]
  for distance in 0..kinds.size {
    var next_level = List<Kind>()
    for kind in level {
      distances[kind] = distance
      for parent in @parents_of(kind) {
        children_left[parent] -= 1
        if children_left[parent] == 0 { next_level.push(parent) }
      }
    }

    level = next_level
  }

  distances
}

// Whether this pair has been declared, apart from any_kind, which needs no declaring.
pub spec fn Hierarchy.is_parent(self, kind: Kind, parent: Kind) -> Bool {
  is_link(@parents, kind, parent)
}

// Whether this pair is the only one that has been declared since before.
pub spec fn Hierarchy.has_only_added(self, before: Hierarchy, kind: Kind, parent: Kind) -> Bool {
  every a: Kind, b: Kind {
    @is_parent(a, b) == (before.is_parent(a, b) or (a == kind and b == parent and b != any_kind))
  }
}

// A kind falls under itself, any_kind, and whatever a chain of declared parents leads to.
pub spec fn Hierarchy.falls_under(self, kind: Kind, other: Kind) -> Bool {
  other == any_kind or leads_to(@parents, kind, other)
}

// A spec's Int has no limit, unlike the one in `any count: Int`.
spec data Steps { count: Int }

// These take the bare Map, since a Hierarchy is already known to have no cycle.
spec fn is_link(parents: Parents, kind: Kind, parent: Kind) -> Bool {
  parents.get(kind) is some(declared) and declared.has(parent)
}

spec fn leads_to(parents: Parents, kind: Kind, other: Kind) -> Bool {
  opaque

  any steps: Steps { is_within(parents, steps.count, kind, other) }
}

spec fn is_within(parents: Parents, steps: Int, kind: Kind, other: Kind) -> Bool {
  if kind == other { return true }
  steps > 0 and any child: Kind {
    is_link(parents, child, other) and is_within(parents, steps - 1, kind, child)
  }
}

spec fn has_no_cycle(parents: Parents) -> Bool {
  opaque

  every kind: Kind, parent: Kind {
    not (is_link(parents, kind, parent) and leads_to(parents, parent, kind))
  }
}
