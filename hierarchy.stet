// Which kinds of content are special cases of which others. A kind may have several parents, as an
// SVG file is both an image and XML.
part proofs/ancestry, proofs/distances

import graph
import ./names { Kind, any_kind }

type Parents = Map<Kind, List<Kind>>

pub type Hierarchy { parents: Parents = Map() }
  claim not @parents.has(any_kind)
  claim has_no_cycle(@parents)

// Two kinds can't each fall under the other, since neither's default could then take precedence.
pub data Cycle { kind: Kind, parent: Kind }

Cycle is Shown {
  fn text(self) -> Text {
    "{@kind} can't fall under {@parent}, which already falls under it"
  }
}

pub fn Hierarchy.new() -> Hierarchy {
  claim every kind: Kind, parent: Kind { not result.is_parent(kind, parent) }

  Hierarchy {}
}

// Declares that a kind is a special case of another. Neither has to have been mentioned before.
pub fn Hierarchy.add_parent(edit self, kind: Kind, parent: Kind) fails Cycle {
  claim fails == (old self).falls_under(parent, kind)
  claim if fails { identical(self, old self) }
  claim if succeeds { @has_only_added(old self, kind, parent) }

  if kind == any_kind or @reachable_from(parent).has(kind) { fail Cycle { kind, parent } }
  if parent == any_kind { return }  // That's implied, and storing it would move it up the lineage.
  @parents.get_or_insert(kind, []).push_unique(parent)
  proof new_link_makes_no_cycle(old @parents, @parents, kind, parent)
}

// Returns the kind and all that it falls under, nearest first. Each kind comes before its own
// parents. A tie goes to the shortest chain, and then to the parent that was declared first.
pub fn Hierarchy.lineage(self, kind: Kind) -> List<Kind> {
  claim every other: Kind { result.has(other) == @falls_under(kind, other) }
  claim result.has(kind) and result.has(any_kind)
  claim every child in result {
    every parent: Kind {
      if @is_parent(child, parent) { result.has(parent) }
    }
  }

  claim result[0] == kind
  claim every i, child in result {
    every j, parent in result {
      if @is_parent(child, parent) { i < j }
    }
  }

  reached = @reachable_from(kind)
  var kinds = reached.keys()
  distances = @longest_distances(kind, kinds)
  kinds.sort_by(each => distances[each])
  prove kinds.size < 2 or every each in kinds { distances.has(each) }
  prove kinds.size < 2 or every i in 0..kinds.size {
    every j in 0..i { distances[kinds[j]] <= distances[kinds[i]] }
  }

  prove every each: Kind { kinds.has(each) == reached.has(each) }
  prove every child in kinds { not @is_parent(child, kinds[0]) }
  prove reached.has(kinds[0])
  prove kinds[0] == kind
  kinds.push_unique(any_kind)
  kinds
}

// Any other kind falls under any_kind alone.
pub fn Hierarchy.kinds_with_parents(self) -> List<Kind> {
  claim not result.has(any_kind)
  claim every kind: Kind, other: Kind {
    if @falls_under(kind, other) { result.has(kind) or other == kind or other == any_kind }
  }

  prove every kind: Kind, other: Kind {
    if not @parents.has(kind) and leads_to(@parents, kind, other) { other == kind }
  } by {
    closed_list_has_every_ancestor(@parents, kind, [kind])
  }

  @parents.keys()
}

fn Hierarchy.parents_of(self, kind: Kind) -> List<Kind> { @parents.get(kind) else [] }

fn Hierarchy.reachable_from(self, kind: Kind) -> Set<Kind> {
  claim every other: Kind { result.has(other) == leads_to(@parents, kind, other) }
  claim result.has(kind)
  claim every child in result {
    every parent: Kind {
      if @is_parent(child, parent) { result.has(parent) }
    }
  }

  claim every other in result {
    other == kind or any child in result { @is_parent(child, other) }
  }

  reached = graph.reachable([kind], each => @parents_of(each))
  prove every child in reached.keys() {
    every parent: Kind {
      if is_link(@parents, child, parent) { @parents_of(child).has(parent) and reached.has(parent) }
    }
  }

  proof search_finds_only_ancestors(@parents, kind, reached.keys(), reached.size)
  proof closed_list_has_every_ancestor(@parents, kind, reached.keys())
  reached
}

// Counts the steps from start to each of the kinds that it reaches. With shortest paths, a shortcut
// to a broad kind would put that ahead of a narrower one.
fn Hierarchy.longest_distances(self, start: Kind, kinds: [Kind]) -> Map<Kind, Int> {
  proved require every kind: Kind { kinds.count_of(kind) <= 1 }
  proved require kinds.has(start) and is_closed(@parents, kinds)
  proved require every kind in kinds { not is_link(@parents, kind, start) }
  claim puts_children_first(@parents, kinds, result)

  var children_left = @child_counts(kinds)
  var distances = Map<Kind, Int>(), level: List<Kind> = [start]
  spec var waiting = kinds
  for distance in 0..kinds.size {
    invariant is_waiting(waiting, kinds, distances)
    invariant counts_links(children_left, @parents, waiting)
    invariant puts_children_first(@parents, kinds, distances)
    invariant every _, steps in distances { steps < distance }
    invariant is_ready(level, [], waiting, children_left)

    var next_level = List<Kind>()
    for at, kind in level {
      invariant is_waiting(waiting, kinds, distances)
      invariant counts_links(children_left, @parents, waiting)
      invariant puts_children_first(@parents, kinds, distances)
      invariant every _, steps in distances { steps <= distance }
      invariant is_ready(level[at..], next_level, waiting, children_left)
      invariant every ready in level {
        has_nearer_children(@parents, kinds, distances, ready, distance)
      }

      prove level[at..].count_of(kind) > 0 and waiting.has(kind) and not distances.has(kind)
      proof stops_waiting(@parents, waiting, kind)
      spec waiting = all_but(waiting, kind)
      distances[kind] = distance
      @release_parents(kind, edit children_left, edit next_level)
    }

    level = next_level
  }

  distances
}

// Counts how many of these kinds each parent has directly under it.
fn Hierarchy.child_counts(self, kinds: [Kind]) -> Map<Kind, Int> {
  claim counts_links(result, @parents, kinds)

  var counts = Map<Kind, Int>()
  for at, kind in kinds {
    invariant counts_links(counts, @parents, kinds[..at])

    spec before = counts
    for i, parent in @parents_of(kind) {
      invariant every other: Kind {
        count_in(counts, other)
          == count_in(before, other) + declared(@parents, kind)[..i].count_of(other)
      }

      counts.get_or_insert(parent, 0) += 1
    }
  }

  counts
}

// Takes a kind off its parents' counts, and adds those that it was the last child of to ready.
fn Hierarchy.release_parents(
  self,
  kind: Kind,
  edit children_left: Map<Kind, Int>,
  edit ready: List<Kind>,
) {
  spec parents = declared(@parents, kind)
  proved require every other: Kind { count_in(children_left, other) >= parents.count_of(other) }
  claim every other: Kind {
    count_in(children_left, other) == count_in(old children_left, other) - parents.count_of(other)
  }

  claim every other: Kind {
    is_released = parents.has(other) and count_in(children_left, other) == 0
    ready.count_of(other) == (old ready).count_of(other) + if is_released { 1 } else { 0 }
  }

  for at, parent in @parents_of(kind) {
    invariant every other: Kind {
      count_in(children_left, other)
        == count_in(old children_left, other) - parents[..at].count_of(other)
    }

    invariant every other: Kind {
      is_released = parents[..at].has(other) and count_in(children_left, other) == 0
      ready.count_of(other) == (old ready).count_of(other) + if is_released { 1 } else { 0 }
    }

    children_left[parent] -= 1
    if children_left[parent] == 0 { ready.push(parent) }
  }
}

// Whether this pair has been declared, apart from any_kind, which needs no declaring.
pub spec fn Hierarchy.is_parent(self, kind: Kind, parent: Kind) -> Bool {
  is_link(@parents, kind, parent)
}

// Whether this pair is the only one that has been declared since before.
pub spec fn Hierarchy.has_only_added(self, before: Hierarchy, kind: Kind, parent: Kind) -> Bool {
  every a: Kind, b: Kind {
    @is_parent(a, b) == (before.is_parent(a, b) or (a == kind and b == parent and b != any_kind))
  }
}

// A kind falls under itself, any_kind, and whatever a chain of declared parents leads to.
pub spec fn Hierarchy.falls_under(self, kind: Kind, other: Kind) -> Bool {
  other == any_kind or leads_to(@parents, kind, other)
}

// A spec's Int has no limit, unlike the one in `any count: Int`.
spec data Steps { count: Int }

// These take the bare Map, since a Hierarchy is already known to have no cycle.
spec fn is_link(parents: Parents, kind: Kind, parent: Kind) -> Bool {
  parents.get(kind) is some(declared) and declared.has(parent)
}

spec fn leads_to(parents: Parents, kind: Kind, other: Kind) -> Bool {
  opaque

  any steps: Steps { is_within(parents, steps.count, kind, other) }
}

spec fn is_within(parents: Parents, steps: Int, kind: Kind, other: Kind) -> Bool {
  if kind == other { return true }
  steps > 0 and any child: Kind {
    is_link(parents, child, other) and is_within(parents, steps - 1, kind, child)
  }
}

spec fn has_no_cycle(parents: Parents) -> Bool {
  opaque

  every kind: Kind, parent: Kind {
    not (is_link(parents, kind, parent) and leads_to(parents, parent, kind))
  }
}
