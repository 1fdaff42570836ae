// Terms and lemmas for the loops in longest_distances.
part of hierarchy

spec fn declared(parents: Parents, kind: Kind) -> [Kind] { parents.get(kind) else [] }

spec fn count_in(counts: Map<Kind, Int>, kind: Kind) -> Int { counts.get(kind) else 0 }

// How many links go from some kinds to a parent.
spec fn links_into(parents: Parents, kinds: [Kind], parent: Kind) -> Int {
  claim result >= 0
  claim (result == 0) == every kind in kinds { not is_link(parents, kind, parent) }

  kinds.sum(kind => declared(parents, kind).count_of(parent))
}

spec fn counts_links(counts: Map<Kind, Int>, parents: Parents, kinds: [Kind]) -> Bool {
  every parent: Kind {
    count_in(counts, parent) == links_into(parents, kinds, parent)
  }
}

spec fn has_nearer_children(
  parents: Parents,
  kinds: [Kind],
  distances: Map<Kind, Int>,
  parent: Kind,
  far: Int,
) -> Bool {
  every child in kinds {
    if is_link(parents, child, parent) { distances.get(child) is some(near) and near < far }
  }
}

// A kind only has a distance if each of its children has a shorter one.
spec fn puts_children_first(parents: Parents, kinds: [Kind], distances: Map<Kind, Int>) -> Bool {
  every parent: Kind {
    if distances.get(parent) is some(far) {
      has_nearer_children(parents, kinds, distances, parent, far)
    }
  }
}

// The kinds that are waiting are those that have no distance yet, once each.
spec fn is_waiting(waiting: [Kind], kinds: [Kind], distances: Map<Kind, Int>) -> Bool {
  every kind: Kind {
    waiting.count_of(kind) == if kinds.has(kind) and not distances.has(kind) { 1 } else { 0 }
  }
}

// A kind is only queued once, while it's waiting and none of its children is.
spec fn is_ready(
  level: [Kind],
  next_level: [Kind],
  waiting: [Kind],
  children_left: Map<Kind, Int>,
) -> Bool {
  every kind: Kind {
    queued = level.count_of(kind) + next_level.count_of(kind)
    queued == 0 or (queued == 1 and waiting.has(kind) and count_in(children_left, kind) == 0)
  }
}

spec fn all_but(kinds: [Kind], kind: Kind) -> [Kind] {
  opaque

  at = kinds.find(kind) else return kinds
  kinds.without(at)
}

proof fn stops_waiting(parents: Parents, waiting: [Kind], kind: Kind) {
  require waiting.count_of(kind) == 1

  spec rest = all_but(waiting, kind)
  claim every other: Kind {
    rest.count_of(other) == if other == kind { 0 } else { waiting.count_of(other) }
  }

  claim every parent: Kind {
    links_into(parents, waiting, parent)
      == links_into(parents, rest, parent) + declared(parents, kind).count_of(parent)
  }
}
