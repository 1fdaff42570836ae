// Lemmas about chains of parents.
part of hierarchy

proof fn found_chain(parents: Parents, steps: Steps, kind: Kind, other: Kind) {
  require is_within(parents, steps.count, kind, other)
  claim leads_to(parents, kind, other)
}

proof fn chain_goes_on(parents: Parents, kind: Kind, child: Kind, parent: Kind) {
  about leads_to(parents, kind, child), is_link(parents, child, parent)

  require leads_to(parents, kind, child), is_link(parents, child, parent)

  claim leads_to(parents, kind, parent)

  prove every steps: Steps {
    if is_within(parents, steps.count, kind, child) { leads_to(parents, kind, parent) }
  } by {
    found_chain(parents, Steps { count: max(steps.count, 0) + 1 }, kind, parent)
  }
}

proof fn search_finds_only_ancestors(parents: Parents, kind: Kind, found: [Kind], count: Int) {
  require 0 <= count <= found.size
  require every at, other in found {
    other == kind or any earlier in 0..at { is_link(parents, found[earlier], other) }
  }

  claim every at in 0..count { leads_to(parents, kind, found[at]) }

  if count > 0 { search_finds_only_ancestors(parents, kind, found, count - 1) }
}

spec fn is_closed(parents: Parents, found: [Kind]) -> Bool {
  every child in found {
    every parent: Kind {
      if is_link(parents, child, parent) { found.has(parent) }
    }
  }
}

proof fn chain_stays_inside(parents: Parents, steps: Int, kind: Kind, found: [Kind]) {
  require found.has(kind), is_closed(parents, found)
  claim every other: Kind {
    if is_within(parents, steps, kind, other) { found.has(other) }
  }

  if steps > 0 { chain_stays_inside(parents, steps - 1, kind, found) }
}

proof fn closed_list_has_every_ancestor(parents: Parents, kind: Kind, found: [Kind]) {
  require found.has(kind), is_closed(parents, found)
  claim every other: Kind {
    if leads_to(parents, kind, other) { found.has(other) }
  }

  prove every steps: Steps, other: Kind {
    if is_within(parents, steps.count, kind, other) { found.has(other) }
  } by {
    chain_stays_inside(parents, steps.count, kind, found)
  }
}

proof fn chain_extends(parents: Parents, steps: Int, first: Kind, middle: Kind) {
  require leads_to(parents, first, middle)
  claim every last: Kind {
    if is_within(parents, steps, middle, last) { leads_to(parents, first, last) }
  }

  if steps > 0 { chain_extends(parents, steps - 1, first, middle) }
}

proof fn chains_join(parents: Parents, first: Kind, middle: Kind, last: Kind) {
  claim if leads_to(parents, first, middle) and leads_to(parents, middle, last) {
    leads_to(parents, first, last)
  }

  prove every steps: Steps {
    if leads_to(parents, first, middle) and is_within(parents, steps.count, middle, last) {
      leads_to(parents, first, last)
    }
  } by {
    chain_extends(parents, steps.count, first, middle)
  }
}

pub proof fn Hierarchy.is_transitive(self, first: Kind, middle: Kind, last: Kind) {
  claim if @falls_under(first, middle) and @falls_under(middle, last) { @falls_under(first, last) }

  chains_join(@parents, first, middle, last)
  closed_list_has_every_ancestor(@parents, any_kind, [any_kind])
}

spec fn is_one_more_link(before: Parents, after: Parents, kind: Kind, parent: Kind) -> Bool {
  every a: Kind, b: Kind {
    is_link(after, a, b) == (is_link(before, a, b) or (a == kind and b == parent))
  }
}

// Whether a chain was there before, or is two old ones that a new link from kind to parent joins.
spec fn is_old_or_joined(
  before: Parents,
  kind: Kind,
  parent: Kind,
  start: Kind,
  end: Kind,
) -> Bool {
  leads_to(before, start, end) or (leads_to(before, start, kind) and leads_to(before, parent, end))
}

proof fn new_chains_use_new_link(
  before: Parents,
  after: Parents,
  kind: Kind,
  parent: Kind,
  steps: Int,
  start: Kind,
) {
  require is_one_more_link(before, after, kind, parent)
  claim every end: Kind {
    if is_within(after, steps, start, end) { is_old_or_joined(before, kind, parent, start, end) }
  }

  if steps > 0 {
    new_chains_use_new_link(before, after, kind, parent, steps - 1, start)
  }
}

proof fn new_link_makes_no_cycle(before: Parents, after: Parents, kind: Kind, parent: Kind) {
  require is_one_more_link(before, after, kind, parent)
  require has_no_cycle(before), not leads_to(before, parent, kind)
  claim has_no_cycle(after)

  prove every a: Kind, b: Kind, steps: Steps {
    if is_link(after, a, b) { not is_within(after, steps.count, b, a) }
  } by {
    new_chains_use_new_link(before, after, kind, parent, steps.count, b)
    chains_join(before, parent, b, kind)
  }
}
