// Lemmas about chains of parents.
part of hierarchy

proof fn found_chain(hierarchy: Hierarchy, steps: Steps, kind: Kind, other: Kind) {
  require hierarchy.is_within(steps.count, kind, other)
  claim hierarchy.leads_to(kind, other)
}

proof fn chain_goes_on(hierarchy: Hierarchy, kind: Kind, child: Kind, parent: Kind) {
  require hierarchy.leads_to(kind, child), hierarchy.is_parent(child, parent)
  claim hierarchy.leads_to(kind, parent)

  prove every steps: Steps {
    if hierarchy.is_within(steps.count, kind, child) { hierarchy.leads_to(kind, parent) }
  } by {
    found_chain(hierarchy, Steps { count: max(steps.count, 0) + 1 }, kind, parent)
  }
}

proof fn search_finds_only_ancestors(hierarchy: Hierarchy, kind: Kind, found: [Kind], count: Int) {
  require 0 <= count <= found.size
  require every at, other in found {
    other == kind or any earlier in 0..at { hierarchy.is_parent(found[earlier], other) }
  }

  claim every at in 0..count { hierarchy.leads_to(kind, found[at]) }

  if count > 0 {
    search_finds_only_ancestors(hierarchy, kind, found, count - 1)
    found_chain(hierarchy, Steps { count: 0 }, kind, kind)
    last = found[count - 1]
    prove every earlier in 0..count - 1 {
      if hierarchy.is_parent(found[earlier], last) { hierarchy.leads_to(kind, last) }
    } by {
      chain_goes_on(hierarchy, kind, found[earlier], last)
    }
  }
}

spec fn is_closed(hierarchy: Hierarchy, found: [Kind]) -> Bool {
  every child in found {
    every parent: Kind {
      if hierarchy.is_parent(child, parent) { found.has(parent) }
    }
  }
}

proof fn chain_stays_inside(hierarchy: Hierarchy, steps: Int, kind: Kind, found: [Kind]) {
  require found.has(kind), is_closed(hierarchy, found)
  claim every other: Kind {
    if hierarchy.is_within(steps, kind, other) { found.has(other) }
  }

  if steps > 0 { chain_stays_inside(hierarchy, steps - 1, kind, found) }
}

proof fn closed_list_has_every_ancestor(hierarchy: Hierarchy, kind: Kind, found: [Kind]) {
  require found.has(kind), is_closed(hierarchy, found)
  claim every other: Kind {
    if hierarchy.leads_to(kind, other) { found.has(other) }
  }

  prove every steps: Steps, other: Kind {
    if hierarchy.is_within(steps.count, kind, other) { found.has(other) }
  } by {
    chain_stays_inside(hierarchy, steps.count, kind, found)
  }
}
