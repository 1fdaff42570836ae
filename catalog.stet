// What's installed: the kinds of content, and the handlers that have registered for them. It holds
// nothing personal, so one catalog can serve many people.
import ./hierarchy { Cycle, Hierarchy }
import ./names { Action, Handler, Kind, Purpose, any_kind }

pub type Catalog {
  hierarchy: Hierarchy = Hierarchy.new(),
  priorities: Map<Purpose, Map<Handler, Int>> = Map(),
}

pub fn Catalog.new() -> Catalog {
  claim every kind: Kind, parent: Kind { not result.hierarchy.is_parent(kind, parent) }
  claim every handler: Handler, purpose: Purpose { not result.is_registered(handler, purpose) }

  Catalog {}
}

// Declares that a kind is a special case of another. Neither has to have been mentioned before.
pub fn Catalog.add_parent(edit self, kind: Kind, parent: Kind) fails Cycle {
  claim fails == (old self).falls_under(parent, kind)
  claim if fails { identical(self, old self) }
  claim if succeeds { @hierarchy.has_only_added(old @hierarchy, kind, parent) }
  claim identical(@priorities, old @priorities)

  @hierarchy.add_parent(kind, parent)
}

// Returns the kind and all that it falls under, nearest first.
pub fn Catalog.lineage(self, kind: Kind) -> List<Kind> {
  claim every other: Kind { result.has(other) == @falls_under(kind, other) }
  claim result.has(kind) and result.has(any_kind)
  claim every child in result {
    every parent: Kind {
      if @hierarchy.is_parent(child, parent) { result.has(parent) }
    }
  }

  claim result[0] == kind
  claim every i, child in result {
    every j, parent in result {
      if @hierarchy.is_parent(child, parent) { i < j }
    }
  }

  @hierarchy.lineage(kind)
}

internal fn Catalog.kinds_with_parents(self) -> List<Kind> { @hierarchy.kinds_with_parents() }

// Says that a handler can perform an action on a kind, and on all that falls under it. A priority
// only orders a list, and never takes a choice away from the person. Registering again replaces it.
pub fn Catalog.register(
  edit self,
  handler: Handler,
  action: Action,
  kind: Kind,
  priority: Int = 0,
) {
  claim every other: Handler, purpose: Purpose {
    is_new = other == handler and purpose == Purpose { action, kind }
    @is_registered(other, purpose) == (is_new or (old self).is_registered(other, purpose))
  }

  claim identical(@hierarchy, old @hierarchy)

  @priorities.get_or_insert(Purpose { action, kind }, Map()).set(handler, priority)
}

// Removes all of a handler's registrations, as when it's uninstalled or about to be updated.
pub fn Catalog.unregister(edit self, handler: Handler) {
  claim every other: Handler, purpose: Purpose {
    @is_registered(other, purpose)
      == (other != handler and (old self).is_registered(other, purpose))
  }

  claim identical(@hierarchy, old @hierarchy)

  @priorities.retain((_, handlers) => handlers.size > 1 or not handlers.has(handler))
  for _, edit handlers in @priorities { handlers.swap_remove(handler) }
}

// Returns the handlers that registered for any kind in a lineage, blocked or not. Those with a
// nearer kind come first.
internal fn Catalog.handlers_for(self, action: Action, lineage: [Kind]) -> Set<Handler> {
  claim every handler: Handler { result.has(handler) == @covers(handler, action, lineage) }

  var found = Set<Handler>()
  for kind in lineage {
    if @priorities.get(Purpose { action, kind }) is some(handlers) {
      found.extend(by_priority(handlers))
    }
  }

  found
}

// A tie goes by name, so that the order in which plug-ins happen to load doesn't matter.
fn by_priority(priorities: Map<Handler, Int>) -> List<Handler> {
  priorities.keys().sorted_by(handler => (-i128(priorities[handler]), handler))
}

pub spec fn Catalog.falls_under(self, kind: Kind, other: Kind) -> Bool {
  @hierarchy.falls_under(kind, other)
}

internal proof fn Catalog.is_transitive(self, first: Kind, middle: Kind, last: Kind) {
  claim if @falls_under(first, middle) and @falls_under(middle, last) { @falls_under(first, last) }

  @hierarchy.is_transitive(first, middle, last)
}

pub spec fn Catalog.is_registered(self, handler: Handler, purpose: Purpose) -> Bool {
  @priorities.get(purpose) is some(handlers) and handlers.has(handler)
}

pub spec fn Catalog.covers(self, handler: Handler, action: Action, lineage: [Kind]) -> Bool {
  any kind in lineage { @is_registered(handler, Purpose { action, kind }) }
}
