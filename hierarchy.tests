import random

fn hierarchy_of(links: [(Kind, Kind)]) -> Hierarchy {
  var hierarchy = Hierarchy.new()
  for (kind, parent) in links { hierarchy.add_parent(kind, parent) }
  hierarchy
}

test "a kind that was never declared falls under any_kind alone" {
  expect Hierarchy.new().lineage("mystery") == ["mystery", any_kind]
  expect Hierarchy.new().lineage(any_kind) == [any_kind]
}

test "parents are followed nearest first, and then in the order that they were declared" {
  hierarchy = hierarchy_of([("xml", "text"), ("svg", "image"), ("svg", "xml")])
  expect hierarchy.lineage("svg") == ["svg", "image", "xml", "text", any_kind]
}

test "a shortcut doesn't put a broad kind ahead of a narrow one" {
  hierarchy = hierarchy_of([("c", any_kind), ("c", "text"), ("c", "source"), ("source", "text")])
  expect hierarchy.lineage("c") == ["c", "source", "text", any_kind]
}

test "between equally near ancestors, a shortcut wins, and then the first parent's" {
  var hierarchy = hierarchy_of([("svg", "image"), ("svg", "xml"), ("xml", "text")])
  hierarchy.add_parent("image", "media")
  expect hierarchy.lineage("svg") == ["svg", "image", "xml", "media", "text", any_kind]

  hierarchy.add_parent("svg", "text")
  expect hierarchy.lineage("svg") == ["svg", "image", "xml", "text", "media", any_kind]
}

test "a cycle is refused, and changes nothing" {
  var hierarchy = hierarchy_of([("c", "source"), ("source", "text")])
  kind: Kind = each("text", "c", "*")
  expect hierarchy.add_parent(kind, "c") fails Cycle { parent: "c", .. }
  expect hierarchy.lineage("c") == ["c", "source", "text", any_kind]
}

type Small = Int where 0 <= it <= 5

test "a lineage has just the ancestors, each before its own" (links: List<(Small, Small)>) {
  var hierarchy = Hierarchy.new()
  var is_under = List.filled_by(6, a => List.filled_by(6, b => a == b))
  for (kind, parent) in links {
    if is_under[parent][kind] {
      expect hierarchy.add_parent(Kind("{kind}"), Kind("{parent}")) fails Cycle { .. }
      continue
    }

    hierarchy.add_parent(Kind("{kind}"), Kind("{parent}"))
    for a in 0..6 {
      for b in 0..6 {
        if is_under[a][kind] and is_under[parent][b] { is_under[a][b] = true }
      }
    }
  }

  for kind in 0..6 {
    lineage = hierarchy.lineage(Kind("{kind}"))
    expect lineage.last() == any_kind
    expect lineage.size == is_under[kind].count(it_is => it_is) + 1
    for a in 0..6 {
      expect lineage.has(Kind("{a}")) == is_under[kind][a]
      position = lineage.find(Kind("{a}")) else continue
      for b in 0..6 {
        if is_under[a][b] { expect lineage[position..].has(Kind("{b}")) }
      }
    }
  }
}

// A parent always has a higher number than its child, so one pass finds the longest chains.
test "a large, tangled lineage is in order of each ancestor's longest chain" (seed: u64) {
  var rng = random.new(seed), links = List<(Int, Int)>()
  var longest = Map.of_pairs([(Kind("0"), 0)])
  for kind in 0..80 {
    for _ in 0..rng.below(if kind == 0 { 60 } else { 4 }) {
      parent = kind + 1 + rng.below(80 - kind)
      links.push((kind, parent))
      far = longest.get(Kind("{kind}")) else continue
      edit farthest = longest.get_or_insert(Kind("{parent}"), 0)
      farthest = max(farthest, far + 1)
    }
  }

  rng.shuffle(edit links)
  hierarchy = hierarchy_of(links.map(((kind, parent)) => (Kind("{kind}"), Kind("{parent}"))))
  var lineage = hierarchy.lineage("0")
  expect lineage.pop() == any_kind
  expect lineage.sorted() == longest.keys().sorted()
  expect lineage.map(kind => longest[kind]).is_sorted()

  // The nearest are all parents, so they're in the order that they were declared.
  var declared = List<Kind>()
  for (kind, parent) in links {
    if kind == 0 and longest[Kind("{parent}")] == 1 { declared.push_unique(Kind("{parent}")) }
  }

  expect lineage.filter(kind => longest[kind] == 1) == declared
}
