// Runs long random sessions through both the package and the slow model, and compares them. The
// rules themselves belong in model.tests.
import json
import opener { Action, Block, Catalog, Decision, Handler, Kind, Preferences, Question, Scope }
import random
import ./desk { reloaded }
import ./model { Errand, Fact, Model, actions, handlers, kinds }

data World {
  rng: random.Rng,
  can_add_parents: Bool,
  catalog: Catalog = Catalog.new(),
  preferences: Preferences = Preferences.new(),
  model: Model = Model {},

  // Several questions stay open while other things happen, as they would in several windows.
  open: List<(Errand, Question)> = [],
}

fn World.random_kind(edit self) -> Kind { kinds[@rng.below(kinds.size)] }
fn World.random_handler(edit self) -> Handler { handlers[@rng.below(handlers.size)] }

fn World.follow(edit self, errand: Errand, decision: Decision) {
  @model.expect_decision(errand, decision)
  if decision is :ask(question) { @open.push((errand, question)) }
  if @open.size > 3 { @open.remove(0) }
}

fn World.select(edit self, action: Action) {
  selection = List.filled_by(@rng.below(5), _ => @random_kind())
  errand = Errand { action, selection, is_menu: @rng.below(4) == 0, picks: Map() }
  decision = if errand.is_menu {
    opener.offer(@catalog, @preferences, action, selection)
  } else {
    opener.resolve(@catalog, @preferences, action, selection)
  }

  @follow(errand, decision)
}

// What a dialog could show now, however long its question has been open.
fn World.expect_lists(self, question: Question) {
  for handler in handlers {
    expect opener.covering_kinds(@catalog, @preferences, question, handler)
      == @model.covering_kinds(question, handler)
  }

  for kind in kinds {
    expect opener.narrower_defaults(@catalog, @preferences, question, kind)
      == @model.narrower_defaults(question, kind)
  }
}

fn World.answer(edit self, handler: Handler) {
  if @open.is_empty() { return }
  (errand, question) = @open.remove(@rng.below(@open.size))
  @expect_lists(question)
  scope: Scope = if @rng.below(2) == 0 { :once } else { :always }
  refusal = @model.refusal(question, handler)

  decision = opener.answer(@catalog, edit @preferences, question, handler, scope) catch failure {
    expect refusal == failure
    return @follow(errand, opener.refresh(@catalog, @preferences, question))
  }

  expect refusal is none
  @model.answer(question, handler, scope)
  @follow(errand.after(question, handler), decision)
}

fn World.answer_broadly(edit self, handler: Handler, stray: Kind) {
  if @open.is_empty() { return }
  (errand, question) = @open.remove(@rng.below(@open.size))
  @expect_lists(question)
  covering = @model.covering_kinds(question, handler)
  kind = covering.get(@rng.below(covering.size + 1)) else stray
  narrower: opener.Narrower = if @rng.below(2) == 0 { :keep } else { :replace }
  refusal = @model.refusal(question, handler)

  decision = opener.answer_broadly(
    @catalog,
    edit @preferences,
    question,
    handler,
    kind,
    narrower,
  ) catch failure {
    match failure {
      opener.Refusal(ordinary) => expect refusal == ordinary
      opener.NotCovering(named) => expect refusal is none and named.kind == kind
    }

    expect not covering.has(kind)
    return @follow(errand, opener.refresh(@catalog, @preferences, question))
  }

  expect covering.has(kind)
  @model.answer_broadly(question, Fact { handler, action: errand.action, kind }, narrower)
  @follow(errand.after(question, handler), decision)
}

// The saved form is the only place where a host can read what has been seen.
data Saved {
  blocks: List<Block>,
  defaults: Map<opener.Purpose, Handler>,
  seen: Map<opener.Purpose, Set<Handler>>,
}

Saved is json.Json

fn World.expect_saved(self) {
  var defaults = Map<opener.Purpose, Handler>(), seen = Map<opener.Purpose, Set<Handler>>()
  for fact in reverse @model.defaults { defaults[fact.purpose()] = fact.handler }
  for fact in @model.seen { seen.get_or_insert(fact.purpose(), Set()).add(fact.handler) }

  saved = json.decode<Saved>(json.encode(@preferences))
  expect Set.of(saved.blocks) == Set.of(@model.blocks)
  expect saved.defaults == defaults and saved.seen == seen
}

fn World.set_default(edit self, choice: Fact) {
  Fact { handler, action, kind, .. } = choice
  opener.set_default(@catalog, edit @preferences, action, kind, handler) catch _ {
    expect not @model.can_set_default(choice)
    return
  }

  expect @model.can_set_default(choice)
  @model.set_default(choice)
}

fn World.register(edit self, fact: Fact) {
  @catalog.register(fact.handler, fact.action, fact.kind, fact.priority)
  @model.register(fact)
}

fn World.block(edit self, block: Block) {
  @preferences.block(block)
  @model.block(block)
}

fn World.unblock(edit self, block: Block) {
  expect @preferences.unblock(block) == @model.blocks.has(block)
  @model.unblock(block)
  expect @preferences.blocks == @model.blocks
}

fn World.restart(edit self) { @preferences = reloaded(@preferences) }

fn World.rename(edit self, old_name: Handler, new_name: Handler) {
  @preferences.rename_handler(old_name, new_name)
  @model.rename(old_name, new_name)
  @expect_saved()

  once = json.encode(@preferences)
  @preferences.rename_handler(old_name, new_name)
  expect json.encode(@preferences) == once
}

fn World.add_parent(edit self, kind: Kind, parent: Kind) {
  is_cycle = @model.makes_cycle(kind, parent)
  @catalog.add_parent(kind, parent) catch cycle {
    expect is_cycle and cycle == opener.Cycle { kind, parent }
    return
  }

  expect not is_cycle
  @model.add_parent(kind, parent)
}

fn World.step(edit self) {
  handler = @random_handler()
  action = actions[@rng.below(actions.size)]
  kind = @random_kind()
  match @rng.below(31) {
    0..=3 => @register(Fact { handler, action, kind, priority: @rng.below(3) })
    4 => {
      @catalog.unregister(handler)
      @model.unregister(handler)
    }
    5 => @block(Block { handler, kind, action: if @rng.below(2) == 0 { none } else { action } })
    6 => if @rng.choice(copy @model.blocks) is some(block) { @unblock(block) }
    7 => @set_default(Fact { handler, action, kind })
    8 | 9 => expect @preferences.clear_default(action, kind) == @model.clear_default(action, kind)
    10 => @restart()
    11..=17 => @select(action)
    18 | 19 => if @can_add_parents { @add_parent(kind, @random_kind()) }
    20 => if @rng.choice(@open) is some((errand, question)) {
      @follow(errand, opener.refresh(@catalog, @preferences, question))
    }
    21..=23 => @answer_broadly(handler, kind)
    24 => @rename(handler, @random_handler())
    else => @answer(handler)
  }
}

fn World.run(edit self) {
  for _ in 0..300 {
    @step()
    for kind in kinds { expect @catalog.lineage(kind) == @model.lineages[kind] }
  }

  @expect_saved()
}

test "every decision in a long session agrees with the model" (seed: u64) {
  var world = World { rng: random.new(seed), can_add_parents: false }
  world.add_parent("svg", "image")
  world.add_parent("svg", "text")
  world.add_parent("png", "image")
  world.run()
}

test "it still agrees if the hierarchy grows, even while questions are open" (seed: u64) {
  var world = World { rng: random.new(seed), can_add_parents: true }
  world.run()
}

// An ordinary session seldom has enough parents and defaults for a kind to need its own.
test "broad answers agree with the model among many parents and defaults" (seed: u64) {
  var world = World { rng: random.new(seed), can_add_parents: true }
  for handler in handlers { world.register(Fact { handler, action: "view", kind: "*" }) }

  for _ in 0..20 {
    world.add_parent(world.random_kind(), world.random_kind())
    for _ in 0..2 {
      world.set_default(Fact {
        handler: world.random_handler(),
        action: "view",
        kind: world.random_kind(),
      })
    }

    selection: List<Kind> = [world.random_kind(), world.random_kind()]
    errand = Errand { action: "view", selection, is_menu: true, picks: Map() }
    world.follow(errand, opener.offer(world.catalog, world.preferences, "view", selection))
    world.step()
    world.answer_broadly(world.random_handler(), world.random_kind())
    world.expect_saved()
  }
}

// An ordinary session seldom copies a block more than once before it's lifted.
test "lifting agrees with the model among many renames" (seed: u64) {
  var world = World { rng: random.new(seed), can_add_parents: false }
  for _ in 0..100 {
    block = Block {
      handler: world.random_handler(),
      action: if world.rng.below(2) == 0 { none } else { "view" },
      kind: if world.rng.below(2) == 0 { "*" } else { "png" },
    }

    match world.rng.below(10) {
      0..=2 => world.block(block)
      3..=5 => world.unblock(block)
      6 => world.restart()
      else => world.rename(block.handler, world.random_handler())
    }
  }
}
