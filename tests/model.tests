// Runs long random sessions through both the package and a slow model of NOTES.md's rules. The
// model keeps plain lists, and calls nothing of the package's.
import json
import opener { Action, Block, Catalog, Decision, Handler, Kind, Preferences, Question, Scope }
import random
import ./desk { reloaded }

const actions: List<Action> = ["view", "edit"]
const handlers: List<Handler> = ["a", "b", "c", "d"]
const kinds: List<Kind> = ["svg", "png", "image", "xml", "text", "*"]

data Link { kind: Kind, parent: Kind }

// A way up the hierarchy. It names each link by its place in the order of declaring.
data Route { links: List<Int>, end: Kind }

fn routes_from(links: [Link], kind: Kind) -> List<Route> {
  var routes: List<Route> = [Route { links: [], end: kind }]
  for place, link in links {
    if link.kind != kind { continue }
    for rest in routes_from(links, link.parent) {
      routes.push(Route { links: [place] + rest.links, end: rest.end })
    }
  }

  routes
}

// A kind is as far off as its longest route. A tie goes to the shorter route, and then to the one
// that sets out through the parent that was declared first.
fn lineage_of(links: [Link], kind: Kind) -> List<Kind> {
  routes = routes_from(links, kind).sorted_by(route => (route.links.size, route.links))
  var lineage = List<Kind>(), longest = Map<Kind, Int>()
  for route in routes {
    if route.end == "*" { continue }
    lineage.push_unique(route.end)
    longest[route.end] = route.links.size
  }

  lineage.sorted_by(end => longest[end]) + ["*"]
}

// Only a registration has a priority.
data Fact { handler: Handler, action: Action, kind: Kind, priority: Int = 0 }

fn Fact.purpose(self) -> opener.Purpose { opener.Purpose { action: @action, kind: @kind } }

// A block was set, by the person or by a rename that copied another onto it.
data Setting { block: Block, copied_from: Block? = none }

data Model {
  links: List<Link> = [],
  lineages: Map<Kind, List<Kind>> = Map.of(kinds, kind => (kind, lineage_of([], kind))),
  registered: List<Fact> = [],  // The newest is first.
  blocks: List<Block> = [],
  settings: List<Setting> = [],  // All that there have ever been, oldest first.
  defaults: List<Fact> = [],     // The newest is first.
  seen: List<Fact> = [],
}

fn Model.makes_cycle(self, kind: Kind, parent: Kind) -> Bool { @lineages[parent].has(kind) }

fn Model.add_parent(edit self, kind: Kind, parent: Kind) {
  @links.push_unique(Link { kind, parent })
  @lineages = Map.of(kinds, start => (start, lineage_of(@links, start)))
}

fn Model.register(edit self, fact: Fact) { @registered.insert(0, fact) }

fn Model.unregister(edit self, handler: Handler) {
  @registered.retain(fact => fact.handler != handler)
}

fn Model.nearest(self, facts: [Fact], action: Action, kind: Kind) -> List<Fact> {
  @lineages[kind].flat_map(k => facts.filter(fact => fact.action == action and fact.kind == k))
}

fn Model.is_blocked(self, handler: Handler, action: Action, kind: Kind) -> Bool {
  @blocks.any(block => {
    block.handler == handler
      and (block.action else action) == action
      and @lineages[kind].has(block.kind)
  })
}

fn Model.usable(self, action: Action, kind: Kind) -> List<Handler> {
  handlers.filter(handler => {
    not @is_blocked(handler, action, kind)
      and @nearest(@registered, action, kind).any(fact => fact.handler == handler)
  })
}

// The usable handlers for one kind, best first.
fn Model.ranking(self, action: Action, kind: Kind) -> List<Handler> {
  current = @nearest(@defaults, action, kind).first()?.handler
  registered = @nearest(@registered, action, kind)
  @usable(action, kind).sorted_by(handler => {
    fact = registered.first_where(fact => fact.handler == handler) else panic("it's usable")
    distance = @lineages[kind].find(fact.kind) else panic("it's in the lineage")
    (current != handler, distance, -fact.priority, handler)
  })
}

// The handlers that can take all of some kinds, best first.
fn Model.options(self, action: Action, asked: [Kind]) -> List<Handler> {
  rankings = asked.map(kind => @ranking(action, kind))
  handlers.filter(handler => rankings.all(ranking => ranking.has(handler))).sorted_by(handler => {
    (rankings.sum(ranking => ranking.find(handler) else panic("it's in them all")), handler)
  })
}

fn Model.mark_seen(edit self, options: [Handler], action: Action, kind: Kind) {
  inherited = @nearest(@defaults, action, kind).first()?.kind else kind
  for handler in options {
    @seen.push(Fact { handler, action, kind })
    @seen.push(Fact { handler, action, kind: inherited })
  }
}

fn Model.can_set_default(self, choice: Fact) -> Bool {
  @usable(choice.action, choice.kind).has(choice.handler)
}

fn Model.set_default(edit self, choice: Fact) {
  @mark_seen(@usable(choice.action, choice.kind), choice.action, choice.kind)
  @defaults.insert(0, choice)
}

fn Model.clear_default(edit self, action: Action, kind: Kind) -> Handler? {
  cleared = @defaults.first_where(fact => fact.action == action and fact.kind == kind)?.handler
  @defaults.retain(fact => fact.action != action or fact.kind != kind)
  cleared
}

fn Model.refusal(self, question: Question, handler: Handler) -> opener.Refusal? {
  if not question.options.has(handler) { return :not_offered(handler) }
  if @options(question.action, question.kinds).has(handler) { none } else { :unavailable(handler) }
}

fn Model.answer(edit self, question: Question, handler: Handler, scope: Scope) {
  action = question.action
  for kind in question.kinds {
    is_pick_seen = scope == :always or @nearest(@defaults, action, kind).size > 0
    @mark_seen(question.options.filter(option => is_pick_seen or option != handler), action, kind)
  }

  if scope == :always {
    for kind in question.kinds { @defaults.insert(0, Fact { handler, action, kind }) }
  }
}

fn Model.covering_kinds(self, question: Question, handler: Handler) -> List<Kind> {
  @lineages[question.kinds[0]].filter(kind => {
    @refusal(question, handler) is none
      and question.kinds.all(asked => @lineages[asked].has(kind))
      and @usable(question.action, kind).has(handler)
  })
}

fn Model.narrower_defaults(
  self,
  question: Question,
  broader: Kind,
) -> List<opener.NarrowerDefault> {
  kinds.sorted().filter_map(kind => {
    fact = try @defaults.first_where(fact => fact.action == question.action and fact.kind == kind)
    is_listed = kind != broader and @lineages[kind].has(broader) and not question.kinds.has(kind)
    if is_listed { opener.NarrowerDefault { kind, handler: fact.handler } } else { none }
  })
}

// The default that a kind would have, if these were all the defaults.
fn Model.default_among(self, defaults: [Fact], action: Action, kind: Kind) -> Fact? {
  @nearest(defaults, action, kind).first()
}

// The choice's kind is the covering kind.
fn Model.answer_broadly(edit self, question: Question, choice: Fact, narrower: opener.Narrower) {
  Fact { handler, action, kind: covering, .. } = choice
  for kind in question.kinds { @mark_seen(question.options, action, kind) }
  for option in question.options { @seen.push(Fact { ..choice, handler: option }) }

  var giving_way = question.kinds.filter(kind => kind != covering)
  if narrower == :replace {
    listed = @narrower_defaults(question, covering).map(other => other.kind)
    giving_way += listed.filter(kind => not @is_blocked(handler, action, kind))
  }

  all_set = giving_way.map(kind => Fact { ..choice, kind }) + [choice] + @defaults
  none_set = all_set.filter(fact => fact.action != action or not giving_way.has(fact.kind))
  exceptions = giving_way.filter(kind => {
    heirs = kinds.filter(heir => @default_among(all_set, action, heir)?.kind == kind)
    heirs.any(heir => @default_among(none_set, action, heir)?.handler != handler)
  })

  before = @defaults
  @defaults = exceptions.map(kind => Fact { ..choice, kind }) + none_set
  for kind in kinds {
    now = @default_among(@defaults, action, kind)?.handler
    is_unchanged = now == @default_among(before, action, kind)?.handler
    expect now == @default_among(all_set, action, kind)?.handler
    expect now == handler or (is_unchanged and not question.kinds.has(kind))
    expect is_unchanged or @lineages[kind].has(covering)
  }
}

fn renamed(facts: [Fact], old_name: Handler, new_name: Handler) -> List<Fact> {
  facts.map(fact => if fact.handler == old_name {
    Fact { ..fact, handler: new_name }
  } else {
    fact
  })
}

fn Model.rename(edit self, old_name: Handler, new_name: Handler) {
  @defaults = renamed(@defaults, old_name, new_name)
  @seen = renamed(@seen, old_name, new_name)
  if old_name == new_name { return }
  for block in @blocks.filter(block => block.handler == old_name) {
    @set_block(Setting { block: Block { ..block, handler: new_name }, copied_from: block })
  }
}

fn Model.block(edit self, block: Block) { @set_block(Setting { block }) }

fn Model.set_block(edit self, setting: Setting) {
  @blocks.push_unique(setting.block)
  @settings.push(setting)
}

// A block, and all that renames have copied it to since it was last set.
fn Model.spread_of(self, block: Block) -> List<Block> {
  last = @settings.find_last_where(setting => setting.block == block) else panic("it was set")
  var spread: List<Block> = [block]
  for setting in @settings[last..] {
    if setting.copied_from is some(source) and spread.has(source) { spread.push(setting.block) }
  }

  spread
}

fn Model.unblock(edit self, block: Block) {
  @blocks = @blocks.filter(other => not @spread_of(other).has(block))
}

// One selection on its way through its questions.
data Errand { action: Action, selection: List<Kind>, is_menu: Bool, picks: Map<Kind, Handler> }

fn Errand.after(self, question: Question, pick: Handler) -> Errand {
  var next = self
  for kind in question.kinds { next.picks[kind] = pick }
  next
}

type Fate = goes_to(Handler) | asked(opener.Reason) | left

fn Model.fate(self, errand: Errand, kind: Kind) -> Fate {
  usable = @usable(errand.action, kind)
  if usable.is_empty() { return :left }
  if errand.picks.get(kind) is some(pick) {
    return if usable.has(pick) { :goes_to(pick) } else { :asked(:unavailable(pick)) }
  }

  if errand.is_menu { return :asked(:requested) }
  defaults = @nearest(@defaults, errand.action, kind)
  current = defaults.first()?.handler else {
    return if usable.size == 1 { :goes_to(usable[0]) } else { :asked(:no_default) }
  }

  if not usable.has(current) { return :asked(:unavailable(current)) }
  seen = @nearest(@seen, errand.action, kind).map(fact => fact.handler)
  unseen = usable.filter(handler => not seen.has(handler))
  if unseen.is_empty() { :goes_to(current) } else { :asked(:new_rivals(current, unseen)) }
}

fn Model.expect_decision(self, errand: Errand, decision: Decision) {
  fates = errand.selection.map(kind => @fate(errand, kind))
  match decision {
    :unhandled => expect fates.all(fate => fate == :left)
    :handler(handler) => expect fates.size > 0 and fates.all(fate => fate == :goes_to(handler))
    :ask(question) => {
      first = fates.first_where(fate => fate is :asked(_))
      some(:asked(reason)) = first else panic("there's nothing to ask about")
      @expect_question(errand, reason, question)
    }
    :split(split) => {
      expect fates.any(fate => fate != fates[0])
      var assigned = Map<Handler, List<Int>>(), unhandled = List<Int>()
      for item, fate in fates {
        match fate {
          :goes_to(handler) => assigned.get_or_insert(handler, []).push(item)
          :left => unhandled.push(item)
          :asked(_) => panic("item {item} should have been asked about")
        }
      }

      expect split.assigned.into_list() == assigned.into_list() and split.unhandled == unhandled
    }
  }
}

// The first kind that's in doubt for a reason, and each later one that can share its question.
fn Model.kinds_to_ask(self, errand: Errand, reason: opener.Reason) -> List<Kind> {
  var asked = List<Kind>()
  for kind in errand.selection {
    if asked.has(kind) or @fate(errand, kind) != :asked(reason) { continue }
    can_share = if reason == :requested {
      @options(errand.action, asked + [kind]).size > 0
    } else {
      asked.all(other => @usable(errand.action, other) == @usable(errand.action, kind))
    }

    if can_share { asked.push(kind) }
  }

  asked
}

fn Model.expect_question(self, errand: Errand, reason: opener.Reason, question: Question) {
  expect question.action == errand.action and question.reason == reason
  expect question.kinds == @kinds_to_ask(errand, reason)
  expect question.options.size > 0
  expect question.options == @options(errand.action, question.kinds)

  var items = List<Int>()
  for item, kind in errand.selection {
    if question.kinds.has(kind) { items.push(item) }
  }

  expect question.items == items
}

data World {
  rng: random.Rng,
  can_add_parents: Bool,
  catalog: Catalog = Catalog.new(),
  preferences: Preferences = Preferences.new(),
  model: Model = Model {},

  // Several questions stay open while other things happen, as they would in several windows.
  open: List<(Errand, Question)> = [],
}

fn World.random_kind(edit self) -> Kind { kinds[@rng.below(kinds.size)] }
fn World.random_handler(edit self) -> Handler { handlers[@rng.below(handlers.size)] }

fn World.follow(edit self, errand: Errand, decision: Decision) {
  @model.expect_decision(errand, decision)
  if decision is :ask(question) { @open.push((errand, question)) }
  if @open.size > 3 { @open.remove(0) }
}

fn World.select(edit self, action: Action) {
  selection = List.filled_by(@rng.below(5), _ => @random_kind())
  errand = Errand { action, selection, is_menu: @rng.below(4) == 0, picks: Map() }
  decision = if errand.is_menu {
    opener.offer(@catalog, @preferences, action, selection)
  } else {
    opener.resolve(@catalog, @preferences, action, selection)
  }

  @follow(errand, decision)
}

// What a dialog could show now, however long its question has been open.
fn World.expect_lists(self, question: Question) {
  for handler in handlers {
    expect opener.covering_kinds(@catalog, @preferences, question, handler)
      == @model.covering_kinds(question, handler)
  }

  for kind in kinds {
    expect opener.narrower_defaults(@catalog, @preferences, question, kind)
      == @model.narrower_defaults(question, kind)
  }
}

fn World.answer(edit self, handler: Handler) {
  if @open.is_empty() { return }
  (errand, question) = @open.remove(@rng.below(@open.size))
  @expect_lists(question)
  scope: Scope = if @rng.below(2) == 0 { :once } else { :always }
  refusal = @model.refusal(question, handler)

  decision = opener.answer(@catalog, edit @preferences, question, handler, scope) catch failure {
    expect refusal == failure
    return @follow(errand, opener.refresh(@catalog, @preferences, question))
  }

  expect refusal is none
  @model.answer(question, handler, scope)
  @follow(errand.after(question, handler), decision)
}

fn World.answer_broadly(edit self, handler: Handler, stray: Kind) {
  if @open.is_empty() { return }
  (errand, question) = @open.remove(@rng.below(@open.size))
  @expect_lists(question)
  covering = @model.covering_kinds(question, handler)
  kind = covering.get(@rng.below(covering.size + 1)) else stray
  narrower: opener.Narrower = if @rng.below(2) == 0 { :keep } else { :replace }
  refusal = @model.refusal(question, handler)

  decision = opener.answer_broadly(
    @catalog,
    edit @preferences,
    question,
    handler,
    kind,
    narrower,
  ) catch failure {
    match failure {
      opener.Refusal(ordinary) => expect refusal == ordinary
      opener.NotCovering(named) => expect refusal is none and named.kind == kind
    }

    expect not covering.has(kind)
    return @follow(errand, opener.refresh(@catalog, @preferences, question))
  }

  expect covering.has(kind)
  @model.answer_broadly(question, Fact { handler, action: errand.action, kind }, narrower)
  @follow(errand.after(question, handler), decision)
}

// The saved form is the only place where a host can read what has been seen.
data Saved {
  blocks: List<Block>,
  defaults: Map<opener.Purpose, Handler>,
  seen: Map<opener.Purpose, Set<Handler>>,
}

Saved is json.Json

fn World.expect_saved(self) {
  var defaults = Map<opener.Purpose, Handler>(), seen = Map<opener.Purpose, Set<Handler>>()
  for fact in reverse @model.defaults { defaults[fact.purpose()] = fact.handler }
  for fact in @model.seen { seen.get_or_insert(fact.purpose(), Set()).add(fact.handler) }

  saved = json.decode<Saved>(json.encode(@preferences))
  expect Set.of(saved.blocks) == Set.of(@model.blocks)
  expect saved.defaults == defaults and saved.seen == seen
}

fn World.set_default(edit self, choice: Fact) {
  Fact { handler, action, kind, .. } = choice
  opener.set_default(@catalog, edit @preferences, action, kind, handler) catch _ {
    expect not @model.can_set_default(choice)
    return
  }

  expect @model.can_set_default(choice)
  @model.set_default(choice)
}

fn World.register(edit self, fact: Fact) {
  @catalog.register(fact.handler, fact.action, fact.kind, fact.priority)
  @model.register(fact)
}

fn World.block(edit self, block: Block) {
  @preferences.block(block)
  @model.block(block)
}

fn World.unblock(edit self, block: Block) {
  expect @preferences.unblock(block) == @model.blocks.has(block)
  @model.unblock(block)
  expect @preferences.blocks == @model.blocks
}

fn World.restart(edit self) { @preferences = reloaded(@preferences) }

fn World.rename(edit self, old_name: Handler, new_name: Handler) {
  @preferences.rename_handler(old_name, new_name)
  @model.rename(old_name, new_name)
  @expect_saved()

  once = json.encode(@preferences)
  @preferences.rename_handler(old_name, new_name)
  expect json.encode(@preferences) == once
}

fn World.add_parent(edit self, kind: Kind, parent: Kind) {
  is_cycle = @model.makes_cycle(kind, parent)
  @catalog.add_parent(kind, parent) catch cycle {
    expect is_cycle and cycle == opener.Cycle { kind, parent }
    return
  }

  expect not is_cycle
  @model.add_parent(kind, parent)
}

fn World.step(edit self) {
  handler = @random_handler()
  action = actions[@rng.below(actions.size)]
  kind = @random_kind()
  match @rng.below(31) {
    0..=3 => @register(Fact { handler, action, kind, priority: @rng.below(3) })
    4 => {
      @catalog.unregister(handler)
      @model.unregister(handler)
    }
    5 => @block(Block { handler, kind, action: if @rng.below(2) == 0 { none } else { action } })
    6 => if @rng.choice(copy @model.blocks) is some(block) { @unblock(block) }
    7 => @set_default(Fact { handler, action, kind })
    8 | 9 => expect @preferences.clear_default(action, kind) == @model.clear_default(action, kind)
    10 => @restart()
    11..=17 => @select(action)
    18 | 19 => if @can_add_parents { @add_parent(kind, @random_kind()) }
    20 => if @rng.choice(@open) is some((errand, question)) {
      @follow(errand, opener.refresh(@catalog, @preferences, question))
    }
    21..=23 => @answer_broadly(handler, kind)
    24 => @rename(handler, @random_handler())
    else => @answer(handler)
  }
}

fn World.run(edit self) {
  for _ in 0..300 {
    @step()
    for kind in kinds { expect @catalog.lineage(kind) == @model.lineages[kind] }
  }

  @expect_saved()
}

test "every decision in a long session agrees with the model" (seed: u64) {
  var world = World { rng: random.new(seed), can_add_parents: false }
  world.add_parent("svg", "image")
  world.add_parent("svg", "text")
  world.add_parent("png", "image")
  world.run()
}

test "it still agrees if the hierarchy grows, even while questions are open" (seed: u64) {
  var world = World { rng: random.new(seed), can_add_parents: true }
  world.run()
}

// An ordinary session seldom has enough parents and defaults for a kind to need its own.
test "broad answers agree with the model among many parents and defaults" (seed: u64) {
  var world = World { rng: random.new(seed), can_add_parents: true }
  for handler in handlers { world.register(Fact { handler, action: "view", kind: "*" }) }

  for _ in 0..20 {
    world.add_parent(world.random_kind(), world.random_kind())
    for _ in 0..2 {
      world.set_default(Fact {
        handler: world.random_handler(),
        action: "view",
        kind: world.random_kind(),
      })
    }

    selection: List<Kind> = [world.random_kind(), world.random_kind()]
    errand = Errand { action: "view", selection, is_menu: true, picks: Map() }
    world.follow(errand, opener.offer(world.catalog, world.preferences, "view", selection))
    world.step()
    world.answer_broadly(world.random_handler(), world.random_kind())
    world.expect_saved()
  }
}

// An ordinary session seldom copies a block more than once before it's lifted.
test "lifting agrees with the model among many renames" (seed: u64) {
  var world = World { rng: random.new(seed), can_add_parents: false }
  for _ in 0..100 {
    block = Block {
      handler: world.random_handler(),
      action: if world.rng.below(2) == 0 { none } else { "view" },
      kind: if world.rng.below(2) == 0 { "*" } else { "png" },
    }

    match world.rng.below(10) {
      0..=2 => world.block(block)
      3..=5 => world.unblock(block)
      6 => world.restart()
      else => world.rename(block.handler, world.random_handler())
    }
  }
}
