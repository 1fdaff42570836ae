// A slow model of the rules in README.md and NOTES.md, which sessions.tests compares with the
// package. It keeps plain lists, and calls nothing of the package's.
import opener { Action, Block, Decision, Handler, Kind, Question, Scope }

pub const actions: List<Action> = ["view", "edit"]
pub const handlers: List<Handler> = ["a", "b", "c", "d"]
pub const kinds: List<Kind> = ["svg", "png", "image", "xml", "text", "*"]

pub data Link { kind: Kind, parent: Kind }

// A way up the hierarchy. It names each link by its place in the order of declaring.
data Route { links: List<Int>, end: Kind }

fn routes_from(links: [Link], kind: Kind) -> List<Route> {
  var routes: List<Route> = [Route { links: [], end: kind }]
  for place, link in links {
    if link.kind != kind { continue }
    for rest in routes_from(links, link.parent) {
      routes.push(Route { links: [place] + rest.links, end: rest.end })
    }
  }

  routes
}

// A kind is as far off as its longest route. A tie goes to the shorter route, and then to the one
// that sets out through the parent that was declared first.
fn lineage_of(links: [Link], kind: Kind) -> List<Kind> {
  routes = routes_from(links, kind).sorted_by(route => (route.links.size, route.links))
  var lineage = List<Kind>(), longest = Map<Kind, Int>()
  for route in routes {
    if route.end == "*" { continue }
    lineage.push_unique(route.end)
    longest[route.end] = route.links.size
  }

  lineage.sorted_by(end => longest[end]) + ["*"]
}

// Only a registration has a priority.
pub data Fact { handler: Handler, action: Action, kind: Kind, priority: Int = 0 }

pub fn Fact.purpose(self) -> opener.Purpose { opener.Purpose { action: @action, kind: @kind } }

// A block was set, by the person or by a rename that copied another onto it.
pub data Setting { block: Block, copied_from: Block? = none }

pub data Model {
  links: List<Link> = [],
  lineages: Map<Kind, List<Kind>> = Map.of(kinds, kind => (kind, lineage_of([], kind))),
  registered: List<Fact> = [],  // The newest is first.
  blocks: List<Block> = [],
  settings: List<Setting> = [],  // All that there have ever been, oldest first.
  defaults: List<Fact> = [],     // The newest is first.
  seen: List<Fact> = [],
}

pub fn Model.makes_cycle(self, kind: Kind, parent: Kind) -> Bool { @lineages[parent].has(kind) }

pub fn Model.add_parent(edit self, kind: Kind, parent: Kind) {
  @links.push_unique(Link { kind, parent })
  @lineages = Map.of(kinds, start => (start, lineage_of(@links, start)))
}

pub fn Model.register(edit self, fact: Fact) { @registered.insert(0, fact) }

pub fn Model.unregister(edit self, handler: Handler) {
  @registered.retain(fact => fact.handler != handler)
}

fn Model.nearest(self, facts: [Fact], action: Action, kind: Kind) -> List<Fact> {
  @lineages[kind].flat_map(k => facts.filter(fact => fact.action == action and fact.kind == k))
}

fn Model.is_blocked(self, handler: Handler, action: Action, kind: Kind) -> Bool {
  @blocks.any(block => {
    block.handler == handler
      and (block.action else action) == action
      and @lineages[kind].has(block.kind)
  })
}

fn Model.usable(self, action: Action, kind: Kind) -> List<Handler> {
  handlers.filter(handler => {
    not @is_blocked(handler, action, kind)
      and @nearest(@registered, action, kind).any(fact => fact.handler == handler)
  })
}

// The usable handlers for one kind, best first.
fn Model.ranking(self, action: Action, kind: Kind) -> List<Handler> {
  current = @nearest(@defaults, action, kind).first()?.handler
  registered = @nearest(@registered, action, kind)
  @usable(action, kind).sorted_by(handler => {
    fact = registered.first_where(fact => fact.handler == handler) else panic("it's usable")
    distance = @lineages[kind].find(fact.kind) else panic("it's in the lineage")
    (current != handler, distance, -fact.priority, handler)
  })
}

// The handlers that can take all of some kinds, best first.
fn Model.options(self, action: Action, asked: [Kind]) -> List<Handler> {
  rankings = asked.map(kind => @ranking(action, kind))
  handlers.filter(handler => rankings.all(ranking => ranking.has(handler))).sorted_by(handler => {
    (rankings.sum(ranking => ranking.find(handler) else panic("it's in them all")), handler)
  })
}

fn Model.mark_seen(edit self, options: [Handler], action: Action, kind: Kind) {
  inherited = @nearest(@defaults, action, kind).first()?.kind else kind
  for handler in options {
    @seen.push(Fact { handler, action, kind })
    @seen.push(Fact { handler, action, kind: inherited })
  }
}

pub fn Model.can_set_default(self, choice: Fact) -> Bool {
  @usable(choice.action, choice.kind).has(choice.handler)
}

pub fn Model.set_default(edit self, choice: Fact) {
  @mark_seen(@usable(choice.action, choice.kind), choice.action, choice.kind)
  @defaults.insert(0, choice)
}

pub fn Model.clear_default(edit self, action: Action, kind: Kind) -> Handler? {
  cleared = @defaults.first_where(fact => fact.action == action and fact.kind == kind)?.handler
  @defaults.retain(fact => fact.action != action or fact.kind != kind)
  cleared
}

pub fn Model.refusal(self, question: Question, handler: Handler) -> opener.Refusal? {
  if not question.options.has(handler) { return :not_offered(handler) }
  if @options(question.action, question.kinds).has(handler) { none } else { :unavailable(handler) }
}

pub fn Model.answer(edit self, question: Question, handler: Handler, scope: Scope) {
  action = question.action
  for kind in question.kinds {
    is_pick_seen = scope == :always or @nearest(@defaults, action, kind).size > 0
    @mark_seen(question.options.filter(option => is_pick_seen or option != handler), action, kind)
  }

  if scope == :always {
    for kind in question.kinds { @defaults.insert(0, Fact { handler, action, kind }) }
  }
}

pub fn Model.covering_kinds(self, question: Question, handler: Handler) -> List<Kind> {
  @lineages[question.kinds[0]].filter(kind => {
    @refusal(question, handler) is none
      and question.kinds.all(asked => @lineages[asked].has(kind))
      and @usable(question.action, kind).has(handler)
  })
}

pub fn Model.narrower_defaults(
  self,
  question: Question,
  broader: Kind,
) -> List<opener.NarrowerDefault> {
  kinds.sorted().filter_map(kind => {
    fact = try @defaults.first_where(fact => fact.action == question.action and fact.kind == kind)
    is_listed = kind != broader and @lineages[kind].has(broader) and not question.kinds.has(kind)
    if is_listed { opener.NarrowerDefault { kind, handler: fact.handler } } else { none }
  })
}

// The default that a kind would have, if these were all the defaults.
fn Model.default_among(self, defaults: [Fact], action: Action, kind: Kind) -> Fact? {
  @nearest(defaults, action, kind).first()
}

// The choice's kind is the covering kind.
pub fn Model.answer_broadly(
  edit self,
  question: Question,
  choice: Fact,
  narrower: opener.Narrower,
) {
  Fact { handler, action, kind: covering, .. } = choice
  for kind in question.kinds { @mark_seen(question.options, action, kind) }
  for option in question.options { @seen.push(Fact { ..choice, handler: option }) }

  var giving_way = question.kinds.filter(kind => kind != covering)
  if narrower == :replace {
    listed = @narrower_defaults(question, covering).map(other => other.kind)
    giving_way += listed.filter(kind => not @is_blocked(handler, action, kind))
  }

  all_set = giving_way.map(kind => Fact { ..choice, kind }) + [choice] + @defaults
  none_set = all_set.filter(fact => fact.action != action or not giving_way.has(fact.kind))
  exceptions = giving_way.filter(kind => {
    heirs = kinds.filter(heir => @default_among(all_set, action, heir)?.kind == kind)
    heirs.any(heir => @default_among(none_set, action, heir)?.handler != handler)
  })

  before = @defaults
  @defaults = exceptions.map(kind => Fact { ..choice, kind }) + none_set
  for kind in kinds {
    now = @default_among(@defaults, action, kind)?.handler
    is_unchanged = now == @default_among(before, action, kind)?.handler
    expect now == @default_among(all_set, action, kind)?.handler
    expect now == handler or (is_unchanged and not question.kinds.has(kind))
    expect is_unchanged or @lineages[kind].has(covering)
  }
}

fn renamed(facts: [Fact], old_name: Handler, new_name: Handler) -> List<Fact> {
  facts.map(fact => if fact.handler == old_name {
    Fact { ..fact, handler: new_name }
  } else {
    fact
  })
}

pub fn Model.rename(edit self, old_name: Handler, new_name: Handler) {
  @defaults = renamed(@defaults, old_name, new_name)
  @seen = renamed(@seen, old_name, new_name)
  if old_name == new_name { return }
  for block in @blocks.filter(block => block.handler == old_name) {
    @set_block(Setting { block: Block { ..block, handler: new_name }, copied_from: block })
  }
}

pub fn Model.block(edit self, block: Block) { @set_block(Setting { block }) }

fn Model.set_block(edit self, setting: Setting) {
  @blocks.push_unique(setting.block)
  @settings.push(setting)
}

// A block, and all that renames have copied it to since it was last set.
fn Model.spread_of(self, block: Block) -> List<Block> {
  last = @settings.find_last_where(setting => setting.block == block) else panic("it was set")
  var spread: List<Block> = [block]
  for setting in @settings[last..] {
    if setting.copied_from is some(source) and spread.has(source) { spread.push(setting.block) }
  }

  spread
}

pub fn Model.unblock(edit self, block: Block) {
  @blocks = @blocks.filter(other => not @spread_of(other).has(block))
}

// One selection on its way through its questions.
pub data Errand { action: Action, selection: List<Kind>, is_menu: Bool, picks: Map<Kind, Handler> }

pub fn Errand.after(self, question: Question, pick: Handler) -> Errand {
  var next = self
  for kind in question.kinds { next.picks[kind] = pick }
  next
}

type Fate = goes_to(Handler) | asked(opener.Reason) | left

fn Model.fate(self, errand: Errand, kind: Kind) -> Fate {
  usable = @usable(errand.action, kind)
  if usable.is_empty() { return :left }
  if errand.picks.get(kind) is some(pick) {
    return if usable.has(pick) { :goes_to(pick) } else { :asked(:unavailable(pick)) }
  }

  if errand.is_menu { return :asked(:requested) }
  defaults = @nearest(@defaults, errand.action, kind)
  current = defaults.first()?.handler else {
    return if usable.size == 1 { :goes_to(usable[0]) } else { :asked(:no_default) }
  }

  if not usable.has(current) { return :asked(:unavailable(current)) }
  seen = @nearest(@seen, errand.action, kind).map(fact => fact.handler)
  unseen = usable.filter(handler => not seen.has(handler))
  if unseen.is_empty() { :goes_to(current) } else { :asked(:new_rivals(current, unseen)) }
}

pub fn Model.expect_decision(self, errand: Errand, decision: Decision) {
  fates = errand.selection.map(kind => @fate(errand, kind))
  match decision {
    :unhandled => expect fates.all(fate => fate == :left)
    :handler(handler) => expect fates.size > 0 and fates.all(fate => fate == :goes_to(handler))
    :ask(question) => {
      first = fates.first_where(fate => fate is :asked(_))
      some(:asked(reason)) = first else panic("there's nothing to ask about")
      @expect_question(errand, reason, question)
    }
    :split(split) => {
      expect fates.any(fate => fate != fates[0])
      var assigned = Map<Handler, List<Int>>(), unhandled = List<Int>()
      for item, fate in fates {
        match fate {
          :goes_to(handler) => assigned.get_or_insert(handler, []).push(item)
          :left => unhandled.push(item)
          :asked(_) => panic("item {item} should have been asked about")
        }
      }

      expect split.assigned.into_list() == assigned.into_list() and split.unhandled == unhandled
    }
  }
}

// The first kind that's in doubt for a reason, and each later one that can share its question.
fn Model.kinds_to_ask(self, errand: Errand, reason: opener.Reason) -> List<Kind> {
  var asked = List<Kind>()
  for kind in errand.selection {
    if asked.has(kind) or @fate(errand, kind) != :asked(reason) { continue }
    can_share = if reason == :requested {
      @options(errand.action, asked + [kind]).size > 0
    } else {
      asked.all(other => @usable(errand.action, other) == @usable(errand.action, kind))
    }

    if can_share { asked.push(kind) }
  }

  asked
}

fn Model.expect_question(self, errand: Errand, reason: opener.Reason, question: Question) {
  expect question.action == errand.action and question.reason == reason
  expect question.kinds == @kinds_to_ask(errand, reason)
  expect question.options.size > 0
  expect question.options == @options(errand.action, question.kinds)

  var items = List<Int>()
  for item, kind in errand.selection {
    if question.kinds.has(kind) { items.push(item) }
  }

  expect question.items == items
}
