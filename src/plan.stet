// Turns declarations into a network and the routes wanted on it. It looks up every name, and
// reports any mistake that can be seen without finding a path.
import graph
import ./network { Closed, Hop, LinkId, Network, Place, Router, RouterId }
import ./route { Leg }
import ./stretches { Course, Part, StretchId, Stretches }
import ./syntax { Declarations, Mistake, Name }

// Places that can fail together, or be avoided by one name.
pub data Group { name: Text, members: Closed }

// A router, a link or a group, and the places that fail with it.
pub data Failure { name: Text, down: Closed }

pub data Request { name: Text, course: Course }

pub type Plan {
  pub readonly network: Network,
  pub readonly groups: List<Group>,
  pub readonly stretches: Stretches,
  pub readonly requests: List<Request>,
}
  // Every route joins up, so none that doesn't is ever compiled.
  claim every request in @requests { request.course.is_sound(@stretches.courses) }

// All that can fail.
pub fn Plan.failures(self) -> List<Failure> {
  routers = List.filled_by(@network.routers.size, id => Failure {
    name: @network.routers[id].name,
    down: Closed { routers: [id] },
  })

  links = List.filled_by(@network.link_names.size, id => Failure {
    name: @network.link_names[id],
    down: Closed { links: [id] },
  })

  routers + links + @groups.map(group => Failure { name: group.name, down: group.members })
}

type Kind = router | link | group | stretch | route

// What a name stands for. `id` is its position among the declarations of its kind.
data Meaning { kind: Kind, id: Size }

// All kinds share one set of names, so that a place to avoid can only mean one thing.
type Names { meanings: Map<Text, Meaning> }

fn mistake(name: Name, message: Str) -> Mistake { Mistake { at: name.at, message } }

fn Names.define(edit self, name: Name, kind: Kind, id: Size) {
  if @meanings.get(name.text) is some(other) {
    fail mistake(name, "'{name.text}' is also the name of a {other.kind.name}")
  }

  @meanings[name.text] = Meaning { kind, id }
}

fn Names.of(declarations: Declarations) -> Names {
  var names = Names { meanings: Map() }
  for id, router in declarations.routers { names.define(router.name, :router, id) }
  for id, link in declarations.links { names.define(link.name, :link, id) }
  for id, group in declarations.groups { names.define(group.name, :group, id) }
  for id, stretch in declarations.stretches { names.define(stretch.name, :stretch, id) }
  for id, route in declarations.routes { names.define(route.name, :route, id) }
  names
}

// Looks up a name, which has to be of one of these kinds.
fn Names.meaning(self, name: Name, kinds: [Kind]) -> Meaning {
  found = @meanings.get(name.text)
  if found is some(meaning) and kinds.has(meaning.kind) { return meaning }

  words = kinds.map(kind => kind.name)
  last = words[words.size - 1]
  wanted = if words.size == 1 { last } else { "{words[..words.size - 1].join(", ")} or {last}" }
  other = found else fail mistake(name, "no {wanted} is named '{name.text}'")
  fail mistake(name, "'{name.text}' is a {other.kind.name}, not a {wanted}")
}

fn Names.id(self, name: Name, kind: Kind) -> Size { @meaning(name, [kind]).id }

// Whether this is the name of that router or link.
spec fn Names.is_name_of(self, name: Name, place: Place) -> Bool {
  @meanings.get(name.text) == match place {
    :router(id) => Meaning { kind: :router, id }
    :link(id) => Meaning { kind: :link, id }
  }
}

fn build_network(declarations: Declarations, names: Names) -> Network {
  var network = Network.new()
  for router in declarations.routers {
    network.add_router(Router { name: router.name.text, limit: router.limit })
  }

  for link in declarations.links {
    from = names.id(link.from, :router)
    to = names.id(link.to, :router)
    if from == to {
      fail mistake(link.to, "a link has to join two different routers")
    }

    network.add_link(link.name.text, from, to, link.cost, link.back)
  }

  network
}

fn build_group(written: syntax.Group, names: Names) -> Group {
  claim every place: Place {
    if succeeds {
      result.members.has(place) == any name in written.members { names.is_name_of(name, place) }
    }
  }

  var members = Closed {}
  for name in written.members {
    place = names.meaning(name, [:router, :link])
    if place.kind == :link { members.links.push(place.id) } else { members.routers.push(place.id) }
  }

  Group { name: written.name.text, members }
}

// Checks steps against the network, and against the stretches that have been checked so far.
type Checker {
  network: Network,
  groups: List<Group>,
  names: Names,
  stretches: Stretches = Stretches.new(),
  stretch_ids: Map<Size, StretchId> = Map(),  // The key is a position among the declarations.
}

fn Checker.hop(self, from: RouterId, to: Name, via: Name?) -> Hop {
  claim if succeeds { result.from == from }

  hops = @network.hops_between(from, @names.id(to, :router))
  ends = "{@network.routers[from].name} and {to.text}"
  if via is some(name) {
    link: LinkId = @names.id(name, :link)
    return hops.first_where(hop => hop.link == link)
      else fail mistake(name, "link {name.text} doesn't join {ends}")
  }

  if hops.is_empty() {
    fail mistake(to, "no link joins {ends} (for the cheapest way, write ~>)")
  }

  if hops.size > 1 {
    choices = hops.map(hop => "'via {@network.link_names[hop.link]}'").join(" or ")
    fail mistake(to, "several links join {ends}, so add {choices}")
  }

  hops[0]
}

// The places that a name after `avoid` stands for.
fn Checker.places(self, name: Name) -> Closed {
  meaning = @names.meaning(name, [:router, :link, :group])
  match meaning.kind {
    :router => Closed { routers: [meaning.id] }
    :link => Closed { links: [meaning.id] }
    else => @groups[meaning.id].members
  }
}

// Whether the name is that of the place, or of a group that has it.
spec fn Checker.stands_for(self, name: Name, place: Place) -> Bool {
  @names.is_name_of(name, place)
    or (@names.meanings.get(name.text) is some(meaning)
      and meaning.kind == :group
      and meaning.id < @groups.size
      and @groups[meaning.id].members.has(place))
}

fn Checker.leg(self, from: RouterId, to: Name, avoid: [Name]) -> Leg {
  claim if succeeds { result.to != from }

  // It avoids each place that it names and each member of the groups that it names, and no other.
  claim every place: Place {
    if succeeds {
      result.avoid.has(place) == any name in avoid { @stands_for(name, place) }
    }
  }

  end = @names.id(to, :router)
  if end == from { fail mistake(to, "this leg starts and ends at {to.text}") }
  var closed = Closed {}
  for name in avoid {
    places = @places(name)
    if places.routers.first_where(router => router == from or router == end) is some(router) {
      own = @network.routers[router].name
      fail mistake(name, "this leg can't avoid {own}, which is one of its ends")
    }

    closed.routers.extend(places.routers)
    closed.links.extend(places.links)
  }

  Leg { to: end, avoid: Frozen.of(closed) }
}

fn Checker.stretch(self, from: RouterId, name: Name) -> StretchId {
  id = @stretch_ids[@names.id(name, :stretch)]
  start = @stretches.courses[id].from
  if start != from {
    (there, here) = (@network.routers[start].name, @network.routers[from].name)
    fail mistake(name, "{name.text} starts at {there}, but what comes before it ends at {here}")
  }

  id
}

fn Checker.course(self, written: syntax.Course) -> Course {
  claim if succeeds { result.is_sound(@stretches.courses) }

  // No step is left out. A stretch that it starts with is one part more.
  claim if succeeds and @names.meanings.get(written.from.text) is some(meaning) {
    result.parts.size == written.steps.size + if meaning.kind == :stretch { 1 } else { 0 }
  }

  start = @names.meaning(written.from, [:router, :stretch])
  first: StretchId? = if start.kind == :stretch { @stretch_ids[start.id] } else { none }
  var course =
    Course.starting_at(if first is some(id) { @stretches.courses[id].from } else { start.id })
  if first is some(id) { course.add(@stretches, :stretch(id)) }

  for step in written.steps {
    part: Part = match step {
      :hop(to, via) => :step(:hop(@hop(course.to, to, via)))
      :leg(to, avoid) => :step(:leg(@leg(course.to, to, avoid)))
      :stretch(name) => :stretch(@stretch(course.to, name))
    }

    course.add(@stretches, part)
  }

  if course.parts.is_empty() {
    fail mistake(written.from, "expected a step after {written.from.text}")
  }

  course
}

// These are positions among the declarations, since no stretch has its id yet.
fn stretches_used_by(written: syntax.Course, names: Names) -> List<Size> {
  start = names.meaning(written.from, [:router, :stretch])
  var used: List<Size> = if start.kind == :stretch { [start.id] } else { [] }
  for step in written.steps {
    if step is :stretch(name) { used.push(names.id(name, :stretch)) }
  }

  used
}

// Puts each stretch after those that it uses.
fn checking_order(stretches: [syntax.Course], names: Names) -> List<u32> {
  uses = stretches.map(stretch => stretches_used_by(stretch, names))
  graph.Graph.of(uses, (edges, used) => edges.add_all(used)).reverse_toposort() catch cycle {
    first = stretches[cycle.nodes[0]].name
    chain = cycle.nodes.map(id => stretches[id].name.text).join(" uses ")
    fail mistake(first, "a stretch can't contain itself, but {chain} uses {first.text}")
  }
}

pub fn check(declarations: Declarations) -> Plan {
  names = Names.of(declarations)
  order = checking_order(declarations.stretches, names)
  network = build_network(declarations, names)
  groups = declarations.groups.map(group => build_group(group, names))
  var checker = Checker { network, groups, names }
  for position in order {
    course = checker.course(declarations.stretches[position])
    checker.stretch_ids[position] = checker.stretches.add(course)
  }

  requests = declarations.routes.map(route => Request {
    name: route.name.text,
    course: checker.course(route),
  })

  Plan { network: checker.network, groups: checker.groups, stretches: checker.stretches, requests }
}
