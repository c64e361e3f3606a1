// Turns declarations into a network and the routes wanted on it. It looks up every name, and
// reports any mistake that can be seen without finding a path.
import ./network { Closed, Hop, LinkId, Network, Router, RouterId }
import ./route { Leg, Step }
import ./syntax { Declarations, Mistake, Name }

pub data Request { name: Text, from: RouterId, steps: List<Step> }

pub data Plan { network: Network, requests: List<Request> }

type Kind = router | link | route

// What a name stands for. `id` is its position among the declarations of its kind.
data Meaning { kind: Kind, id: Size }

// All kinds share one set of names, so that a place to avoid can only mean one thing.
type Names { meanings: Map<Text, Meaning> }

fn mistake(name: Name, message: Str) -> Mistake { Mistake { at: name.at, message } }

fn Names.define(edit self, name: Name, kind: Kind, id: Size) {
  if @meanings.get(name.text) is some(other) {
    fail mistake(name, "'{name.text}' is also the name of a {other.kind.name}")
  }

  @meanings[name.text] = Meaning { kind, id }
}

fn Names.of(declarations: Declarations) -> Names {
  var names = Names { meanings: Map() }
  for id, router in declarations.routers { names.define(router.name, :router, id) }
  for id, link in declarations.links { names.define(link.name, :link, id) }
  for id, route in declarations.routes { names.define(route.name, :route, id) }
  names
}

// Looks up a name, which has to be of one of these kinds.
fn Names.meaning(self, name: Name, kinds: [Kind]) -> Meaning {
  found = @meanings.get(name.text)
  if found is some(meaning) and kinds.has(meaning.kind) { return meaning }

  wanted = kinds.map(kind => kind.name).join(" or ")
  other = found else fail mistake(name, "no {wanted} is named '{name.text}'")
  fail mistake(name, "'{name.text}' is a {other.kind.name}, not a {wanted}")
}

fn Names.id(self, name: Name, kind: Kind) -> Size { @meaning(name, [kind]).id }

fn build_network(declarations: Declarations, names: Names) -> Network {
  var network = Network.new()
  for router in declarations.routers {
    network.add_router(Router { name: router.name.text, limit: router.limit })
  }

  for link in declarations.links {
    from = names.id(link.from, :router)
    to = names.id(link.to, :router)
    if from == to {
      fail mistake(link.to, "a link has to join two different routers")
    }

    network.add_link(link.name.text, from, to, link.cost, link.back)
  }

  network
}

// Checks the steps of routes against the network.
type Checker { network: Network, names: Names }

fn Checker.hop(self, from: RouterId, to: Name, via: Name?) -> Hop {
  hops = @network.hops_between(from, @names.id(to, :router))
  ends = "{@network.routers[from].name} and {to.text}"
  if via is some(name) {
    link: LinkId = @names.id(name, :link)
    return hops.first_where(hop => hop.link == link)
      else fail mistake(name, "link {name.text} doesn't join {ends}")
  }

  if hops.is_empty() {
    fail mistake(to, "no link joins {ends} (for the cheapest way, write ~>)")
  }

  if hops.size > 1 {
    choices = hops.map(hop => "'via {@network.link_names[hop.link]}'").join(" or ")
    fail mistake(to, "several links join {ends}, so add {choices}")
  }

  hops[0]
}

fn Checker.leg(self, from: RouterId, to: Name, avoid: [Name]) -> Leg {
  var leg = Leg { to: @names.id(to, :router), avoid: Closed {} }
  if leg.to == from { fail mistake(to, "this leg starts and ends at {to.text}") }
  for name in avoid {
    place = @names.meaning(name, [:router, :link])
    if place.kind == :link {
      leg.avoid.links.push(place.id)
    } else if place.id == from or place.id == leg.to {
      fail mistake(name, "this leg can't avoid {name.text}, which is one of its ends")
    } else {
      leg.avoid.routers.push(place.id)
    }
  }

  leg
}

fn Checker.request(self, route: syntax.Route) -> Request {
  from = @names.id(route.from, :router)
  if route.steps.is_empty() {
    fail mistake(route.from, "expected a step after {route.from.text}")
  }

  var steps = List<Step>(), at = from
  for written in route.steps {
    step: Step = match written {
      :hop(to, via) => :hop(@hop(at, to, via))
      :leg(to, avoid) => :leg(@leg(at, to, avoid))
    }

    at = step.end()
    steps.push(step)
  }

  Request { name: route.name.text, from, steps }
}

pub fn check(declarations: Declarations) -> Plan {
  names = Names.of(declarations)
  checker = Checker { network: build_network(declarations, names), names }
  requests = declarations.routes.map(route => checker.request(route))
  Plan { network: checker.network, requests }
}
