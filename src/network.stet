// The routers and links of a backbone.

pub type RouterId = Size  // A position in `Network.routers`.
pub type LinkId = Size    // A position in `Network.link_names`.

// Routing protocols keep a link's cost in at most 32 bits. A cost of 0 would let packets loop.
pub const max_cost = 4_294_967_295

pub type Cost = Int where 1 <= it <= max_cost

// Routers advertise their limit in one byte. It also bounds the work that a route can ask for.
pub const max_limit = 255

// The number of entries that a router can put on a packet.
pub type Limit = Int where 0 <= it <= max_limit

pub data Router { name: Text, limit: Limit }

// One direction of a link.
pub data Hop { link: LinkId, from: RouterId, to: RouterId, cost: Cost }

pub type Place = router(RouterId) | link(LinkId)

// The places that a packet touches as it takes the hop.
pub fn Hop.places(self) -> [Place; 3] { [:router(@from), :link(@link), :router(@to)] }

pub type Network {
  pub readonly routers: List<Router> = [],
  pub readonly link_names: List<Text> = [],
  pub readonly leaving: List<List<Hop>> = [],   // For each router, the hops that start there.
  pub readonly entering: List<List<Hop>> = [],  // For each router, the hops that end there.
}
  // `leaving` and `entering` hold the same hops, each under the right router.
  claim @leaving.size == @routers.size and @entering.size == @routers.size
  claim every router in 0..@routers.size {
    every hop in @leaving[router] {
      hop.from == router and hop.to < @routers.size and @entering[hop.to].has(hop)
    }
  }
  claim every router in 0..@routers.size {
    every hop in @entering[router] {
      hop.to == router and hop.from < @routers.size and @leaving[hop.from].has(hop)
    }
  }

pub spec fn Network.has_hop(self, hop: Hop) -> Bool {
  hop.from < @leaving.size and @leaving[hop.from].has(hop)
}

pub fn Network.new() -> Network { Network {} }

pub fn Network.add_router(edit self, take router: Router) -> ignorable RouterId {
  @routers.push(router)
  @leaving.push([])
  @entering.push([])
  @routers.size - 1
}

// Adds a link that costs `cost` from `from` to `to`, and `back` in the other direction.
pub fn Network.add_link(
  edit self,
  name: Str,
  from: RouterId,
  to: RouterId,
  cost: Cost,
  back: Cost,
) -> ignorable LinkId {
  link = @link_names.size
  @link_names.push(name)
  @add_hop(Hop { link, from, to, cost })
  @add_hop(Hop { link, from: to, to: from, cost: back })
  link
}

fn Network.add_hop(edit self, hop: Hop) {
  require hop.from < @routers.size, hop.to < @routers.size

  @leaving[hop.from].push(hop)
  @entering[hop.to].push(hop)
}

pub fn Network.hops_between(self, from: RouterId, to: RouterId) -> List<Hop> {
  @leaving[from].filter(hop => hop.to == to)
}

pub fn Network.name_of(self, place: Place) -> Str {
  match place {
    :router(router) => @routers[router].name
    :link(link) => @link_names[link]
  }
}

// Places that a path may not use, because a leg avoids them or because they've failed.
pub data Closed { routers: List<RouterId> = [], links: List<LinkId> = [] }

pub fn Closed.blocks(self, hop: Hop) -> Bool {
  @links.has(hop.link) or @routers.has(hop.from) or @routers.has(hop.to)
}

pub spec fn Closed.has(self, place: Place) -> Bool {
  match place {
    :router(router) => @routers.has(router)
    :link(link) => @links.has(link)
  }
}

pub fn Closed.places(self) -> List<Place> {
  claim every place: Place { result.has(place) == @has(place) }

  @routers.map(router => Place.router(router)) + @links.map(link => Place.link(link))
}

pub fn Closed.has_any(self, places: Set<Place>) -> Bool {
  @routers.any(router => places.has(:router(router))) or @links.any(link => places.has(:link(link)))
}
