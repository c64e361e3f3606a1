# waypoints

Turns a wanted backbone route into the shortest list of waypoints and links that ordinary
cheapest-path forwarding will follow faithfully, and shows which lists would stray if a link failed.

## Running it

    stet release -o out/waypoints

The files in examples/ describe a small backbone, and these routes over it:

    stretch crossing = dub -> lon -> ams via sea-2

    route plain  = dub ~> fra
    route south  = dub -> lon -> par ~> waw avoid ber
    route cable  = crossing ~> waw
    route scenic = crossing -> fra -> ber -> prg -> waw

`compile` prints each route's list, with the path that each entry gives:

    $ out/waypoints compile examples/europe.net examples/europe.routes
    plain: dub to fra, cost 17, 1 of 3 entries
      waypoint fra  dub -> lon -> par -> fra (tied paths also use ams-fra, sea-1, sea-2)
    south: dub to waw, cost 30, 3 of 3 entries
      waypoint par  dub -> lon -> par
      waypoint prg  par -> fra -> prg
      waypoint waw  prg -> waw
    cable: dub to waw, cost 26, 3 of 3 entries
      waypoint lon  dub -> lon
      link sea-2    lon -> ams via sea-2
      waypoint waw  ams -> ber -> waw
    scenic: refused: it needs 6 entries, and dub supports 3

A `waypoint` sends the packet to that router by any of the cheapest paths. A `link` sends it across
that link, from the router where it is.

`fail` says whether each of those lists holds, strays or has its packets dropped once the routers
have settled after a link's failure. Under a list that strays are the entries that go another way:

    $ out/waypoints fail fra-prg examples/europe.net examples/europe.routes
    plain: holds
    south: strays, and its cost goes from 30 to 35
      waypoint prg  par -> fra -> ber -> prg
    cable: holds
    scenic: refused: it needs 6 entries, and dub supports 3

The exit code is 0 if all is well, 1 if a route is refused or a list doesn't hold, 2 for a mistake in
the files or the command line, and 3 if the output couldn't be written.

## Writing the files

| Write | To mean |
|-|-|
| `router a, b limit 4` | Routers that can each put 4 entries on a packet. |
| `link ab = a b cost 10` | A link that costs 10 each way. Costs run from 1 to 4294967295. |
| `link ab = a b cost 10 back 15` | The same, but it costs 15 from b to a. |
| `route NAME = START STEP...` | A route to compile. START is a router or a stretch. |
| `stretch NAME = START STEP...` | A piece for routes and other stretches to use. |

| Step | Meaning |
|-|-|
| `-> b` | Hop to the neighbor b. If several links lead there, write `-> b via LINK`. |
| `~> b` | Take a cheapest path to b. If several tie, any of them will do. |
| `~> b avoid x, y` | The same, among the paths that keep clear of these routers and links. It applies to this leg alone. |
| `+ NAME` | Follow a stretch that starts here. |

Declarations may come in any order and in any of the files, and may run over several lines. `#`
starts a comment. A name has ASCII letters, digits, `_`, `.` and `-`.

## What's proved and what's tested

These are proved for every network and every series of hops and legs, whenever the compiler gives an
answer. The claims are in src/compile.stet, src/route.stet, src/cheapest.stet and src/failure.stet.

- On the intact network, a list permits at least one path, and every path that it permits follows
  the route to its end, even when costs tie.
- No shorter list does that.
- The cost that's worked out for a route is the cost of each path that follows it.
- A list is never longer than its first router's limit, and the compiler only refuses a route if no
  faithful list would fit.
- A leg is a cheapest path among those that keep clear of what it avoids, and never touches those places.
- The path that's found to show for a waypoint is a cheapest one, and the links that are found to tie
  are exactly the others that a cheapest path can take.
- When a link fails, a list holds, strays or is dropped just as `fail` works out.

The rest is only tested, much of it against a model that lists every path and tries every list on
small random networks:

- reading the files, reporting their mistakes, and printing the lists and their paths
- writing out stretches, and refusing early a route that has far too many steps to fit
- that the compiler always finishes with an answer

On four cores, 5,000 routes of two legs each over 2,000 routers take about 2 seconds.
