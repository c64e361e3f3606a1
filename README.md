# waypoints

`waypoints` is a command for engineers who need traffic to take a certain route across a backbone
network. Routers send a packet along the cheapest paths, unless the first router puts a short list of
instructions on it. Each instruction is called an *entry*, and a router supports only so many of them.
There are two kinds:

- A *waypoint* sends the packet to a certain router, by any of the cheapest paths.
- A *link* entry sends it across a certain link, from the router where it is, and drops it if that link
  has failed.

You describe your network and the routes that you want in text files. For each route, the command works
out the shortest list that keeps every packet on it, even where costs tie. It can also show which lists
would stray from their routes, or lose packets, if part of the network failed.

## Compiling routes

With Stet installed, run this in the project's folder to build the command as out/waypoints:

    stet release -o out/waypoints

The file examples/europe.net describes a small backbone, with lines like these:

    router dub limit 3
    link dub-lon = dub lon cost 6
    group east = ber, fra-ber

So the router dub supports three entries, and its link to lon costs 6. A *group* gives one name to
several routers and links. The file examples/europe.routes asks for four routes:

    stretch crossing = dub -> lon -> ams via sea-2

    route plain  = dub ~> fra
    route south  = dub -> lon -> par ~> waw avoid east
    route cable  = crossing ~> waw
    route scenic = crossing -> fra -> ber -> prg -> waw

Here `->` is a *hop* to a neighbor, and `~>` is a *leg*, which takes a cheapest path and may avoid some
places. A *stretch* is a piece that routes can share. The `compile` command prints each route's list,
with the path that each entry gives:

    $ out/waypoints compile examples/europe.net examples/europe.routes
    plain: dub to fra, cost 17, 1 of 3 entries
      waypoint fra  dub -> lon -> par -> fra (tied paths also use ams-fra, sea-1, sea-2)
    south: dub to waw, cost 30, 3 of 3 entries
      waypoint par  dub -> lon -> par
      waypoint prg  par -> fra -> prg
      waypoint waw  prg -> waw
    cable: dub to waw, cost 26, 3 of 3 entries
      waypoint lon  dub -> lon
      link sea-2    lon -> ams via sea-2
      waypoint waw  ams -> ber -> waw
    scenic: refused: it needs 6 entries, and dub supports 3

The route scenic is refused, because its list wouldn't fit, and a list is never cut short. Among a
route's shortest lists, you get one with the fewest link entries, since those can't get around a
failure.

## Trying failures

The `fail` command says whether each of those lists holds, strays or has its packets dropped once the
routers have settled after the failure of a router, a link or a group. A failed router acts as if all
its links had failed, and a group's members all fail at once. Under a list that strays are the entries
that go another way:

    $ out/waypoints fail fra-prg examples/europe.net examples/europe.routes
    plain: holds
    south: strays into ber, fra-ber, and its cost goes from 30 to 35
      waypoint prg  par -> fra -> ber -> prg
    cable: holds
    scenic: refused: it needs 6 entries, and dub supports 3

A list strays *into* a place if one of its entries can now touch it, couldn't on the intact network,
and covers at least one hop of a leg that avoids it. One of several tied paths is enough.

The `audit` command tries each router, link and group in turn, and gives the verdict of `fail`
wherever a list doesn't hold. Drops come first, then strays into avoided places, then other strays. It
leaves out the failures that take down a route's first or last router, since no list survives those:

    $ out/waypoints audit examples/europe.net examples/europe.routes
    plain: holds in 18 of 20 failures
      dub-lon: dropped at dub, because waypoint fra is unreachable
      lon: dropped at dub, because waypoint fra is unreachable
    south: holds in 11 of 20 failures
      dub-lon: dropped at dub, because waypoint par is unreachable
      lon: dropped at dub, because waypoint par is unreachable
      par: dropped at dub, because waypoint par is unreachable
      prg: dropped at par, because waypoint prg is unreachable
      fra: strays into ber, and its cost goes from 30 to 41
      fra-prg: strays into ber, fra-ber, and its cost goes from 30 to 35
      prg-waw: strays into ber, and its cost goes from 30 to 33
      lon-par: strays, and its cost goes from 30 to 42
      par-fra: strays, and its cost goes from 30 to 40
    cable: holds in 11 of 20 failures
      ams: dropped at lon, because link sea-2 is down
      dub-lon: dropped at dub, because waypoint lon is unreachable
      lon: dropped at dub, because waypoint lon is unreachable
      sea: dropped at lon, because link sea-2 is down
      sea-2: dropped at lon, because link sea-2 is down
      ams-ber: strays, and its cost goes from 26 to 30
      ber: strays, and its cost goes from 26 to 30
      ber-waw: strays, and its cost goes from 26 to 30
      east: strays, and its cost goes from 26 to 30
    scenic: refused: it needs 6 entries, and dub supports 3

## Picking routes

Each command takes `--only NAME`, to report on just some of the routes. A route's name picks that
route. A router's name picks the routes that start there, even by a stretch, and not those that just
pass through it or end there. Repeat the option to pick more:

    $ out/waypoints fail --only plain --only cable fra-prg examples/europe.net examples/europe.routes
    plain: holds
    cable: holds

Routes are always reported once each, in the order that they were declared. A picked route gets the
lines that it would get without `--only`. The others aren't compiled or audited, so their refusals and
strays don't affect the exit code. A mistake anywhere in the files still stops the command.

## Exit codes

The exit code is 0 if all is well, 1 if a route is refused or a list doesn't hold, 2 for a mistake in
the files or the command line, and 3 if the output couldn't be written. If its reader goes away, as
after `| head`, it's 141. It's a mistake if the files between them declare no route, or if any name
after `--only` picks none, because it isn't a route's or a router's, or no route starts there. Several
names may pick the same route.

## Writing the files

| Write | To mean |
|-|-|
| `router a, b limit 4` | Routers that can each put 4 entries on a packet. Limits run from 0 to 255. |
| `link ab = a b cost 10` | A link that costs 10 each way. Costs run from 1 to 4294967295. |
| `link ab = a b cost 10 back 15` | The same, but it costs 15 from b to a. |
| `group duct = ab, cd, e` | Routers and links that fail together, or that a leg can avoid by one name. A group can't hold a group. |
| `route NAME = START STEP...` | A route to compile. START is a router or a stretch. |
| `stretch NAME = START STEP...` | A piece for routes and other stretches to use. |

| Step | Meaning |
|-|-|
| `-> b` | Hop to the neighbor b. If several links lead there, write `-> b via LINK`. |
| `~> b` | Take a cheapest path to b. If several tie, any of them will do. |
| `~> b avoid x, y` | The same, among the paths that keep clear of these routers, links and groups. It applies to this leg alone. |
| `+ NAME` | Follow a stretch that starts here. |

Declarations may come in any order and in any of the files, and may run over several lines. `#`
starts a comment. A name has ASCII letters, digits, `_`, `.` and `-`.

No declaration may run on past a line that holds only a commented-out declaration, since nobody could
tell whose the next line is. That's a comment that begins with `route`, `stretch`, `group` or `link`,
then a name, then `=`, after any `#`s, spaces and tabs. Such a line is fine between declarations. The
rule goes no further than that. If you delete a declaration's first line, or its comment begins in
another way, as in `# was: route old = dub`, or follows words on its line, its other lines still join
the declaration before them wherever they fit.

A file that's cut short is read as it stands, if what's left is valid. If
`route r = dub ~> waw avoid ber` is cut after `waw`, its list may go through ber.

## What's proved and what's tested

These things are proved for every network and every route, whenever the program gives an answer. Each
names the files in src/ that have its claims.

- **A route means what it says.** A stretch is the same as its steps, and a route that's accepted
  joins up and loses no step. A leg keeps clear of exactly the places and the groups' members that it
  names, and is a cheapest path among those that do. (plan.stet, stretches.stet, route.stet)
- **A list keeps to its route, and is the best that does.** On the intact network it permits some
  path, and every path that it permits follows the route to its end, at the cost that's given. No such
  list is shorter, and none that's as short has fewer link entries. A route is refused exactly when no
  such list fits its first router's limit. A waypoint's path and tied links are exact. (compile.stet,
  cheapest.stet)
- **A failure gets the right verdict.** That includes where packets are dropped, and a stray's new
  cost, the entries that go another way and the avoided places that it enters. Of the failures that
  it's given, an audit counts and finds exactly those in which the list doesn't hold, apart from those
  of the route's own ends. (failure.stet, avoided.stet, audit.stet)
- **A report covers exactly the picked routes,** once each and in order, and there's none unless every
  name after `--only` picks a route. No command finds that all is well unless it has checked a route,
  and every picked route has a list that fits. (picking.stet, report.stet, main.stet)

The proofs are about the answers that the program works out, and what comes before and after that is
only tested. That includes reading the command line and the files, reporting their mistakes, and
turning what you wrote into the right network, groups and routes. It also includes the exit code and
all the printed text, such as a refusal's reason and the order of an audit's lines.

The steps that join the proved parts are only tested too: that `fail` and `audit` judge the list that
`compile` prints, that they take down the right places, that an audit tries every router, link and
group, and that `--only` changes no route's lines. The proof about avoided places takes an entry to
cover a leg if they overlap by cost, and tests check that this is the same as sharing a hop. It's also
only tested which of several equally good lists a route gets, that the program always finishes, and
how much time and memory it takes.

On small random networks, the tests compare every line that the commands print with a slow model that
lists every path and tries every list. To run the proofs and all the tests, use `stet prove --thorough`
and then `stet test --thorough --scripts`.

## Time and memory

A route's memory grows with its limit and with the tied hops of its legs. Under a limit of 255,
refusing an endless run of legs from corner to corner of a grid of 10,000 routers takes 1 GB.

On four cores, 5,000 routes of two legs each over 2,000 routers and 5,000 links take about a second to
compile or audit on a random network or a grid. They take 2 s if one leg has 2,000 tied paths, and 20 s
if both do. Routes of up to 255 hops took 12 to 25 s to audit on the hard networks in test/, with
reports of up to four million lines. With `--only`, auditing one route of the grid's 5,000 takes under
0.1 s.

An audit keeps its whole report in memory, which is about 700 MB for four million lines. Its time grows
with the square of its routes' length, so on a ring of that size, routes of 900 hops take 25 s and
1.4 GB. It also grows with the number and size of the groups. Hundreds of groups take nearly a minute
if each has 300 links, or cuts a route on both sides of a large mesh, and more would take longer.

Those times rely on a table of the cheapest paths between all routers, which takes 100 MB for 2,000.
It's made if there are at most 3,000 routers, and about one picked route or more for every 50 of them.
Without it the answers are the same, which is only tested, but a route with thousands of tied paths
takes a search for each.
