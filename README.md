# waypoints

Turns a wanted backbone route into the shortest list of waypoints and links that ordinary
cheapest-path forwarding will follow faithfully, and shows which lists would stray if a router, a link
or a group of them failed.

## Running it

    stet release -o out/waypoints

The files in examples/ describe a small backbone, and these groups and routes:

    group sea  = sea-1, sea-2
    group east = ber, fra-ber

    stretch crossing = dub -> lon -> ams via sea-2

    route plain  = dub ~> fra
    route south  = dub -> lon -> par ~> waw avoid east
    route cable  = crossing ~> waw
    route scenic = crossing -> fra -> ber -> prg -> waw

`compile` prints each route's list, with the path that each entry gives:

    $ out/waypoints compile examples/europe.net examples/europe.routes
    plain: dub to fra, cost 17, 1 of 3 entries
      waypoint fra  dub -> lon -> par -> fra (tied paths also use ams-fra, sea-1, sea-2)
    south: dub to waw, cost 30, 3 of 3 entries
      waypoint par  dub -> lon -> par
      waypoint prg  par -> fra -> prg
      waypoint waw  prg -> waw
    cable: dub to waw, cost 26, 3 of 3 entries
      waypoint lon  dub -> lon
      link sea-2    lon -> ams via sea-2
      waypoint waw  ams -> ber -> waw
    scenic: refused: it needs 6 entries, and dub supports 3

A `waypoint` sends the packet to that router by any of the cheapest paths. A `link` sends it across
that link, from the router where it is, and drops it if the link fails. So among a route's shortest
lists, you get one with the fewest link entries.

`fail` says whether each of those lists holds, strays or has its packets dropped once the routers
have settled after the failure of a router, a link or a group. A failed router acts as if all its
links had failed. Under a list that strays are the entries that go another way:

    $ out/waypoints fail fra-prg examples/europe.net examples/europe.routes
    plain: holds
    south: strays into ber, fra-ber, and its cost goes from 30 to 35
      waypoint prg  par -> fra -> ber -> prg
    cable: holds
    scenic: refused: it needs 6 entries, and dub supports 3

A list strays *into* a place if one of its entries can now touch it, couldn't on the intact network,
and covers at least one hop of a leg that avoids it. One of several tied paths is enough.

`audit` tries each router, link and group in turn, and gives the verdict of `fail` wherever a list
doesn't hold. Drops come first, then strays into avoided places, then other strays. It leaves out the
failures that take down a route's first or last router, since no list survives those:

    $ out/waypoints audit examples/europe.net examples/europe.routes
    plain: holds in 18 of 20 failures
      dub-lon: dropped at dub, because waypoint fra is unreachable
      lon: dropped at dub, because waypoint fra is unreachable
    south: holds in 11 of 20 failures
      dub-lon: dropped at dub, because waypoint par is unreachable
      lon: dropped at dub, because waypoint par is unreachable
      par: dropped at dub, because waypoint par is unreachable
      prg: dropped at par, because waypoint prg is unreachable
      fra: strays into ber, and its cost goes from 30 to 41
      fra-prg: strays into ber, fra-ber, and its cost goes from 30 to 35
      prg-waw: strays into ber, and its cost goes from 30 to 33
      lon-par: strays, and its cost goes from 30 to 42
      par-fra: strays, and its cost goes from 30 to 40
    cable: holds in 11 of 20 failures
      ams: dropped at lon, because link sea-2 is down
      dub-lon: dropped at dub, because waypoint lon is unreachable
      lon: dropped at dub, because waypoint lon is unreachable
      sea: dropped at lon, because link sea-2 is down
      sea-2: dropped at lon, because link sea-2 is down
      ams-ber: strays, and its cost goes from 26 to 30
      ber: strays, and its cost goes from 26 to 30
      ber-waw: strays, and its cost goes from 26 to 30
      east: strays, and its cost goes from 26 to 30
    scenic: refused: it needs 6 entries, and dub supports 3

Each command takes `--only NAME`, to report on just some of the routes. A route's name picks that
route. A router's name picks the routes that start there, even by a stretch, and not those that just
pass through it or end there. Repeat the option to pick more:

    $ out/waypoints fail --only plain --only cable fra-prg examples/europe.net examples/europe.routes
    plain: holds
    cable: holds

Picked routes are reported once each, in the order that they were declared, with the lines that they
would get without `--only`. The others aren't compiled or audited, so their refusals and strays don't
affect the exit code. A mistake anywhere in the files still stops the command.

The exit code is 0 if all is well, 1 if a route is refused or a list doesn't hold, 2 for a mistake in
the files or the command line, and 3 if the output couldn't be written. If its reader goes away, as
after `| head`, it's 141. It's a mistake if the files between them declare no route, or if any name
after `--only` picks none, because it isn't a route's or a router's, or no route starts there. Several
names may pick the same route.

## Writing the files

| Write | To mean |
|-|-|
| `router a, b limit 4` | Routers that can each put 4 entries on a packet. Limits run from 0 to 255. |
| `link ab = a b cost 10` | A link that costs 10 each way. Costs run from 1 to 4294967295. |
| `link ab = a b cost 10 back 15` | The same, but it costs 15 from b to a. |
| `group duct = ab, cd, e` | Routers and links that fail together, or that a leg can avoid by one name. A group can't hold a group. |
| `route NAME = START STEP...` | A route to compile. START is a router or a stretch. |
| `stretch NAME = START STEP...` | A piece for routes and other stretches to use. |

| Step | Meaning |
|-|-|
| `-> b` | Hop to the neighbor b. If several links lead there, write `-> b via LINK`. |
| `~> b` | Take a cheapest path to b. If several tie, any of them will do. |
| `~> b avoid x, y` | The same, among the paths that keep clear of these routers, links and groups. It applies to this leg alone. |
| `+ NAME` | Follow a stretch that starts here. |

Declarations may come in any order and in any of the files, and may run over several lines. `#`
starts a comment. A name has ASCII letters, digits, `_`, `.` and `-`.

No declaration may run on past a line that holds only a commented-out declaration, since nobody could
tell whose the next line is. That's a comment that begins with `route`, `stretch`, `group` or `link`,
then a name, then `=`, after any `#`s, spaces and tabs. Such a line is fine between declarations. The
rule goes no further than that. If you delete a declaration's first line, or its comment begins in
another way, as in `# was: route old = dub`, or follows words on its line, its other lines still join
the declaration before them wherever they fit.

A file that's cut short is read as it stands, if what's left is valid. If
`route r = dub ~> waw avoid ber` is cut after `waw`, its list may go through ber.

## What's proved and what's tested

These are proved for every network and every route, whenever the compiler gives an answer. The proofs
are about the answers that it works out. Reading your files and printing those answers are only tested,
as listed below. Each rule names the files in src/ that have its claims.

- A list is *faithful*: on the intact network it permits at least one path, and every path that it
  permits follows the route to its end, even when costs tie. No faithful list is shorter, and none
  that's as short has fewer link entries. (compile.stet)
- A list is never longer than its first router's limit. A route is refused if no faithful list would
  fit, and never otherwise. (compile.stet, report.stet)
- A route's cost is the cost of each path that follows it. (compile.stet)
- A stretch means the same as its steps, however it's nested. Every route that's accepted joins up and
  has as many steps as were written, and no stretch contains itself. (stretches.stet, plan.stet)
- A leg never touches what it avoids, and is a cheapest path among those that don't. It avoids exactly
  the places that it names and the members of the groups that it names. A group has exactly the members
  that it names. (route.stet, plan.stet)
- The path for a waypoint is a cheapest one, and its tied links are all the others that a cheapest path
  can take, and no more. (cheapest.stet)
- Whichever routers and links fail, a list gets the right verdict. (failure.stet)
  - It holds if its packets still arrive, and only by paths that follow the route.
  - It strays if they arrive by other paths. Its new cost and the entries that go another way are exact.
  - Otherwise it's dropped, at the router where the first entry that can't be followed starts.
- A stray comes with all the avoided places that it enters, and no others. The proof takes an entry to
  cover a leg if they overlap when the route is measured by cost. That this is the same as sharing a
  hop is only tested. (failure.stet, avoided.stet, compile.stet)
- Of the failures that it's given, an audit finds each that would make the list stray or lose packets,
  and no other. It leaves out those of the route's own ends. Its counts are exact, and its verdicts meet
  the two rules above. (audit.stet)
- `--only` picks exactly the routes that you name and those that start at a router that you name, once
  each and in order. Without it, every route is picked. A name is called unknown exactly when no route
  or router has it. (picking.stet)
- There's no report unless every name after `--only` picks a route. Which name is blamed is only
  tested. (picking.stet, main.stet)
- A report has one part for each picked route and nothing else, and finds that all is well exactly when
  each part does. (report.stet)
- No command finds that all is well unless at least one route is picked, and every picked route has a
  faithful list that fits. (report.stet, main.stet)

These are only tested:

- reading the command line and the files, and reporting each mistake with its line, including a
  declaration that runs on past a commented-out one
- that the network, groups and routes are the ones that you wrote: what each name stands for, the links,
  costs and limits, each route's name, start and steps, and the order of the routes
- that `fail` and `audit` judge the same list that `compile` prints
- that `fail` takes down the places that you named, and an audit is given every router, link and group
- the exit code, including that `fail` and `audit` exit with 1 when a list strays or is dropped
- the printed text, including that each path belongs to the entry and failure that it's shown for, a
  refusal's reason and number of entries, and the order of an audit's lines
- that a picked route gets the same lines as it would without `--only`, and that the others take no
  time to compile or audit
- which of several equally good lists a route gets, and that it's the same with or without the table
  of cheapest paths that's described below
- that the compiler always finishes with an answer, how long it takes, and the memory that it takes to
  refuse a long route

On small random networks, every line that the commands print is compared with a model that lists
every path and tries every list, each audit with what `fail` prints for every failure, and what
`--only` prints with the whole report.

A route's memory grows with its limit and with the tied hops of its legs. Under a limit of 255,
refusing an endless run of legs from corner to corner of a grid of 10,000 routers takes 1 GB.

On four cores, 5,000 routes of two legs each over 2,000 routers and 5,000 links take about a second to
compile or audit on a random network or a grid. They take 2 s if one leg has 2,000 tied paths, and 20 s
if both do. Routes of up to 255 hops took 12 to 25 s to audit on the hard networks in test/, with
reports of up to four million lines. With `--only`, auditing one route of the grid's 5,000 takes under
0.1 s.

An audit keeps its whole report in memory, which is about 700 MB for four million lines. Its time grows
with the square of its routes' length, so on a ring of that size, routes of 900 hops take 25 s and
1.4 GB. It also grows with the number and size of the groups. Hundreds of groups take nearly a minute
if each has 300 links, or cuts a route on both sides of a large mesh, and more would take longer.

Those times rely on a table of the cheapest paths between all routers, which takes 100 MB for 2,000. It's
made if there are at most 3,000 routers, and about one picked route or more for every 50 of them. Without
it the answers are the same, but a route with thousands of tied paths takes a search for each.
