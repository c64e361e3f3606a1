# Notes

## Rules that must always hold
1. On the intact network, every path that my list permits follows my route to its end, even when
   costs tie.
2. No faithful list is shorter than mine, and none that's as short has fewer link entries.
3. If my route needs more entries than its first router supports, it's refused and never cut short.
   If it fits, it isn't refused.
4. A leg never touches a place that I told it to avoid, or a member of a group that it avoids, and is
   the cheapest that doesn't.
5. When a router, a link or a group fails, I'm told of exactly those lists that would leave their
   routes or lose packets, and of exactly the avoided places that each stray enters. The audit always
   agrees with `fail`: it shows every such failure, except those of the route's own ends, and no other.
6. A mistake in my files is reported with its line, and is never guessed at or skipped. No declaration
   runs on past a commented-out one.
7. No command tells me that all is well without having checked a route, and I never get a report
   unless every name after `--only` picked one.
8. Every route that I pick with `--only` is reported, with exactly the lines that it would get without
   it, and no other route is. Without it, every route is picked. Rules 3 and 5 speak of the picked routes.

## Other rules

### Lists
- A list may spread traffic over a leg's tied paths, and spends no entry on choosing one.
- Every entry counts against the limit, including the one that reaches the destination, and a link
  that leaves the first router. Only the first router's limit counts.
- Where lists tie in both length and link entries, the order of the declarations decides. The same
  files always give the same list.
- A refused route doesn't stop the others.
- A refusal says how many entries are needed, with two exceptions, where it may only say that the
  limit is too low: a route of over 100 steps, and one with more steps than (limit + 1) times the
  number of routers.

### Failures
- A route isn't worked out again after a failure. A list strays if it leaves the paths that its route
  had on the intact network, even if the detour is now the cheapest.
- A link fails in both directions, and fast reroute isn't modeled. A waypoint at a failed router is
  said to be unreachable, and a link entry to or from it to be down.
- A list that would stray and then be dropped is reported as dropped.
- The places that a stray enters are named once each, in ASCII order, and never by their group.
- The audit leaves out a failure only if the route's first or last router is itself down. It still
  tries a group that holds all of that router's links.
- Auditing 5,000 two-leg routes over 2,000 routers and 5,000 links should take a minute at most on four
  cores, if they have up to 255 hops and the report has up to four million lines. That holds however
  many paths tie, and for `compile` and `fail` too. Longer routes or reports may take longer, and so may
  the groups that README.md warns of, since groups have no limit.

### Files
- A file has to be UTF-8, and its lines end with LF or CR LF. A lone CR is a mistake, and so is any
  other line break in a comment, such as a form feed or U+2028.
- Routers, links, groups, stretches and routes share one set of names, in which case matters. A name
  can't start with `-`, or be `router`, `link`, `group`, `stretch` or `route`.
- Every router has to state its limit, even if it starts no route.
- A group has one or more routers and links. A place may be in several groups, or twice in one. Any
  other member is a mistake, even in an unused group.
- After `avoid`, a group means just what its members would, written in its place. So a refusal names
  the members, routers first and each as often as it's written. If a member is one of the leg's own
  ends, the mistake names that member, and is reported at the group's name in the leg.
- A route may visit a router or cross a link more than once. A stretch runs in one direction only.
- These are mistakes: a link from a router to itself, a route with no steps, a leg that ends where it
  starts or avoids one of its own ends, and a stretch that contains itself. An unused stretch is
  checked for mistakes too, but its legs' paths are only looked for when a route uses it.
- After a commented-out declaration, any word or sign that doesn't start a new one is said to follow it,
  even if no declaration before it could have taken that word. The name in the comment has to be a
  valid one, so `# route link = down` is an ordinary comment.
- A declaration that stops short is reported where it stops, even if a commented-out one comes next.
- A message that says it found a character outside ASCII adds its code point, as in `'ü' (U+00FC)`.

### The command line, and which mistake is reported
- `--only` may also stand before the command, or among its other arguments.
- The first mistake that's found stops the command, and no list is printed. Every file's syntax is
  checked before any name is looked up, so that mistake may not be the earliest one.
- The names after `--only` are looked up after the files and the name of `fail`'s failure have been
  checked. The first that isn't a route's or a router's is reported, even if it's a stretch's, a link's
  or a group's, and even if the others pick routes. Failing that, the first router that starts no route
  is reported.
- A lack of routes is only reported if the files and the command line have no other mistake. A stretch
  isn't a route, and a refused route is one. If the files declare none, that's what is said, even if
  `--only` names a router.
