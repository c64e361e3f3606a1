# Notes

## Open questions
There are none.

## Rules that must always hold
1. On the intact network, every path that my list permits follows my route to its end, even when
   costs tie.
2. No faithful list is shorter than mine, and none that's as short has fewer link entries.
3. If my route needs more entries than its first router supports, it's refused and never cut short.
   If it fits, it isn't refused.
4. A leg never touches a place that I told it to avoid, and is the cheapest that doesn't.
5. When a link fails, I'm told of exactly those lists that would leave their routes or lose packets.
6. A mistake in my files is reported with its line, and is never guessed at or skipped.
7. `compile` and `fail` never tell me that all is well without having checked a route.

## Other rules
- A leg whose cheapest paths tie may take any of them. A list may spread traffic over them, and spends
  no entry on choosing one.
- A link entry is only used from one of the link's ends.
- Every entry counts against the limit, including the one that reaches the destination, and a link
  that leaves the first router.
- A route isn't worked out again after a failure. A list strays if it leaves the paths that its route
  had on the intact network, even if the detour is now the cheapest.
- The first mistake that's found stops the command, and no list is printed. Every file's syntax is
  checked before any name is looked up, so that mistake may not be the earliest one.
- A lack of routes is only reported if the files and the command line have no other mistake. A stretch
  isn't a route, and a refused route is one.
- A refused route doesn't stop the others. Routes are reported in the order that they were declared.
- A file has to be UTF-8, and its lines end with LF or CR LF. A lone CR is a mistake, and so is any
  other line break in a comment, such as a form feed or U+2028.
- A message that says it found a character outside ASCII adds its code point, as in `'ü' (U+00FC)`.
- A declaration that stops short is reported where it stops.
- Every router has to state its limit, from 0 to 255, even if it starts no route. Only the first
  router's limit counts against a list.
- Routers, links, stretches and routes share one set of names, in which case matters. A name can't
  start with `-`, or be `router`, `link`, `stretch` or `route`.
- These are mistakes: a link from a router to itself, a route with no steps, a leg that ends where it
  starts or avoids one of its own ends, and a stretch that contains itself. An unused stretch is
  checked for mistakes too, but its legs' paths are only looked for when a route uses it.
- A route may visit a router or cross a link more than once. A stretch runs in one direction only.
- Where lists tie in both length and link entries, the order of the declarations decides. The same
  files always give the same list, and `fail` judges the one that `compile` prints.
- A refusal says how many entries are needed, with two exceptions, where it may only say that the
  limit is too low: a route of over 100 steps, and one with more steps than (limit + 1) times the
  number of routers.
- A link fails in both directions. Fast reroute isn't modeled, so a link entry for it drops packets.
  A list that would stray and then be dropped is reported as dropped.
