# Reviews

## 2027-01-09, at 5bcdbde
I found one bug, a missed time limit, and no wrong answer or panic.

### Bug: an audit of the promised size takes 79 seconds
Input: 2,000 routers, 5,000 links and 5,000 two-leg routes of at most 253 hops. The routes run from
the end of a spur of 225 routers into a mesh, and each two neighboring links of the spur share a duct.

    awk 'function draw(n) { seed = seed * 48271 % 2147483647; return seed % n }
    function link(a, b) { print "link l" links++ " = r" a " r" b " cost " 1 + draw(1000) }
    BEGIN {
      seed = 1
      for (i = 0; i < 2000; i++) print "router r" i " limit 20"
      for (i = 1; i < 2000; i++) link(i < 1775 ? draw(i) : i - 1, i)
      while (links < 5000) { a = draw(1775); link(a, (a + 1 + draw(1774)) % 1775) }
      for (i = 1775; i < 1998; i++) print "group duct" i " = l" i ", l" i + 1
      for (i = 0; i < 5000; i++) print "route t" i " = r1999 ~> r" draw(800) " ~> r" 800 + draw(800)
    }' > net
    time tmp/main audit net > out

Right answer: a minute at most. NOTES.md promises that for this size, and the `--only` ticket says that
it covers routes of up to 255 hops. Neither limits the groups.

What it did: it took 79 s in each of two runs, and 5 minutes of CPU, on four idle cores with
`stet build`. Without the groups it took 54 s. A line of 2,000 routers with costly backup links, a duct
for each two neighboring links and routes of 255 hops took 73 s. These shapes are extreme: grids,
ladders, rings and hubs were well inside the minute, going by 500 routes on each.

### For the owner to decide
These are as README.md or NOTES.md describe them, but could hurt a user. The examples use
examples/europe.net.

1. Someone else's typo stops `--only`. With `route other = dub -> nowhere` in any file,
   `compile --only plain` prints no list and exits with 2, so the ticket's script still can't tell
   whether its own change is safe. This is an open question in NOTES.md.
2. A router that starts no route gets no warning if another name picks one.
   `fail --only par --only plain fra-prg` prints `plain: holds` and exits with 0. Yet `south` passes
   through par and strays, so someone who meant "the routes through par" gets an all-clear. Alone,
   `--only par` exits with 2, where the ticket says 0. That's the other open question.
3. Commenting out just the first line of a route gives its other lines to the route before it. Here
   `mine` gets a list to waw, and the exit code is 0:

       route mine = dub ~> fra
       # route old = dub ~> ams
           ~> waw

4. A file that's cut short can still be read, since a last line needs no line end. If
   `route r = dub ~> waw avoid ber` is cut after `waw`, its list goes through ber, and the exit code is 0.
5. Refusing an endless route on a grid of 10,000 routers took 9 s and 940 MB, as README.md warns. The
   other route still got its list, and `--only` skipped that cost.

### What I tried
- 16,000 random networks of up to 7 routers, against a model of my own that lists every path and tries
  every list. I compared the output and exit code of `compile`, of `fail` for every failure, of `audit`,
  and of each with `--only`. They had ties, parallel links, costs that differ by direction, the highest
  cost, groups, nested stretches, limits of 0 and 255, and names such as `via`, `cost`, `help` and `0`.
  Their declarations were shuffled over two files, with comments and CR LF between words. All agreed.
- About 50 odd files: bad numbers, misplaced `avoid` and `via`, NUL, byte-order marks, UTF-16, stretches
  that contain themselves, and the example's routes cut at every byte. Also the same file twice, a
  folder, a link, pipes, the program's own output, and a full or closed standard output.
- `--only` before and after the command, repeated, empty, without a value, and with names of other kinds.
- The time to compile and audit 14 kinds of network of 2,000 routers, including grids where all costs
  tie, legs that avoid 1,000 places, and 2,000 groups.

## 2027-01-09, at 6a066a0
A second review of the same code. I found one more missed time limit, and no wrong answer or panic.

### Bug: 5,000 routes of three hops take nearly three minutes to compile or audit
Input: 2,000 routers, 3,997 links, no groups and 5,000 two-leg routes. Each edge router has a link to
each of two core routers, all at one cost, and the routes' first leg avoids the link between the cores.

    awk 'BEGIN {
      print "router a, b limit 8"
      print "link core = a b cost 1"
      for (i = 0; i < 1998; i++) {
        print "router p" i " limit 8"
        print "link a" i " = a p" i " cost 10"
        print "link b" i " = b p" i " cost 10"
      }
      for (i = 0; i < 5000; i++) print "route t" i " = a ~> b avoid core ~> p" i % 1998
    }' > net
    time tmp/main audit net > out

Right answer: a minute at most, which NOTES.md promises for an audit of this size. README.md says that
compiling as many routes takes about 2 seconds, and only warns that long routes are slow.

What it did: on four idle cores, `audit` took 174 s with `stet build` and 160 s with a release. The
release's `compile` took 157 s. The audit takes 1 s without the `avoid`, without the second leg, or if
the costs don't tie. It takes 86 s if only 1,000 of the edge routers tie, and 17 s if 200 do. Routes
between edge routers can be as slow: 250 like `p1 ~> b avoid b1, core ~> p2` took 8.5 s.

The first review's bug is in a release too, where its network took 76 s.

### For the owner to decide
The first review's five points still stand. This one is as README.md and its ticket describe it.

6. A stray can go through an avoided router without being said to enter it, if an earlier leg could
   use that router. Here `fail ce` prints `r: strays, and its cost goes from 3 to 6`, with no `into b`,
   though every packet now goes `a -> b -> e` and reaches e straight from b. `fail` shows that path,
   but `audit` doesn't, and lists it among the other strays.

       router a, b, c, d, e limit 4
       link ab = a b cost 1    link bc = b c cost 1
       link ad = a d cost 1    link dc = d c cost 1
       link ce = c e cost 1    link be = b e cost 5
       route r = a ~> c ~> e avoid b

### What I tried
- 4,000 random networks of 8 to 48 routers, with routes of up to 140 steps in nested stretches, against
  a model of my own that counts paths. It checked that each list is faithful and the best, each printed
  path and refusal, the whole audit, six runs of `fail` and the exit codes. It found the legs that an
  entry covers by their hops, and not by cost. 1,600 of the lists were for routes of over 100 steps.
  All agreed.
- 55,000 copies of the example with words dropped, added, swapped or renamed, against a parser of my
  own. They had tabs, CR LF, byte-order marks and comments outside ASCII. Each of the 40,000 with a
  mistake was refused at the line and column of one, and the others were accepted.
- Signals during an audit and while it prints, pipes that stall for 75 s at either end, a non-blocking
  output, a limit on the output's size, one core, 5,000 files, a file replaced or rewritten while it's
  read, file names that aren't UTF-8, and about 35 odd command lines.
- The time for grids and a torus whose costs all tie and whose legs avoid places, leaf-and-spine
  networks, groups of 1,000 links, 5,000 parallel links, 200,000 routers on one line of a file,
  100,000 routes, a chain of 100,000 stretches, and a stretch doubled 200 times.
