import random

fn parse(text: Str) -> Declarations {
  var declarations = Declarations {}
  declarations.read(0, text)
  declarations
}

// The mistake's byte offset and message.
fn mistake_in(text: Str) -> Text {
  _ = parse(text) catch mistake { return "{mistake.at.offset}: {mistake.message}" }
  "no mistake"
}

test "routers share a limit, and a link costs the same both ways unless it says otherwise" {
  parsed = parse("router a, b-1.x limit 3 # two\r\nlink l = a b cost 5\nlink m = a b cost 5 back 7")
  expect parsed.routers.map(router => "{router.name.text} {router.limit}") == ["a 3", "b-1.x 3"]
  expect parsed.links.map(link => (link.cost, link.back)) == [(5, 5), (5, 7)]
}

test "a route needs no spaces around its arrows, and may run over several lines" {
  route = parse("route r=a-1->b via l->c\n  # onward\n  ~>d avoid x,y").routes[0]
  expect route.from.text == "a-1" and route.steps.size == 3
  expect route.steps[0] is :hop(to, some(via)) and to.text == "b" and via.text == "l"
  expect route.steps[1] is :hop(_, none)
  expect route.steps[2] is :leg(_, avoid) and avoid.map(name => name.text) == ["x", "y"]
}

test "a group has one or more members, and its keyword can't be a name" {
  group = parse("group sea = one,\n two, one").groups[0]
  expect group.name.text == "sea" and group.members.map(name => name.text) == ["one", "two", "one"]
  expect mistake_in("group g =\ngroup h = a")
    == "9: expected a router or a link, but found the next declaration"
  expect mistake_in("router group limit 1")
    == "7: expected a name for the router, but found 'group'"
}

test "a cost has to be a whole number in range" {
  cost = each("0", "-1", "1.5", "4294967296", "99999999999999999999", "5km")
  expect mistake_in("link l = a b cost {cost}")
    == "18: expected a cost from 1 to 4294967295, but found '{cost}'"
  expect mistake_in("link l = a b cost 4294967295 back 1") == "no mistake"
}

test "a limit is accepted just if it fits in a byte" (large: u64) {
  for limit in List.filled_by(300, small => u64(small)) + [large] {
    text = "router a limit {limit}"
    if limit <= 255 {
      expect parse(text).routers[0].limit == Int(limit)
    } else {
      expect mistake_in(text) == "15: expected a limit from 0 to 255, but found '{limit}'"
    }
  }
}

test "a mistake says what was expected, and where" {
  expect mistake_in("router a") == "8: expected 'limit', but found the end of the file"
  expect mistake_in("router a limit -1") == "15: expected a limit from 0 to 255, but found '-1'"
  expect mistake_in("router é limit 1")
    == "7: expected a name for the router, but found 'é' (U+00E9)"
  expect mistake_in("link a b cost 1") == "7: expected '=', but found 'b'"
  expect mistake_in("link l = a -> b cost 1") == "11: expected a router, but found '->'"
  expect mistake_in("route r = a ->\nroute s = a")
    == "14: expected a router, but found the next declaration"
  expect mistake_in("router link limit 1") == "7: expected a name for the router, but found 'link'"
}

test "every character outside ASCII that's found is given with its code point" {
  places = ["", "router a,", "router a", "router a limit ", "link l ", "route r = a ~> b avoid "]
  for code in List.filled_by(0x10000 - 0x80, index => 0x80 + index) + [0x10000, 0x1f600, 0x10ffff] {
    character = Char.of(u32(code)) else continue
    digits = code.to_radix(16, 4).upper_ascii()
    expect mistake_in("{places[code % places.size]} {character}x")
      .ends_with("but found '{character}' (U+{digits})")
  }

  expect mistake_in("router ?").ends_with("but found '?'")
  expect mistake_in("router \u{7f}").ends_with("but found '\u{7f}'")
}

test "a place to avoid is never dropped for want of a comma, or after an explicit hop" {
  expect mistake_in("route r = a ~> b avoid x y").ends_with("but found 'y'")
  expect mistake_in("route r = a -> b avoid x").ends_with("but found 'avoid'")
}

test "a stray word or sign is never skipped, wherever it's put" {
  text = """
    router a , b limit 1 link l = a b cost 1 back 2 link m = a b cost 1 group g = a , l
    stretch s = a -> b via l -> a route r = s ~> b avoid l , m ~> a + s
    """
  expect mistake_in(text) == "no mistake"

  words = text.words().list()
  stray = each("x", "7", ",", "=", "->", "~>", "+", "?", "limit", "back", "via", "avoid", "route")
  for gap in 0..=words.size {
    (before, after) = (words[..gap].join(" "), words[gap..].join(" "))
    expect parse("{before} {stray} {after}") fails Mistake { at, .. } and at.offset >= before.size
  }
}

const declarations_in_full: List<Text> = [
  "router a , b limit 1",
  "link l = a b cost 1 back 2",
  "group g = a , l",
  "stretch s = a -> b via l + t",
  "route r = s ~> b avoid l , m -> a",
]

test "a declaration that lacks any run of its words is never blamed on the lines around it" {
  words = each(declarations_in_full).words().list()
  before = each("", "route fine = a ~> b avoid c\n\n")
  space = each("\n", "\r\n", " # why\n\n# more\n  ", "\n# route old = a\n")
  after = each([""] + declarations_in_full)
  for start in 1..words.size {
    for end in start + 1..=words.size {
      line = (words[..start] + words[end..]).join(" ")
      text = "{before}{line}{space}{after}"
      if mistake_in(line) == "no mistake" {
        expect mistake_in(text) == "no mistake"
      } else {
        expect parse(text) fails Mistake { at, .. }
          and before.size <= at.offset <= before.size + line.size
      }
    }
  }
}

fn one_of(edit rng: random.Rng, choices: [Str]) -> Text { choices[rng.below(choices.size)] }

// A line that holds only a commented-out declaration, spelled in any of the ways that count.
fn commented_out(edit rng: random.Rng) -> Text {
  one_of(edit rng, ["#", "# ", "  ##\t", "\t# # ", "\u{c}#"])
    + one_of(edit rng, ["route", "stretch", "group", "link"])
    + one_of(edit rng, [" ", "\t", " \t "])
    + one_of(edit rng, ["old", "Sea-1.x_", "7", "a-", "via", "routes"])
    + one_of(edit rng, ["=", " =", "\t \t="])
    + one_of(edit rng, ["", "a", " a ~> b", "= é # why"])
}

// Each of these only looks like a commented-out declaration.
const other_comments: List<Text> = [
  "#",
  "# route",
  "# route old",
  "# route = a",
  "# routeold = a",
  "# routes old = a",
  "# Route old = a",
  "# router old = a",
  "# route it west, since cost = delay",
  "# route a->b = c",
  "# route -old = a",
  "# route link = a",
  "# route é = a",
  "# route old # = a",
  "# was: route old = a",
  "# route old\n# = a",
]

test "wherever comments are put, just a commented-out declaration stops one from going on" (
  seed: u64,
) {
  var rng = random.new(seed), declarations = declarations_in_full
  for _ in 0..20 {
    rng.shuffle(edit declarations)
    line_end = one_of(edit rng, ["\n", "\r\n"])
    var text = "", first_run_on: Int? = none
    for declaration in declarations {
      for index, word in declaration.words().list() {
        var lines =
          List.filled_by(rng.below(3), _ => other_comments[rng.below(other_comments.size)])
        is_past_one = rng.below(if index == 0 { 2 } else { 40 }) == 0
        if is_past_one { lines.push(commented_out(edit rng)) }
        if rng.below(4) == 0 { lines.push("") }
        rng.shuffle(edit lines)
        for line in lines { text.add(line + line_end) }

        text.add(one_of(edit rng, ["", "  ", "\t"]))
        if is_past_one and index > 0 and first_run_on is none { first_run_on = text.size }

        // One that follows a word on its line doesn't count.
        text.add(word + (if rng.below(4) == 0 { commented_out(edit rng) } else { "" }) + line_end)
      }
    }

    if first_run_on is some(offset) {
      expect parse(text) fails Mistake { at, message }
        and at.offset == offset
        and message.contains("follows a commented-out declaration")
    } else {
      expect mistake_in(text) == "no mistake"
    }
  }
}

test "commenting out a declaration's first line never gives its other lines to another" {
  before = each([""] + declarations_in_full + ["link l = a b cost 1", "route r = a ~> b"])
  words = each(declarations_in_full[1..]).words().list()
  for cut in 3..words.size {
    start = "{before}\n# {words[..cut].join(" ")}\n  "
    expect parse(start + words[cut..].join(" ")) fails Mistake { at, message }
      and at.offset == start.size
      and message.contains("follows a commented-out declaration")
  }
}

// Where an editor may start a new line: the classes BK, CR, LF and NL in Unicode's annex 14.
const mandatory_breaks: List<Int> = [0x0a, 0x0b, 0x0c, 0x0d, 0x85, 0x2028, 0x2029]

test "a comment hides all that's on its line, and nothing that may be shown on the next" {
  for code in 0..=0xffff {
    character = Char.of(u32(code)) else continue
    ends_line = mandatory_breaks.has(code)
    text = "router a limit 1 # é{character}router b limit 1"
    if ends_line and character != '\n' {
      expect parse(text) fails Mistake { at, .. } and at.offset == "router a limit 1 # é".size
    } else {
      expect parse(text).routers.size == if ends_line { 2 } else { 1 }
    }
  }
}

test "a page break between declarations hides nothing, so it's just space" {
  expect parse("router a limit 1 # one\n\u{c}\nrouter b limit 1").routers.size == 2
}
