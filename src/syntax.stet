// Reads the declarations in a file. Their names are looked up later, once every file has been read.
import scan { Scanner }
import unicode
import ./network { Cost, Limit, max_cost, max_limit }

// A place in one of the input files, which are numbered from 0. `offset` counts bytes.
pub data Position { file: Size, offset: Size }

pub data Mistake { at: Position, message: Text }

pub data Name { text: Text, at: Position }
pub data Router { name: Name, limit: Limit }
pub data Link { name: Name, from: Name, to: Name, cost: Cost, back: Cost }
pub data Group { name: Name, members: List<Name> }

// A route or a stretch. It starts from a router, or with a stretch.
pub data Course { name: Name, from: Name, steps: List<Step> }

pub type Step = hop(to: Name, via: Name?) | leg(to: Name, avoid: List<Name>) | stretch(Name)

pub data Declarations {
  routers: List<Router> = [],
  links: List<Link> = [],
  groups: List<Group> = [],
  stretches: List<Course> = [],
  routes: List<Course> = [],
}

// No name may be one of these, so that an unfinished declaration can't swallow the next one.
const reserved_words: List<Text> = ["router", "link", "group", "stretch", "route"]

const word_bytes = ascii_set_where(c => c is 'a'..='z' | 'A'..='Z' | '0'..='9' | '_' | '.' | '-')

fn is_name(word: Str) -> Bool {
  not word.is_empty() and not word.starts_with("-") and not reserved_words.has(word)
}

const blanks = ascii_set(" \t")
const comment_lead = ascii_set("# \t")

// Whether a line with no tokens has a comment that begins as in "# route old =".
fn is_commented_out_declaration(line: Str) -> Bool {
  (_, some(comment)) = line.cut('#') else return false
  var scanner = scan.new(comment)
  scanner.skip_while(comment_lead)
  keyword = scanner.eat_while(word_bytes)
  scanner.skip_while(blanks)
  name = scanner.eat_while(word_bytes)
  scanner.skip_while(blanks)
  keyword is "route" | "stretch" | "group" | "link" and is_name(name) and scanner.eat("=")
}

// `token_end` is the offset just after the last token that was consumed.
type Parser { scanner: Scanner, file: Size, token_end: Size = 0 }

// Skips any space and comments, and returns where the next token starts.
fn Parser.position(edit self) -> Position {
  _ = @scanner.skip_to_token()
  Position { file: @file, offset: @scanner.offset() }
}

// Returns the next word without consuming it. In "a->b", the word is "a".
fn Parser.peek_word(edit self) -> Text {
  _ = @scanner.skip_to_token()
  var ahead = copy @scanner
  word = ahead.eat_while(word_bytes)
  if ahead.eat(">") { word.trim_suffix("-") } else { word }
}

// Whether a line between the last token and the next holds only a commented-out declaration.
fn Parser.is_past_commented_out(edit self) -> Bool {
  _ = @scanner.skip_to_token()
  gap = @scanner.text_since(@token_end)
  whole_lines = if @token_end == 0 { gap } else { gap.cut('\n').1 else "" }
  whole_lines.split('\n').any(is_commented_out_declaration)
}

// Every token is consumed here. After a commented-out declaration only a new one may start, since
// anything else could be what's left of the old one.
fn Parser.eat(edit self, token: Str) -> Bool {
  if @is_past_commented_out() and not reserved_words.has(token) { return false }
  if not @scanner.eat_token(token) { return false }
  @token_end = @scanner.offset()
  true
}

fn Parser.eat_word(edit self, word: Str) -> Bool { @peek_word() == word and @eat(word) }

fn code_point(character: Char) -> Text { "U+{Int(character).hex(4).upper_ascii()}" }

fn Parser.expected(edit self, wanted: Str) -> Mistake {
  word = @peek_word()
  next = @position()
  is_on_later_line = @scanner.text_since(@token_end).has('\n')

  // If the declaration just stops, the mistake is where it stops, and not at whatever comes next.
  stop = Position { file: @file, offset: @token_end }
  (at, found) = match @scanner.peek() {
    none => (stop, "the end of the file")
    some(_) if is_on_later_line and reserved_words.has(word) => (stop, "the next declaration")
    some(_) if not word.is_empty() => (next, "'{word}'")
    some(_) if @scanner.rest.starts_with("->") => (next, "'->'")
    some(_) if @scanner.rest.starts_with("~>") => (next, "'~>'")
    some(character) if Int(character) > 0x7f => (next, "'{character}' ({code_point(character)})")
    some(character) => (next, "'{character}'")
  }

  is_left_over = at == next and @is_past_commented_out()
  why = if is_left_over { ", which follows a commented-out declaration" } else { "" }
  Mistake { at, message: "expected {wanted}, but found {found}{why}" }
}

fn Parser.name(edit self, wanted: Str) -> Name {
  name = Name { text: @peek_word(), at: @position() }
  if is_name(name.text) and @eat(name.text) { return name }

  fail @expected(wanted)
}

fn Parser.names(edit self, wanted: Str) -> List<Name> {
  var names: List<Name> = [@name(wanted)]
  while @eat(",") { names.push(@name(wanted)) }
  names
}

fn Parser.number(edit self, wanted: Str, low: Int, high: Int) -> Int {
  word = @peek_word()
  if word.to_int() is some(number) and low <= number <= high and @eat(word) { return number }

  fail @expected("{wanted} from {low} to {high}")
}

// The name that a declaration defines, with its equals sign.
fn Parser.defined_name(edit self, wanted: Str) -> Name {
  name = @name(wanted)
  if not @eat("=") { fail @expected("'='") }
  name
}

// router NAME, ... limit NUMBER
fn Parser.routers(edit self) -> List<Router> {
  names = @names("a name for the router")
  if not @eat_word("limit") { fail @expected("'limit'") }
  limit = @number("a limit", 0, max_limit)
  names.map(name => Router { name, limit })
}

// link NAME = ROUTER ROUTER cost NUMBER [back NUMBER]
fn Parser.link(edit self) -> Link {
  name = @defined_name("a name for the link")
  from = @name("a router")
  to = @name("a router")
  if not @eat_word("cost") { fail @expected("'cost'") }
  cost = @number("a cost", 1, max_cost)
  back = if @eat_word("back") { @number("a cost", 1, max_cost) } else { cost }
  Link { name, from, to, cost, back }
}

// group NAME = PLACE, ...
fn Parser.group(edit self) -> Group {
  name = @defined_name("a name for the group")
  Group { name, members: @names("a router or a link") }
}

// -> ROUTER [via LINK], or ~> ROUTER [avoid PLACE, ...], or + STRETCH
fn Parser.step(edit self) -> Step? {
  if @eat("->") {
    to = @name("a router")
    return :hop(to, if @eat_word("via") { @name("a link") } else { none })
  }

  if @eat("~>") {
    to = @name("a router")
    return :leg(to, if @eat_word("avoid") { @names("a router, a link or a group") } else { [] })
  }

  if @eat("+") { return :stretch(@name("a stretch")) }

  none
}

// route NAME = START STEP..., and the same for a stretch
fn Parser.course(edit self, keyword: Str) -> Course {
  name = @defined_name("a name for the {keyword}")
  from = @name("a router or a stretch")
  var steps = List<Step>()
  while @step() is some(step) { steps.push(step) }
  Course { name, from, steps }
}

// An editor may start a new line at a lone CR, or at any of Unicode's other line breaks. A comment
// would go on there, and hide that line.
fn check_line_ends(file: Size, text: Str) {
  var is_in_comment = false
  for (offset, character) in unicode.char_indices(text) {
    match character {
      '#' => is_in_comment = true
      '\n' => is_in_comment = false
      '\r' if text.get(offset + 1) != '\n' => fail wrong_line_end(file, offset, "only CR")
      '\u{b}' | '\u{c}' | '\u{85}' | '\u{2028}' | '\u{2029}' if is_in_comment =>
        fail wrong_line_end(file, offset, code_point(character))
      else => {}
    }
  }
}

fn wrong_line_end(file: Size, offset: Size, found: Str) -> Mistake {
  Mistake {
    at: Position { file, offset },
    message: "a line has to end with LF or CR LF, but this one has {found}",
  }
}

// Adds the declarations in one file.
pub fn Declarations.read(edit self, file: Size, contents: [u8]) {
  if contents.find_invalid_utf8() is some(offset) {
    fail Mistake { at: Position { file, offset }, message: "this isn't UTF-8 text" }
  }

  text = contents.utf8() else panic("no byte was invalid")
  check_line_ends(file, text)
  var parser = Parser { scanner: scan.new(text, scan.Comments { line: "#" }), file }
  while parser.scanner.skip_to_token() is not none {
    if parser.eat_word("router") {
      @routers.append(parser.routers())
    } else if parser.eat_word("link") {
      @links.push(parser.link())
    } else if parser.eat_word("group") {
      @groups.push(parser.group())
    } else if parser.eat_word("stretch") {
      @stretches.push(parser.course("stretch"))
    } else if parser.eat_word("route") {
      @routes.push(parser.course("route"))
    } else {
      fail parser.expected("'router', 'link', 'group', 'stretch' or 'route'")
    }
  }
}
