// Finds where each value is in a JSON text, so that a copy can keep all the other bytes. The json
// library doesn't say that. There's no limit on depth, and a name may be repeated.
import json
import ./encoding

// The bytes `from..end` of a text.
pub data Span { from: Size, end: Size }

// A value in a text that `parse` has accepted.
pub type Value { text: [u8], pub readonly span: Span }

pub data Member { name: Value, value: Value }

// A way into an object or an array. A member's span is that of its name.
pub type Step = member(Span) | item(index: Size)

// The text stops being JSON at this byte. `path` has a step for each object or array around it.
pub data Broken { at: Size, path: List<Step> }

pub fn parse(text: [u8]) -> Value {
  var cursor = Cursor { text, at: 0 }
  _ = cursor.eat(encoding.byte_order_mark)
  span = cursor.value()
  cursor.skip_blanks()
  if cursor.at < text.size { fail cursor.broken() }
  Value { text, span }
}

pub fn Span.of(self, text: [u8]) -> [u8] {
  from text

  text[@from..@end]
}

// Decodes a string, or returns none if that isn't what the span holds.
pub fn Span.string_in(self, text: [u8]) -> Text? { json.unquote(try @of(text).utf8()) }

pub fn Value.is_null(self) -> Bool { @text[@span.from] == 'n' }

pub fn Value.string(self) -> Text? { @span.string_in(@text) }

// Returns a number as it's spelled.
pub fn Value.number(self) -> Str? {
  if @text[@span.from] is '-' | '0'..='9' { @span.of(@text).utf8() } else { none }
}

pub fn Value.items(self) -> List<Value>? {
  var cursor = Cursor { text: @text, at: @span.from }, items = List<Value>()
  if not cursor.eat("[") { return none }
  while not cursor.eat_token("]") {
    span = cursor.value() catch _ { panic("parse has accepted the text") }
    items.push(Value { text: @text, span })
    _ = cursor.eat_token(",")
  }

  items
}

pub fn Value.members(self) -> List<Member>? {
  var cursor = Cursor { text: @text, at: @span.from }, members = List<Member>()
  if not cursor.eat("\{") { return none }
  while not cursor.eat_token("}") {
    (name, span) = (cursor.name(), cursor.value()) catch _ { panic("parse has accepted the text") }

    members.push(Member {
      name: Value { text: @text, span: name },
      value: Value { text: @text, span },
    })

    _ = cursor.eat_token(",")
  }

  members
}

const blanks = ascii_set(" \t\r\n")
const digits = ascii_set("0123456789")
const escape_letters = ascii_set(`"\/bfnrt`)

type Cursor { text: [u8], at: Size, path: List<Step> = [] }

fn Cursor.broken(self) -> Broken { Broken { at: @at, path: @path } }

fn Cursor.skip_blanks(edit self) { @at = @text.skip(@at, blanks) }

fn Cursor.eat(edit self, word: [u8]) -> Bool {
  if not @text[@at..].starts_with(word) { return false }
  @at += word.size
  true
}

fn Cursor.eat_token(edit self, token: [u8]) -> Bool {
  @skip_blanks()
  @eat(token)
}

// Passes over one value, and checks all of it.
fn Cursor.value(edit self) -> Span {
  @skip_blanks()
  from = @at
  loop {
    if @eat_token("[") {
      @path.push(:item(0))
      if not @eat_token("]") { continue }
      _ = @path.pop()
    } else if @eat("\{") {
      @path.push(:member(Span { from: @at, end: @at }))
      if not @eat_token("}") {
        @next_step()
        continue
      }

      _ = @path.pop()
    } else {
      @scalar()
    }

    while not @path.is_empty() and not @eat_token(",") {
      if not @eat(if @path.last() is some(:item(_)) { "]" } else { "}" }) { fail @broken() }
      _ = @path.pop()
    }

    if @path.is_empty() { return Span { from, end: @at } }
    @next_step()
  }
}

// Moves on to the innermost array's next item, or the value of the innermost object's next member.
fn Cursor.next_step(edit self) {
  last = @path.size - 1
  step: Step = if @path[last] is :item(index) { :item(index + 1) } else { :member(@name()) }
  @path[last] = step
}

// Passes over a member's name and its colon.
fn Cursor.name(edit self) -> Span {
  @skip_blanks()
  from = @at
  @string()
  span = Span { from, end: @at }
  if not @eat_token(":") { fail @broken() }
  span
}

fn Cursor.scalar(edit self) {
  match @text.get(@at) {
    some('-' | '0'..='9') => @number()
    some('"') => @string()
    else => if not (@eat("null") or @eat("true") or @eat("false")) { fail @broken() }
  }
}

fn Cursor.number(edit self) {
  _ = @eat("-")
  if not @eat("0") { @digits() }
  if @eat(".") { @digits() }
  if @eat("e") or @eat("E") {
    _ = @eat("+") or @eat("-")
    @digits()
  }
}

fn Cursor.digits(edit self) {
  end = @text.skip(@at, digits)
  if end == @at { fail @broken() }
  @at = end
}

fn Cursor.string(edit self) {
  if not @eat(`"`) { fail @broken() }
  while not @eat(`"`) { @at += character_size(@text[@at..]) else fail @broken() }
}

// Returns the size of the character or the escape that comes first, if a string may hold it.
fn character_size(rest: [u8]) -> Size? {
  match rest {
    ['\\', 'u', ..] => if (try rest.slice(2, 6)).parse_digits(16) is none { none } else { 6 }
    ['\\', letter, ..] => if escape_letters.has(letter) { 2 } else { none }
    [0..=0x1f, ..] => none
    else => (try rest.decode_char(0)).1
  }
}
