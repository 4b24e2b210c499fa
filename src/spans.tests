import random

fn Value.spelled(self) -> Text { @span.of(@text).utf8_lossy() }

test "finds members and items as they're spelled, and decodes strings" {
  root = parse("\u{feff} " + `{ "\u0061" : [ 1.50e+1 , "]\"é" ,{},[ ],null ] ,"a":true }` + "\n")
  members = try root.members()
  expect members.filter_map(member => member.name.string()) == ["a", "a"]
  expect members[1].value.spelled() == "true" and root.items() is none

  items = try members[0].value.items()
  expect items.map(item => item.spelled()) == ["1.50e+1", `"]\"é"`, "\{}", "[ ]", "null"]
  expect items.filter_map(item => item.number()) == ["1.50e+1"]
  expect items.filter_map(item => item.string()) == [`]"é`]
  expect items.filter_map(item => item.items()?.size) == [0]
  expect items.filter_map(item => item.members()?.size) == [0]
  expect items.map(item => item.is_null()) == [false, false, false, false, true]
}

test "broken JSON is refused" {
  text = each(
    "",
    "[1,]",
    "[,1]",
    "[1 2]",
    "[1}",
    `{"a":1,}`,
    `{"a" 1}`,
    `{a:1}`,
    `{"a":}`,
    "[] []",
    "01",
    "1.",
    ".5",
    "+1",
    "1e",
    "-",
    "NaN",
    "nul",
    `"a`,
    `"\x"`,
    `"\u12g4"`,
    `"\`,
    "\"\t\"",
    "\u{c}1",
  )

  expect parse(text) fails Broken { .. }
}

test "an error says where it is, and what it's inside" {
  expect parse(`{"a":[0,[],[?]]}`) fails Broken {
    at: 12,
    path: [:member(Span { from: 1, end: 4 }), :item(2), :item(0)],
  }
}

test "values may be nested to any depth" {
  text = `[{"a":`.repeat(100_000) + "0" + "}]".repeat(100_000)
  expect parse(text).items()?.size == 1
}

// Writes the value again from its parts, and so visits them all.
fn rebuilt(value: Value) -> Text {
  if value.items() is some(items) { return "[{items.map(item => rebuilt(item)).join(",")}]" }
  members = value.members() else return value.spelled()
  "\{{members.map(each => "{each.name.spelled()}:{rebuilt(each.value)}").join(",")}}"
}

test "a damaged text is accepted just when the json library accepts it, and has the same value" {
  whole = `{"a": [-0.5e+10, 12, true, false, null, [], {}], "é\u00e9\ud83d\n😀": {"b": [["\\"]]}}`
  likely = "[]\{},:\"\\ \n\t019-+.eEu/".bytes
  var rng = random.new(1), accepted_count = 0
  for _ in 0..30_000 {
    var text = copy whole.bytes
    for _ in 0..=rng.below(2) {
      at = rng.below(text.size)
      match rng.below(4) {
        0 => _ = text.remove(at)
        1 => text[at] = u8(rng.below(256))
        2 => text[at] = likely[rng.below(likely.size)]
        else => text.insert(at, likely[rng.below(likely.size)])
      }
    }

    options = json.Options { allow_duplicates: true }
    expected = json.parse_with(text, options) catch _ {
      expect parse(text) fails Broken { .. }
      continue
    }

    expect json.parse_with(rebuilt(parse(text)), options).root().equals(expected.root())
    accepted_count += 1
  }

  expect accepted_count > 2_000
}
