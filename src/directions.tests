import random
import ./geometry { Step }

const demo: Str = embed "../demo/blocks.table"

fn code_after(steps: [Step], name: Str, code: u8) -> Int? {
  table = parse(demo)
  kind = table.find(name) else panic("the demo has this kind")
  table.oriented_code(Block { kind, state: code }, Orientation.of(steps))
}

test code_after {
  [:right], "stairs", 3         => 0
  [:left], "stone_stairs", 4    => 7
  [:right], "rail", 6           => 7
  [:mirror_z], "rail", 4        => 5
  [:mirror_x], "door", 8        => 9
  [:mirror_x], "sign", 1        => 15
  [:half], "log", 1             => 1
  [:right], "spiral_tile", 3    => 0
  [:mirror_x], "spiral_tile", 3 => none
  [:mirror_x], "desk", 0        => none
  [:right], "stairs", 8         => none
}

fn rejection(text: Str) -> Text {
  _ = parse(text) catch e { return "{e}" }
  "accepted"
}

test "a table that contradicts itself is rejected, with the kind named" {
  expect rejection("kind 1 log\n0 +a\n0 +b") == "line 3: log: code 0 is described twice"
  expect rejection("kind 1 log\n0 east west\n1 north south\n2 west east")
    == "line 4: log: codes 0 and 2 mean the same"
  expect rejection("kind 1 stone\nkind 2 stairs\n0 north\n1 east\n2 south\nkind 3 dirt")
    == "line 2: stairs: code 2 can't turn right, as no code means `west`"
  expect rejection("kind 1 door\n0 joins:up")
    == "line 1: door: code 0 joins up, but no code joins down"
  expect rejection("kind 1 log\nkind 1 door") == "line 2: door: its number already belongs to log"
  expect rejection("kind 0 log") == "line 1: log: its number already belongs to air"
  expect rejection("kind 1 log\nkind 2 log") == "line 2: log: two kinds have this name"
  expect rejection("kind 1 a\n0 +x\nkind 2 b like a\n1 +x")
    == "line 4: b: codes 0 and 1 mean the same"
}

test "a line that can't be read is rejected" {
  expect parse(each("0 north", "kind 256 a", "kind 1", "kind 1 a b")) fails Rejection {
    problem: :bad_kind_line,
    ..,
  }

  expect parse("kind 1 a\n" + each("16 north", "-1 north", "0", "north")) fails Rejection {
    problem: :bad_code_line,
    ..,
  }

  expect parse("kind 1 " + each("2", "all", "a:b", "a,b")) fails Rejection {
    problem: :bad_name,
    ..,
  }

  expect rejection("kind 1 a like a") == "line 1: a: no kind above it is named a"
  expect rejection("kind 1 a\n0 nroth")
    == "line 2: a: `nroth` isn't a direction, a hand, a join or a +label"
}

// There's a code for every subset of these, so some tables are complete and most aren't.
test "a table is accepted just when its headings come in fours" {
  headings = ["north", "east", "south", "west", "northeast", "southeast", "southwest", "northwest"]
  for chosen in 0..256 {
    var text = "kind 9 banner"
    for code, heading in headings {
      if (chosen >> code) % 2 == 1 { text.add("\n{code} {heading}") }
    }

    if chosen is 0 | 0x0f | 0xf0 | 0xff {
      expect parse(text) succeeds
    } else {
      expect rejection(text).starts_with("line 1: banner: ")
    }
  }
}

// Mostly `joins` itself, or one slip away from it.
fn any_ending(edit rng: random.Rng) -> Text {
  var ending = if rng.below(2) == 0 { "s" } else { "" }
  for _ in 0..rng.below(3) { ending.push("sSedt_-2.".bytes[rng.below(9)]) }
  ending
}

fn in_any_case(word: Str, edit rng: random.Rng) -> Text {
  var mixed = ""
  for letter in word.chars {
    mixed.add(if rng.below(4) == 0 { "{letter}".upper_ascii() } else { "{letter}" })
  }

  mixed
}

// One side or all of them are respelled, in every code. A table that's accepted has to join.
test "however `joins` is spelled, from `join` on, it joins or is rejected" (seed: u64) {
  var rng = random.new(seed)
  role = in_any_case("join", edit rng) + any_ending(edit rng)
  side = each("", "north", "east", "south", "west", "up", "down")
  for kind in demo.split_text("\nkind ") {
    [_, name, ..] = kind.words().list() else continue
    word = kind.words().first_where(word => word.starts_with("joins:{side}")) else continue
    text = "kind " + kind.replace("joins:{side}", "{role}:{side}")
    if role == "joins" {
      expect parse(text) succeeds
    } else {
      expect rejection(text).contains(": {name}: `{word.replace("joins", role)}`")
    }
  }
}

test "any other role or label that's a name is accepted, and joins nothing" (seed: u64) {
  var rng = random.new(seed)
  start = each("adjoin", "rejoin", "jion", "joi", "oin", "+join")
  name = in_any_case(start, edit rng) + any_ending(edit rng)
  text = if start == "+join" {
    expect rejection("kind 1 pipe\n0 {name}:north").starts_with("line 2: pipe: `{name}:north` ")
    "kind 1 pipe\n0 {name}"
  } else {
    "kind 1 pipe\n0 {name}:north {name}:south\n1 {name}:east {name}:west"
  }

  if name.contains(".") {
    expect rejection(text).starts_with("line 2: pipe: `{name}")
    return
  }

  table = parse(text)
  meaning = table.meaning(Block { kind: 1 }) else panic("it has code 0")
  expect not Side.all.any(side => meaning.joins(side))
}

// Four codes, in which HEADING stands for each of the four main headings.
fn vane(words: Str) -> Text {
  var text = "kind 9 vane"
  for code, heading in ["north", "east", "south", "west"] {
    text.add("\n{code} {words.replace("HEADING", heading)}")
  }

  text
}

const name_characters: Str = "abcdefghijklmnopqrstuvwxyzABCDEFGHIJKLMNOPQRSTUVWXYZ0123456789_-"

fn expect_no_word_is_lost(gap: Char) {
  // These make a longer word, a comment and another line.
  if name_characters.contains("{gap}") or gap is '#' | '\n' { return }
  for words in ["+top HEADING", "+top rises:HEADING", "left rises:HEADING", "up +top HEADING"] {
    table = parse(vane(words.replace(" ", "{gap}"))) catch rejection {
      expect rejection.kind == "vane"
      continue
    }

    expect table == parse(vane(words))
  }
}

test "whatever is between two words, both are read or the kind is rejected" (gap: Char) {
  expect_no_word_is_lost(gap)
}

test "with any ASCII or Latin-1 byte between two words, both are read or the kind is rejected" {
  for byte in 0..256 {
    expect_no_word_is_lost(Char.of(u32(byte)) else panic("it's a character"))
  }
}

test "a role or a label is one or more letters, digits, _ or -" {
  for name in ["", "é", "a.b", "a+b", "a\u{200b}", name_characters] {
    for words in ["{name}:HEADING", "+{name} HEADING"] {
      verdict = rejection(vane(words))
      expect verdict.starts_with(
        if name == name_characters { "accepted" } else { "line 2: vane: " }
      )
    }
  }
}
