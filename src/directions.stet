// The direction table, which names each kind of block and says what its codes mean. Turning a code
// is turning its meaning and finding the code for that, so a table can't disagree with geometry.
import ./geometry { Orientation, Side }
import ./grid { Block, Code, air }
import ./meaning { Meaning }

// A kind with no codes has no direction.
type Kind { name: Text, meanings: Map<Code, Meaning> = Map(), line: Int = 0 }

// Only `parse` makes one, so every table has passed its checks.
pub type Directions { kinds: Map<u8, Kind> }

pub data Rejection { line: Int, kind: Text?, problem: Problem }

pub type Problem =
  | bad_kind_line
  | bad_code_line
  | bad_name
  | unknown_word(Text)
  | unknown_model(Text)
  | number_taken(owner: Text)
  | name_taken
  | code_repeated(Code)
  | meaning_repeated(Code, Code)
  | no_turned_form(Code, needed: Text)
  | join_unanswered(Code, Side)

fn Problem.text(self) -> Text {
  match self {
    :bad_kind_line => "expected `kind NUMBER NAME [like NAME]`, with a number from 1 to 255"
    :bad_code_line => "expected a code from 0 to 15, and then what it means"
    :bad_name => "a name begins with a letter, has only letters, digits, _ and -, and isn't `all`"
    :unknown_word(word) => "`{word}` isn't a direction, a hand, a join or a +label"
    :unknown_model(name) => "no kind above it is named {name}"
    :number_taken(owner) => "its number already belongs to {owner}"
    :name_taken => "two kinds have this name"
    :code_repeated(code) => "code {code} is described twice"
    :meaning_repeated(first, second) => "codes {first} and {second} mean the same"
    :no_turned_form(code, needed) => "code {code} can't turn right, as no code means `{needed}`"
    :join_unanswered(code, side) =>
      "code {code} joins {side.name}, but no code joins {side.opposite().name}"
  }
}

pub Rejection is Shown {
  fn text(self) -> Text {
    if @kind is some(name) { return "line {@line}: {name}: {@problem.text()}" }
    "line {@line}: {@problem.text()}"
  }
}

fn Kind.code_for(self, wanted: Meaning) -> Code? {
  for code, meaning in @meanings {
    if meaning == wanted { return code }
  }

  none
}

fn Kind.add_code(edit self, words: [Str]) {
  [number, _, ..] = words else fail Problem.bad_code_line
  parsed = number.parse_digits(10) else fail Problem.bad_code_line
  code = Code.of(parsed) else fail Problem.bad_code_line
  described = Meaning.parse(words[1..]) catch e { fail Problem.unknown_word(e.word) }
  if @meanings.has(code) { fail Problem.code_repeated(code) }
  if @code_for(described) is some(earlier) { fail Problem.meaning_repeated(earlier, code) }
  @meanings[code] = described
}

// Finds what only shows once all of the kind's codes are known.
fn Kind.contradiction(self) -> Problem? {
  for code, meaning in @meanings {
    turned = meaning.oriented(Orientation.of([:right]))
    if @code_for(turned) is none { return :no_turned_form(code, turned.text()) }
  }

  for code, meaning in @meanings {
    for side in Side.all {
      is_answered = @meanings.any((_, other) => other.joins(side.opposite()))
      if meaning.joins(side) and not is_answered { return :join_unanswered(code, side) }
    }
  }

  none
}

fn is_valid_name(name: Str) -> Bool {
  first = name.get(0) else return false
  first.is_letter()
    and name != "all"
    and name.bytes.all(byte => byte.is_letter() or byte.is_digit() or byte is '_' | '-')
}

fn parse_byte(text: Str) -> u8? { u8.of(try text.parse_digits(10)) }

// Returns the new kind's number.
fn Directions.add_kind(edit self, words: [Str], line: Int) -> u8 {
  ["kind", digits, name, ..] = words else fail Problem.bad_kind_line
  number = parse_byte(digits) else fail Problem.bad_kind_line
  if not is_valid_name(name) { fail Problem.bad_name }
  if @kinds.get(number) is some(owner) { fail Problem.number_taken(owner.name) }
  if @named(name) is not none { fail Problem.name_taken }

  var kind = Kind { name, line }
  match words[3..] {
    [] => {}
    ["like", model] => {
      model_number = @named(model) else fail Problem.unknown_model(model)
      kind.meanings = @kinds[model_number].meanings
    }
    else => fail Problem.bad_kind_line
  }

  @kinds[number] = kind
  number
}

pub fn parse(text: Str) -> Directions {
  var table = Directions { kinds: Map.of_pairs([(air.kind, Kind { name: "air" })]) }
  var current: u8? = none
  for index, text_of_line in text.lines() {
    line = index + 1
    words = text_of_line.cut('#').0.words().list()
    if words.is_empty() { continue }
    if current is some(number) and words[0] != "kind" {
      table.kinds[number].add_code(words) catch problem {
        fail Rejection { line, kind: table.name(number), problem }
      }
    } else {
      current = table.add_kind(words, line) catch problem {
        fail Rejection {
          line,
          kind: if words is ["kind", _, name, ..] { name } else { none },
          problem,
        }
      }
    }
  }

  for _, kind in table.kinds {
    if kind.contradiction() is some(problem) {
      fail Rejection { line: kind.line, kind: kind.name, problem }
    }
  }

  table
}

fn Directions.named(self, name: Str) -> u8? {
  for number, kind in @kinds {
    if kind.name == name { return number }
  }

  none
}

// Finds a kind by its name or its number.
pub fn Directions.find(self, word: Str) -> u8? { parse_byte(word) else @named(word) }

// A kind that isn't in the table goes by its number.
pub fn Directions.name(self, kind: u8) -> Text {
  if @kinds.get(kind) is some(known) { known.name } else { "{kind}" }
}

pub fn Directions.has_codes(self, kind: u8) -> Bool {
  @kinds.get(kind) is some(known) and not known.meanings.is_empty()
}

pub fn Directions.meaning(self, block: Block) -> read Meaning? {
  (try @kinds.get(block.kind)).meanings.get(block.code())
}

// Returns none if the table doesn't describe the block's code, or it has no mirrored form.
pub fn Directions.oriented_code(self, block: Block, orientation: Orientation) -> Code? {
  before = try @meaning(block)
  @kinds[block.kind].code_for(before.oriented(orientation))
}
