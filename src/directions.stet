// The direction table, which names each kind of block and says what its codes mean. Turning a code
// is turning its meaning and finding the code for that, so a table can't disagree with geometry.
import ./geometry { Orientation, Side, Step }
import ./grid { Block, Code, air }
import ./meaning { BadRoleOrLabel, Meaning, MisspelledJoin, UnknownWord }

part proofs/directions

// A kind with no codes has no direction.
type Kind { name: Text, meanings: Map<Code, Meaning> = Map(), line: Int = 0 }

// No table contradicts itself.
pub type Directions { kinds: Map<u8, Kind> }
  claim repeat_nothing(@kinds)
  claim every _, kind in @kinds { kind.is_complete() }

// No two kinds have one name, and no two of a kind's codes have one meaning.
spec fn repeat_nothing(kinds: Map<u8, Kind>) -> Bool {
  every number, kind in kinds {
    kind.repeats_nothing()
      and every other_number, other in kinds { other_number == number or other.name != kind.name }
  }
}

spec fn Kind.repeats_nothing(self) -> Bool {
  every code, meaning in @meanings {
    every other_code, other in @meanings { other_code == code or other != meaning }
  }
}

// Each code has a quarter-turned form, and each join has a code that answers it.
spec fn Kind.is_complete(self) -> Bool {
  every _, meaning in @meanings { @can_turn(meaning) and @answers(meaning, Side.all.size) }
}

// The meaning's joins on the first `count` sides are answered.
spec fn Kind.answers(self, meaning: Meaning, count: Int) -> Bool {
  every side: Side {
    if Int(side) < count and meaning.joins(side) {
      any _, other in @meanings { other.joins(side.opposite()) }
    }
  }
}

spec fn Kind.can_turn(self, meaning: Meaning) -> Bool {
  any _, other in @meanings { meaning.turns_to(other, Orientation {}.then(:right)) }
}

pub data Rejection { line: Int, kind: Text?, problem: Problem }

pub type Problem =
  | no_kinds
  | bad_kind_line
  | bad_code_line
  | bad_name
  | unknown_word(Text)
  | misspelled_join(Text)
  | bad_role_or_label(Text)
  | unknown_model(Text)
  | number_taken(owner: Text)
  | name_taken
  | code_repeated(Code)
  | meaning_repeated(Code, Code)
  | no_turned_form(Code, needed: Text)
  | join_unanswered(Code, Side)

fn Problem.text(self) -> Text {
  match self {
    :no_kinds => "there are no kinds"
    :bad_kind_line => "expected `kind NUMBER NAME [like NAME]`, with a number from 1 to 255"
    :bad_code_line => "expected a code from 0 to 15, and then what it means"
    :bad_name => "a name begins with a letter, has only letters, digits, _ and -, and isn't `all`"
    :unknown_word(word) => "`{word}` isn't a direction, a hand, a join or a +label"
    :misspelled_join(word) => "`{word}` isn't spelled `joins:`, and a role can't begin with `join`"
    :bad_role_or_label(word) =>
      "`{word}` needs a role or a label of one or more ASCII letters, digits, _ or -"
    :unknown_model(name) => "no kind above it is named {name}"
    :number_taken(owner) => "its number already belongs to {owner}"
    :name_taken => "two kinds have this name"
    :code_repeated(code) => "code {code} is described twice"
    :meaning_repeated(first, second) => "codes {first} and {second} mean the same"
    :no_turned_form(code, needed) => "code {code} can't turn right, as no code means `{needed}`"
    :join_unanswered(code, side) =>
      "code {code} joins {side.name}, but no code joins {side.opposite().name}"
  }
}

pub Rejection is Shown {
  fn text(self) -> Text {
    if @kind is some(name) { return "line {@line}: {name}: {@problem.text()}" }
    "line {@line}: {@problem.text()}"
  }
}

fn Kind.code_for(self, wanted: Meaning) -> Code? {
  claim if result is some(code) {
    @meanings.has(code) and @meanings[code] == wanted
  } else {
    every _, meaning in @meanings { meaning != wanted }
  }

  for code, meaning in @meanings {
    if meaning == wanted { return code }
  }

  none
}

fn Kind.add_code(edit self, words: [Str]) {
  // A line never replaces an earlier one.
  claim if succeeds { @meanings.size == old @meanings.size + 1 }
  claim every code, meaning in old @meanings { @meanings.get(code) == meaning }
  claim if (old self).repeats_nothing() { @repeats_nothing() }

  [number, _, ..] = words else fail Problem.bad_code_line
  parsed = number.parse_digits(10) else fail Problem.bad_code_line
  code = Code.of(parsed) else fail Problem.bad_code_line
  described = Meaning.parse(words[1..]) catch e {
    fail match e {
      UnknownWord(unknown) => Problem.unknown_word(unknown.word)
      MisspelledJoin(slip) => Problem.misspelled_join(slip.word)
      BadRoleOrLabel(bad) => Problem.bad_role_or_label(bad.word)
    }
  }

  if @meanings.has(code) { fail Problem.code_repeated(code) }
  if @code_for(described) is some(earlier) { fail Problem.meaning_repeated(earlier, code) }
  @meanings[code] = described
}

// Finds what only shows once all of the kind's codes are known.
fn Kind.contradiction(self) -> Problem? {
  claim (result is none) == @is_complete()

  for code, meaning in @meanings {
    invariant every done, earlier in @meanings { _rest.has(done) or @can_turn(earlier) }

    turned = meaning.oriented(Orientation {}.then(:right))
    if @code_for(turned) is none { return :no_turned_form(code, turned.text()) }
    prove @can_turn(meaning)
  }

  for code, meaning in @meanings {
    invariant every done, earlier in @meanings {
      _rest.has(done) or @answers(earlier, Side.all.size)
    }

    for at, side in Side.all {
      invariant @answers(meaning, at)

      is_answered = @meanings.any((_, other) => other.joins(side.opposite()))
      if meaning.joins(side) and not is_answered { return :join_unanswered(code, side) }
    }
  }

  none
}

fn is_valid_name(name: Str) -> Bool {
  first = name.get(0) else return false
  first.is_letter() and name != "all" and meaning.is_name(name)
}

fn parse_byte(text: Str) -> u8? { u8.of(try text.parse_digits(10)) }

// Returns the new kind's number.
fn add_kind(edit kinds: Map<u8, Kind>, words: [Str], line: Int) -> u8 {
  // A line never replaces an earlier one.
  claim if succeeds { not (old kinds).has(result) and kinds.has(result) }
  claim if repeat_nothing(old kinds) { repeat_nothing(kinds) }

  ["kind", digits, name, ..] = words else fail Problem.bad_kind_line
  number = parse_byte(digits) else fail Problem.bad_kind_line
  if not is_valid_name(name) { fail Problem.bad_name }
  if kinds.get(number) is some(owner) { fail Problem.number_taken(owner.name) }
  if named(kinds, name) is not none { fail Problem.name_taken }

  var kind = Kind { name, line }
  match words[3..] {
    [] => {}
    ["like", model] => {
      model_number = named(kinds, model) else fail Problem.unknown_model(model)
      kind.meanings = kinds[model_number].meanings
    }
    else => fail Problem.bad_kind_line
  }

  kinds[number] = kind
  number
}

pub fn parse(text: Str) -> Directions {
  // With only air, a table would turn nothing and keep nothing whole.
  claim if succeeds { result.kinds.size > 1 }

  // A rejection lacks a name only if a line should have named a kind, or there's no kind to name.
  claim if fails rejection {
    rejection.kind is not none or rejection.problem is :bad_kind_line | :no_kinds
  }

  var kinds = Map.of_pairs([(air.kind, Kind { name: "air" })])
  var current: u8? = none
  for index, text_of_line in text.lines() {
    line = index + 1
    words = text_of_line.cut('#').0.words().list()
    if words.is_empty() { continue }
    if current is some(number) and words[0] != "kind" {
      kinds[number].add_code(words) catch problem {
        fail Rejection { line, kind: kinds[number].name, problem }
      }
    } else {
      current = add_kind(edit kinds, words, line) catch problem {
        fail Rejection {
          line,
          kind: if words is ["kind", _, name, ..] { name } else { none },
          problem,
        }
      }
    }
  }

  if kinds.size <= 1 { fail Rejection { line: 1, kind: none, problem: :no_kinds } }
  checked(kinds)
}

fn checked(take kinds: Map<u8, Kind>) -> Directions {
  proved require repeat_nothing(kinds)

  // The kind that's named is one that's at fault, so a complete table is accepted.
  claim if fails rejection {
    any _, kind in kinds { rejection.kind == kind.name and not kind.is_complete() }
  }

  for _, kind in kinds {
    if kind.contradiction() is some(problem) {
      fail Rejection { line: kind.line, kind: kind.name, problem }
    }
  }

  Directions { kinds }
}

fn named(kinds: Map<u8, Kind>, name: Str) -> u8? {
  for number, kind in kinds {
    if kind.name == name { return number }
  }

  none
}

// Finds a kind by its name or its number.
pub fn Directions.find(self, word: Str) -> u8? { parse_byte(word) else named(@kinds, word) }

// A kind that isn't in the table goes by its number.
pub fn Directions.name(self, kind: u8) -> Text {
  if @kinds.get(kind) is some(known) { known.name } else { "{kind}" }
}

pub fn Directions.has_codes(self, kind: u8) -> Bool {
  @kinds.get(kind) is some(known) and not known.meanings.is_empty()
}

pub fn Directions.meaning(self, block: Block) -> read Meaning? {
  (try @kinds.get(block.kind)).meanings.get(block.code())
}

pub spec fn Directions.joins(self, block: Block, side: Side) -> Bool {
  @meaning(block) is some(meaning) and meaning.joins(side)
}

// The table gives the block's kind at least one join, but lacks its code.
pub spec fn Directions.is_unknown(self, block: Block) -> Bool {
  @meaning(block) is none and any code in 0..16 {
    any side: Side { @joins(Block { kind: block.kind, state: u8(code) }, side) }
  }
}

// In the block's kind, `code` means what the block's own code does, turned.
pub spec fn Directions.turns(self, block: Block, code: Code, orientation: Orientation) -> Bool {
  @kinds.get(block.kind) is some(kind)
    and kind.meanings.get(block.code()) is some(before)
    and kind.meanings.get(code) is some(after)
    and before.turns_to(after, orientation)
}

// The table describes the block's code, but has none that means the same, turned.
pub spec fn Directions.has_no_form(self, block: Block, orientation: Orientation) -> Bool {
  @meaning(block) is not none and every code: Code { not @turns(block, code, orientation) }
}

// Returns none if the table doesn't describe the block's code, or it has no mirrored form.
pub fn Directions.oriented_code(self, block: Block, orientation: Orientation) -> Code? {
  claim (result is not none) == any code: Code { @turns(block, code, orientation) }
  claim if result is some(code) { @turns(block, code, orientation) }

  before = try @meaning(block)
  @kinds[block.kind].code_for(before.oriented(orientation))
}

// `after` is `before` with its code turned, or unchanged if the code has no turned form.
pub spec fn Directions.rewrites(
  self,
  before: Block,
  after: Block,
  orientation: Orientation,
) -> Bool {
  after.kind == before.kind
    and after.state >> 4 == before.state >> 4
    and (@turns(before, after.code(), orientation)
      or (after == before and every code: Code { not @turns(before, code, orientation) }))
}
