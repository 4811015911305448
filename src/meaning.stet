// What a direction code stands for, such as `east +top` or `north left joins:up`.
import ./geometry { Heading, Orientation, Side, Step }

type Word =
  | points(role: Text, heading: Heading)  // `north`, or `rises:north`
  | joins(Side)                           // `joins:up`: the object goes on in that cell
  | left
  | right
  | label(Text)  // `+top`, `up` or `down`, which no turn changes

// The order of the words doesn't matter.
pub type Meaning { words: Set<Word> }

pub data UnknownWord { word: Text }
pub data MisspelledJoin { word: Text }
pub data BadRoleOrLabel { word: Text }

const compass: [Str; 16] = [
  "north", "north-northeast", "northeast", "east-northeast",
  "east", "east-southeast", "southeast", "south-southeast",
  "south", "south-southwest", "southwest", "west-southwest",
  "west", "west-northwest", "northwest", "north-northwest",
]

fn parse_heading(name: Str) -> Heading? { try compass.find(name) }

// What a kind, a role or a label may be called. With other characters, it could take in the word
// after it, as in `+top,east`.
pub fn is_name(text: Str) -> Bool {
  not text.is_empty()
    and text.bytes.all(byte => byte.is_letter() or byte.is_digit() or byte is '_' | '-')
}

fn parse_word(text: Str) -> Word? {
  if text is "up" | "down" { return :label(text) }
  if text.strip_prefix("+") is some(label) {
    return if is_name(label) { :label(text) } else { fail BadRoleOrLabel { word: text } }
  }

  match text.cut(':') {
    ("left", none) => :left
    ("right", none) => :right
    ("joins", some(side)) => :joins(try Side.from_name(side))
    // As a role, it would be accepted and join nothing.
    (role, some(_)) if role.lower_ascii().starts_with("join") => fail MisspelledJoin { word: text }
    (role, some(_)) if not is_name(role) => fail BadRoleOrLabel { word: text }
    (role, some(name)) => :points(role, try parse_heading(name))
    (name, none) => :points("", try parse_heading(name))
  }
}

fn Word.text(self) -> Text {
  match self {
    :points("", heading) => compass[heading]
    :points(role, heading) => "{role}:{compass[heading]}"
    :joins(side) => "joins:{side.name}"
    :left => "left"
    :right => "right"
    :label(label) => label
  }
}

fn Word.oriented(self, orientation: Orientation) -> Word {
  match self {
    :points(role, heading) => :points(role, orientation.heading(heading))
    :joins(side) => :joins(orientation.side(side))
    :left => if orientation.is_mirrored() { :right } else { :left }
    :right => if orientation.is_mirrored() { :left } else { :right }
    :label(_) => self
  }
}

pub fn Meaning.parse(words: [Str]) -> Meaning {
  Meaning { words: Set.of(words.map(word => parse_word(word) else fail UnknownWord { word })) }
}

pub fn Meaning.text(self) -> Text { @words.map(word => word.text()).join(" ") }

// `other` has just these words, each of them turned.
pub spec fn Meaning.turns_to(self, other: Meaning, orientation: Orientation) -> Bool {
  (every word in @words { other.words.has(word.oriented(orientation)) })
    and every turned in other.words {
      any word in @words { word.oriented(orientation) == turned }
    }
}

pub fn Meaning.oriented(self, orientation: Orientation) -> Meaning {
  claim @turns_to(result, orientation)

  Meaning { words: Set.of(@words.map(word => word.oriented(orientation))) }
}

pub fn Meaning.joins(self, side: Side) -> Bool { @words.has(:joins(side)) }

// `turns_to` shares `Word.oriented` with the code, so this says what that has to do: a block points
// and joins where the formulas take its neighbors, a mirror swaps its hands, and its labels stay.
pub proof fn words_turn_with_the_building(start: Meaning, orientation: Orientation, end: Meaning) {
  require start.turns_to(end, orientation)

  claim every role: Text {
    every heading: Heading {
      end.words.has(:points(role, orientation.heading(heading)))
        == start.words.has(:points(role, heading))
    }
  }

  claim every side: Side {
    end.joins(orientation.side(side)) == start.words.has(:joins(side))
  }

  claim end.words.has(:left)
    == start.words.has(if orientation.is_mirrored() { :right } else { :left })
  claim end.words.has(:right)
    == start.words.has(if orientation.is_mirrored() { :left } else { :right })
  claim every text: Text { end.words.has(:label(text)) == start.words.has(:label(text)) }
}

// A meaning has only one turned form.
pub proof fn turns_one_way(start: Meaning, orientation: Orientation, a: Meaning, b: Meaning) {
  require start.turns_to(a, orientation)

  claim start.turns_to(b, orientation) == (a == b)
}

// Adding a step to a chain does to a meaning what that step would do to the chain's result.
pub proof fn each_step_follows_the_last(
  start: Meaning,
  chain: Orientation,
  middle: Meaning,
  step: Step,
  end: Meaning,
) {
  require start.turns_to(middle, chain), middle.turns_to(end, Orientation {}.then(step))

  claim start.turns_to(end, chain.then(step))

  prove every word: Word {
    word.oriented(chain).oriented(Orientation {}.then(step)) == word.oriented(chain.then(step))
  }
}

pub proof fn no_steps_change_nothing(start: Meaning, end: Meaning) {
  claim start.turns_to(end, Orientation {}) == (start == end)
}
