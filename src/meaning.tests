import ./geometry { Step }

fn after(steps: [Step], text: Str) -> Text {
  Meaning.parse(text.words().list()).oriented(Orientation.of(steps)).text()
}

test after {
  [:right], "north +north left"                   => "east +north left"
  [:left], "east rises:west joins:north joins:up" => "north rises:south joins:west joins:up"
  [:right, :mirror_x], "up"                       => "up"
  [:half], "north-northeast"                      => "south-southwest"
  [:mirror_x], "north-northeast left"             => "north-northwest right"
  [:mirror_z], "east right"                       => "east left"
  [:mirror_x, :mirror_z], "east right"            => "west right"
}

test "the order of the words doesn't matter" {
  expect Meaning.parse(["north", "south"]) == Meaning.parse(["south", "north"])
}

test "a misspelled direction isn't taken for a label" {
  word = each("nroth", "North", "n", "facing=north", "rises:nroth", "joins:northeast")
  expect Meaning.parse([word]) fails UnknownWord { word }
}
