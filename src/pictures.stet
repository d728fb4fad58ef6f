// Draws the garden in plain text. Each place takes two characters, so that it looks square.
import ./shaft { Level, Spot, width }

pub fn from_above() -> Text {
  grid(spot => "{ledge_mark(spot)} ")
    + "North is up. Digits are ledges, by level, and . is the floor."
}

pub fn slice(level: Level) -> Text {
  grid(spot => if spot.at(level).is_rock() { "##" } else { ". " })
    + "Level {level}. # is rock, and . is air."
}

fn ledge_mark(spot: Spot) -> Text {
  ground = spot.ground() else return " "
  if ground.level == 0 { "." } else { "{ground.level}" }
}

fn grid(draw: fn(Spot) -> Text) -> Text {
  var picture = column_letters()
  for y in 0..width {
    picture.add(numbered_row(y + 1, List.filled_by(width, x => draw(Spot { x, y }))))
  }

  picture
}

fn column_letters() -> Text {
  "    {List.filled_by(width, x => "{shaft.column_letter(x)}").join(" ")}\n"
}

fn numbered_row(number: Int, places: [Text]) -> Text {
  row = "{"{number}".pad_start(2)}  {places.join("")}"
  "{row.trim_end()}\n"
}
