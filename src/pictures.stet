// Draws the garden in plain text. Each place takes two characters, so that it looks square.
import ./calendar
import ./shaft { Cell, Level, Spot, width }
import ./state { State }
import ./sun

pub fn from_above(garden: State) -> Text {
  lit = sunlit_cells(garden)
  picture = grid(spot => {
    is_lit = spot.ground() is some(ground) and lit.has(ground)
    "{ledge_mark(spot)}{if is_lit { "*" } else { " " }}"
  })

  framed(garden, picture, "Digits are ledges, by level, and . is the floor. * is in the sun.")
}

pub fn slice(garden: State, level: Level) -> Text {
  lit = sunlit_cells(garden)
  picture = grid(spot => {
    cell = spot.at(level)
    if cell.is_rock() { "##" } else if lit.has(cell) { ".*" } else { ". " }
  })

  framed(garden, picture, "This is level {level}. # is rock, and . is air. * is in the sun.")
}

// Every cell that a ray passes through or ends in.
fn sunlit_cells(garden: State) -> Set<Cell> {
  var lit = Set<Cell>()
  for ray in sun.rays(garden.hour) {
    for level in ray.landing(Map<Cell, ()>()).level..shaft.height { lit.add(ray.cell_at(level)) }
  }

  lit
}

fn framed(garden: State, picture: Str, legend: Str) -> Text {
  "It's {calendar.describe(garden.hour)}.\n{picture}{legend}"
}

fn ledge_mark(spot: Spot) -> Text {
  ground = spot.ground() else return " "
  if ground.level == 0 { "." } else { "{ground.level}" }
}

fn grid(draw: fn(Spot) -> Text) -> Text {
  var picture = column_letters()
  for y in 0..width {
    picture.add(numbered_row(y + 1, List.filled_by(width, x => draw(Spot { x, y }))))
  }

  picture
}

fn column_letters() -> Text {
  "    {List.filled_by(width, x => "{shaft.column_letter(x)}").join(" ")}\n"
}

fn numbered_row(number: Int, places: [Text]) -> Text {
  row = "{"{number}".pad_start(2)}  {places.join("")}"
  "{row.trim_end()}\n"
}
