// Draws the garden in plain text. Each place takes two characters, so that it looks square.
import ./calendar
import ./canopy { Canopy }
import ./names { Name }
import ./plants { Plant }
import ./shaft { Cell, Level, Spot, width }
import ./state { State }
import ./sun

// The garden as one gardener sees it now. `lit` has each cell that a ray passes through or ends in.
type Scene { viewer: Name, time: Text, plants: List<Plant>, leaves: Canopy, lit: Set<Cell> }

fn Scene.new(garden: State, viewer: Name) -> Scene {
  all_plants = garden.all_plants()
  leaves = canopy.of(all_plants)
  var lit = Set<Cell>()
  for ray in sun.rays(garden.hour) {
    for level in ray.landing(leaves).level..shaft.height { lit.add(ray.cell_at(level)) }
  }

  Scene { viewer, time: calendar.describe(garden.hour), plants: all_plants, leaves, lit }
}

fn Scene.leaf_mark(self, cell: Cell) -> Text? {
  plant = @plants[(try @leaves.get(cell)).plant]
  initial = plant.species.name[..1]
  if plant.owner == @viewer { initial.upper_ascii() } else { initial }
}

fn Scene.sun_mark(self, cell: Cell) -> Str {
  if @lit.has(cell) { "*" } else { " " }
}

fn Scene.framed(self, picture: Str, legend: Str) -> Text {
  """
    It's {@time}.
    {picture}{legend}
    f, v and t are ferns, vines and trees, with yours in capitals. * is in the sun.
    """
}

pub fn from_above(garden: State, viewer: Name) -> Text {
  scene = Scene(garden, viewer)
  picture = grid(spot => {
    ground = spot.ground() else return "  "
    for level in reverse ground.level..=shaft.top_growing_level {
      cell = spot.at(level)
      if scene.leaf_mark(cell) is some(mark) { return mark + scene.sun_mark(cell) }
    }

    ledge_mark(ground) + scene.sun_mark(ground)
  })

  scene.framed(picture, "North is up. Digits are ledges, by level, and . is the floor.")
}

pub fn slice(garden: State, viewer: Name, level: Level) -> Text {
  scene = Scene(garden, viewer)
  picture = grid(spot => {
    cell = spot.at(level)
    if cell.is_rock() { "##" } else { (scene.leaf_mark(cell) else ".") + scene.sun_mark(cell) }
  })

  scene.framed(picture, "This is level {level}. # is rock, and . is air.")
}

fn ledge_mark(ground: Cell) -> Text {
  if ground.level == 0 { "." } else { "{ground.level}" }
}

pub fn grid(draw: fn(Spot) -> Text) -> Text {
  var picture = column_letters()
  for y in 0..width {
    picture.add(numbered_row(y + 1, List.filled_by(width, x => draw(Spot { x, y }))))
  }

  picture
}

fn column_letters() -> Text {
  "    {List.filled_by(width, x => "{shaft.column_letter(x)}").join(" ")}\n"
}

fn numbered_row(number: Int, places: [Text]) -> Text {
  row = "{"{number}".pad_start(2)}  {places.join("")}"
  "{row.trim_end()}\n"
}
