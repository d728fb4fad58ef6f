// Draws the garden in plain text. Each place takes two characters, so that it looks square.
import ./calendar
import ./canopy { Canopy, Leaf }
import ./names { Name }
import ./plants { Plant }
import ./shaft { Across, Cell, Level, Spot, width }
import ./state { State }
import ./sun

// The garden as one gardener sees it now. `lit` has each cell that a ray passes through or ends in.
type Scene { viewer: Name, time: Text, plants: List<Plant>, leaves: Canopy, lit: Set<Cell> }

fn Scene.new(garden: State, viewer: Name) -> Scene {
  all_plants = garden.all_plants()
  leaves = canopy.of(all_plants)
  var lit = Set<Cell>()
  for ray in sun.rays(garden.hour) {
    for level in ray.landing(leaves).level..shaft.height { lit.add(ray.cell_at(level)) }
  }

  Scene { viewer, time: calendar.describe(garden.hour), plants: all_plants, leaves, lit }
}

fn Scene.initial(self, plant: Plant) -> Text {
  initial = plant.species.name[..1]
  if plant.owner == @viewer { initial.upper_ascii() } else { initial }
}

fn Scene.leaf_mark(self, cell: Cell) -> Text? { @initial(@plants[(try @leaves.get(cell)).plant]) }

fn Scene.sun_mark(self, cell: Cell) -> Str {
  if @lit.has(cell) { "*" } else { " " }
}

fn Scene.framed(self, picture: Str, legend: Str) -> Text {
  """
    It's {@time}.
    {picture}{legend}
    f, v and t are ferns, vines and trees, with yours in capitals. * is in the sun.
    """
}

pub fn from_above(garden: State, viewer: Name) -> Text {
  scene = Scene(garden, viewer)
  picture = grid(spot => {
    ground = spot.ground() else return "  "
    for level in reverse ground.level..=shaft.top_growing_level {
      cell = spot.at(level)
      if scene.leaf_mark(cell) is some(mark) { return mark + scene.sun_mark(cell) }
    }

    ledge_mark(ground) + scene.sun_mark(ground)
  })

  scene.framed(picture, "North is up. Digits are ledges, by level, and . is the floor.")
}

pub fn slice(garden: State, viewer: Name, level: Level) -> Text {
  scene = Scene(garden, viewer)
  picture = grid(spot => {
    cell = spot.at(level)
    if cell.is_rock() { "##" } else { (scene.leaf_mark(cell) else ".") + scene.sun_mark(cell) }
  })

  scene.framed(picture, "This is level {level}. # is rock, and . is air.")
}

// Cuts the shaft along a row, and looks north. With no row, the cut is through the middle, and has
// the beam and the plants of every row, with the nearest in front.
pub fn from_the_side(garden: State, viewer: Name, row: Across?) -> Text {
  scene = Scene(garden, viewer)
  cut = row else shaft.middle
  rows: List<Int> = if row is none { List.filled_by(width, i => width - 1 - i) } else { [cut] }
  var picture = ""
  for level in reverse -1..shaft.height {
    places = List.filled_by(width + 2, i => scene.side_marks(i - 1, cut, rows, level))
    picture.add("{(if level < 0 { "" } else { "{level}" }).pad_start(2)}{places.join("")}\n")
  }

  seen = if row is none { "every row" } else { "row {cut + 1}" }
  scene.framed(
    picture + column_letters(),
    "This is {seen}, from the south. # is rock, and | \\ / are shoots that hold up others.",
  )
}

fn Scene.side_marks(self, x: Int, cut: Int, rows: [Int], level: Int) -> Text {
  cells = rows.map(y => Cell { x, y, level })
  if cells.first_where(cell => @leaves.has(cell)) is some(cell) {
    return @shoot_mark(@leaves[cell]) + @sun_mark(cell)
  }

  is_lit = cells.any(cell => @lit.has(cell) and not cell.is_rock())
  if Cell { x, y: cut, level }.is_rock() { "##" } else if is_lit { " *" } else { "  " }
}

// A shoot that others grow up from is drawn as a stem, which leans away from its parent.
fn Scene.shoot_mark(self, leaf: Leaf) -> Text {
  plant = @plants[leaf.plant]
  shoot = plant.shoots[leaf.shoot]
  is_stem = plant.shoots.any((_, other) => {
    other.parent == leaf.shoot and other.cell.level > shoot.cell.level
  })

  if not is_stem or plant.species is :fern { return @initial(plant) }
  below = plant.shoots[shoot.parent else return "|"].cell
  match (shoot.cell.x - below.x).sign() {
    -1 => "\\"
    1 => "/"
    else => "|"
  }
}

fn ledge_mark(ground: Cell) -> Text {
  if ground.level == 0 { "." } else { "{ground.level}" }
}

pub fn grid(draw: fn(Spot) -> Text) -> Text {
  var picture = column_letters()
  for y in 0..width {
    picture.add(numbered_row(y + 1, List.filled_by(width, x => draw(Spot { x, y }))))
  }

  picture
}

fn column_letters() -> Text {
  "    {List.filled_by(width, x => "{shaft.column_letter(x)}").join(" ")}\n"
}

fn numbered_row(number: Int, places: [Text]) -> Text {
  row = "{"{number}".pad_start(2)}  {places.join("")}"
  "{row.trim_end()}\n"
}
