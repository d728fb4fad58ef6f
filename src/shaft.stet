// The shape of the sinkhole, which never changes. It's a bell with a spiral of ledges around its
// floor, and one small opening at the top.

pub const width = 19   // Columns run west to east, and as many rows run north to south.
pub const middle = 9   // The column and row below the middle of the opening.
pub const height = 24  // Levels count up from the floor. The opening is just above the last one.

// The roof starts to close in above this level. Nothing grows there, so nobody can cap the opening.
pub const top_growing_level = 14

pub type Across = Int where 0 <= it < width
pub type Level = Int where 0 <= it < height

// A place on the map, such as h8.
pub data Spot { x: Across, y: Across }

// A place in the shaft, such as h8:3. Everything outside the shaft is rock.
pub data Cell { x: Int, y: Int, level: Int }
pub Cell is Ordered

// The level of the ledge at each spot, with north at the top. `#` is wall.
const ledges: List<Text> = [
  "######6666677######",
  "####66666667777####",
  "###5566666447777###",
  "##555544444447788##",
  "#55554442222448888#",
  "#55533222002224888#",
  "5553332000000224888",
  "5533320000000022488",
  "4433200000000002444",
  "4332200001100000244",
  "3322000001100000222",
  "3322000000000000222",
  "3221000000000001122",
  "#22110000000001113#",
  "#22211000000011333#",
  "##222111000111333##",
  "###2211110113333###",
  "####22211113333####",
  "######1111333######",
]

// Returns the cell that rests on a spot's ledge, or none if the spot is in the wall.
pub fn Spot.ground(self) -> Cell? {
  level = try ledges[@y][@x].to_digit(10)
  @at(level)
}

pub fn Spot.at(self, level: Int) -> Cell { Cell { x: @x, y: @y, level } }

pub fn Cell.spot(self) -> Spot? { Spot { x: try Across.of(@x), y: try Across.of(@y) } }

// The 26 cells that touch this one, even at a corner.
pub fn Cell.neighbors(self) -> List<Cell> {
  claim every near: Cell { result.has(near) == @touches(near) }

  block = List.filled_by(27, i => {
    Cell { x: @x + i % 3 - 1, y: @y + i / 3 % 3 - 1, level: @level + i / 9 - 1 }
  })

  prove every near: Cell {
    if @touches(near) {
      block[near.x - @x + 1 + 3 * (near.y - @y + 1) + 9 * (near.level - @level + 1)] == near
    }
  }

  block.filter(cell => cell != self)
}

pub spec fn Cell.touches(self, other: Cell) -> Bool {
  other != self
    and -1 <= other.x - @x <= 1
    and -1 <= other.y - @y <= 1
    and -1 <= other.level - @level <= 1
}

pub fn Cell.is_rock(self) -> Bool {
  ground = @spot()?.ground() else return true
  @level < ground.level or @level >= height or @is_in_roof()
}

fn Cell.is_in_roof(self) -> Bool {
  if @level <= top_growing_level { return false }

  // The radius shrinks by two thirds of a cell a level, so these are all in thirds of a cell.
  radius = 29 - 2 * (@level - top_growing_level)
  east = 3 * (@x - middle)
  south = 3 * (@y - middle)
  east * east + south * south > radius * radius
}

// ## Names of places

pub fn column_letter(x: Across) -> Char { Char(u8('a' + x)) }

pub fn Spot.label(self) -> Text { "{column_letter(@x)}{@y + 1}" }

pub fn Cell.label(self) -> Text { "{@spot()?.label() else "the wall"}:{@level}" }

pub fn parse_spot(word: Str) -> Spot? {
  letter = try word.get(0)
  x = try Across.of(Int(letter) - 'a')
  Spot { x, y: try parse_row(word[1..]) }
}

pub fn parse_row(word: Str) -> Across? { Across.of((try word.parse_digits(10)) - 1) }

pub fn parse_cell(word: Str) -> Cell? {
  (spot, level) = word.cut(':')
  (try parse_spot(spot)).at(try parse_level(try level))
}

pub fn parse_level(word: Str) -> Level? { Level.of(try word.parse_digits(10)) }
