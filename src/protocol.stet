// Reads a signed-in gardener's line.
import unicode
import ./calendar { Season }
import ./names { Name }
import ./plants { PlantId, ShootId }
import ./refusal { Refusal }
import ./shade { Days }
import ./shaft { Across, Cell, Level, Spot }
import ./species { Species }

table Verb  | form: Str                   | purpose: Str {
  map       | "map [LEVEL]"               | "the garden from above, or one level of it"
  side      | "side [ROW]"                | "the garden from the side, or one row of it"
  almanac   | "almanac [SEASON|SPOT]"     | "where the beam goes this week, or a season's or a spot's light"
  shade     | "shade [DAYS]"              | "whose leaves will shade yours, for up to 28 days"
  plant     | "plant fern|vine|tree SPOT" | "sow a seed on a ledge or the floor"
  plants    | "plants [NAME]"             | "list your plants, or someone else's"
  show      | "show PLANT"                | "a plant's shoots, and how they branch"
  stake     | "stake PLANT SPOT:LEVEL"    | "train a plant to that place, in place of its best light"
  unstake   | "unstake PLANT"             | "let it follow the light again"
  prune     | "prune PLANT SHOOT"         | "cut off a shoot, and all that grows from it"
  allow     | "allow NAME PLANT"          | "let another gardener prune a plant of yours"
  revoke    | "revoke NAME PLANT"         | "take that back"
  uproot    | "uproot PLANT"              | "pull up a plant of yours"
  give      | "give NAME PLANT"           | "give a plant of yours to another gardener, once its fruit is picked"
  gifts     | "gifts on|off"              | "accept plants from other gardeners, or refuse them"
  harvest   | "harvest [PLANT]"           | "pick the fruit of all your plants, or of one"
  gardeners | "gardeners"                 | "who has picked the most this year, and whose plants catch the most light"
  say       | "say WORDS"                 | "talk to everyone"
  news      | "news"                      | "what's been said, and what has happened to your plants"
  help      | "help [plants]"             | "this list, or how plants grow"
  quit      | "quit"                      | "leave"
}

// A request that only looks at the garden.
pub type Query =
  | map(Level?)
  | side(Across?)
  | almanac(Forecast)
  | shade(Days)
  | plants(Name?)
  | show(PlantId)
  | gardeners
  | news
  | help
  | help_with_plants

pub type Forecast = week | season(Season) | spot(Spot) | cell(Cell)

// A request that changes it.
pub type Command =
  | plant(Species, Spot)
  | stake(PlantId, Cell?)
  | prune(PlantId, ShootId)
  | allow(Name, PlantId)
  | revoke(Name, PlantId)
  | uproot(PlantId)
  | give(Name, PlantId)
  | accept_gifts(Bool)
  | harvest(PlantId?)  // With none, it's all the gardener's plants.
  | say(Text)

pub type Request = query(Query) | command(Command) | quit | blank

pub fn parse(line: Str) -> Request {
  lowered = line.lower_ascii()
  words = lowered.words().list()
  verb = Verb.from_name(words.first() else return :blank) else fail Refusal.unknown_command
  if verb is :say and words.size > 1 { return :command(:say(parse_speech(line))) }
  parse_arguments(verb, words[1..]) else fail Refusal.usage(verb.form)
}

fn parse_arguments(verb: Verb, arguments: [Str]) -> Request? {
  match (verb, arguments) {
    (:map, []) => :query(:map(none))
    (:map, [level]) => :query(:map(try shaft.parse_level(level)))
    (:side, []) => :query(:side(none))
    (:side, [row]) => :query(:side(try shaft.parse_row(row)))
    (:almanac, []) => :query(:almanac(:week))
    (:almanac, [subject]) => :query(:almanac(try parse_forecast(subject)))
    (:shade, []) => :query(:shade(calendar.days_per_season))
    (:shade, [days]) => :query(:shade(try Days.of(try parse_number(days))))
    (:plant, [kind, spot]) => {
      :command(:plant(try Species.from_name(kind), try shaft.parse_spot(spot)))
    }
    (:plants, []) => :query(:plants(none))
    (:plants, [name]) => :query(:plants(try names.parse(name)))
    (:show, [plant]) => :query(:show(try parse_plant(plant)))
    (:stake, [plant, top]) => :command(:stake(try parse_plant(plant), try shaft.parse_cell(top)))
    (:unstake, [plant]) => :command(:stake(try parse_plant(plant), none))
    (:prune, [plant, shoot]) => :command(:prune(try parse_plant(plant), try parse_number(shoot)))
    (:allow, [name, plant]) => :command(:allow(try names.parse(name), try parse_plant(plant)))
    (:revoke, [name, plant]) => :command(:revoke(try names.parse(name), try parse_plant(plant)))
    (:uproot, [plant]) => :command(:uproot(try parse_plant(plant)))
    (:give, [name, plant]) => :command(:give(try names.parse(name), try parse_plant(plant)))
    (:gifts, ["on"]) => :command(:accept_gifts(true))
    (:gifts, ["off"]) => :command(:accept_gifts(false))
    (:harvest, []) => :command(:harvest(none))
    (:harvest, [plant]) => :command(:harvest(try parse_plant(plant)))
    (:gardeners, []) => :query(:gardeners)
    (:news, []) => :query(:news)
    (:help, ["plants"]) => :query(:help_with_plants)
    (:help, _) => :query(:help)
    (:quit, []) => :quit
    else => none
  }
}

// With a control character, speech could pass for the garden's own words, or work on a terminal.
fn parse_speech(line: Str) -> Text {
  speech = line.words().list()[1..].join(" ")
  if speech.char_list().any(c => c.is_unsafe_to_print()) { fail Refusal.unprintable }
  speech
}

fn parse_forecast(word: Str) -> Forecast? {
  if Season.from_name(word) is some(season) { return :season(season) }
  if shaft.parse_spot(word) is some(spot) { return :spot(spot) }
  :cell(try shaft.parse_cell(word))
}

fn parse_number(word: Str) -> Size? { Size.of(try word.parse_digits(10)) }
fn parse_plant(word: Str) -> PlantId? { PlantId(try parse_number(word)) }

pub fn list_commands() -> Text {
  rows: List<List<Text>> = Verb.all.map(verb => ["  {verb.form}", verb.purpose])
  unicode.format_table(rows, [])
}
