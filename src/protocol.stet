// Reads a signed-in gardener's line.
import unicode
import ./refusal { Refusal }
import ./shaft { Level }

table Verb | form: Str     | purpose: Str {
  map      | "map [LEVEL]" | "the garden from above, or one level of it"
  help     | "help"        | "this list"
  quit     | "quit"        | "leave"
}

// A request that only looks at the garden.
pub type Query = map(Level?) | help

pub type Request = query(Query) | quit | blank

pub fn parse(line: Str) -> Request {
  lowered = line.lower_ascii()
  words = lowered.words().list()
  verb = Verb.from_name(words.first() else return :blank) else fail Refusal.unknown_command
  parse_arguments(verb, words[1..]) else fail Refusal.usage(verb.form)
}

fn parse_arguments(verb: Verb, arguments: [Str]) -> Request? {
  match (verb, arguments) {
    (:map, []) => :query(:map(none))
    (:map, [level]) => :query(:map(try shaft.parse_level(level)))
    (:help, _) => :query(:help)
    (:quit, []) => :quit
    else => none
  }
}

pub fn list_commands() -> Text {
  rows: List<List<Text>> = Verb.all.map(verb => ["  {verb.form}", verb.purpose])
  unicode.format_table(rows, [])
}
