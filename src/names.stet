// A gardener's name. Everyone sees it, so it can't hold anything that could pass for other text.

pub type Name = Text where is_name(it)

fn is_name(text: Str) -> Bool {
  2 <= text.size <= 16
    and text[0] is 'a'..='z'
    and text.bytes.all(c => c is 'a'..='z' | '0'..='9' | '-')
}

// Reads a name that was typed in either case.
pub fn parse(word: Str) -> Name? { Name.of(word.lower_ascii()) }

expect parse("Ann-2") == "ann-2"
expect parse(each("", "a", "7up", "a b", "é\u{1b}", "a".repeat(17))) is none
