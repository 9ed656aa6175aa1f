// Finds the names of accounts and deals in what a caller said.
import unicode
import ./refusal { Refusal }

// Lower-case words joined by hyphens, such as "blue-harbor".
pub type Phrase = Text where 1 <= it.size <= 100

pub fn parse(word: Str) -> Phrase fails Refusal { Phrase.of(hyphenated(word)) else fail :name }

pub type Statement {
  text: Text,        // what a caller said, in the form of a Phrase with a hyphen at each end
  words: Set<Text>,  // These rule out most of a large book without a search of the text.
}

pub fn Statement.new(said: Str) -> Statement {
  text = hyphenated(said)
  Statement { text: "-{text}-", words: Set.of(text.split('-').map(word => "{word}")) }
}

// Only whole words match. Case and punctuation are ignored.
pub fn Statement.mentions(self, phrase: Phrase) -> Bool {
  (first_word, _) = phrase.cut('-')
  @words.has(first_word) and @text.contains("-{phrase}-")
}

fn hyphenated(text: Str) -> Text {
  key = unicode.name_key(text)
  words =
    unicode.split_where(key, char => char.is_space() or unicode.is_punctuation_or_symbol(char))
  words.filter(word => not word.is_empty()).join("-")
}

expect parse("Blue_Harbor") == "blue-harbor"
expect parse("--") fails :name
expect Statement("It's BLUE  Harbor's order.").mentions("blue-harbor")
expect Statement("MÜLLER here").mentions(parse("Müller"))
expect not Statement("acmes and placme").mentions("acme")
expect not Statement("a harbor that's blue").mentions("blue-harbor")
