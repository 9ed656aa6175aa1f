// Finds the names of accounts and deals in what a caller said.
import unicode
import ./refusal { Refusal }

// Lower-case words joined by hyphens, such as "blue-harbor".
pub type Phrase = Text where 1 <= it.size <= 100

pub fn parse(word: Str) -> Phrase fails Refusal { Phrase.of(hyphenated(word)) else fail :name }

pub type Statement {
  text: Text,  // what a caller said, in the form of a Phrase with a hyphen at the end
  // Where each word starts. These rule out most of a large book without a search of the text.
  starts: Map<Text, List<Int>>,
}

pub fn Statement.new(said: Str) -> Statement {
  text = hyphenated(said)
  var starts = Map<Text, List<Int>>(), at = 0
  for word in text.split('-') {
    starts.get_or_insert(word, []).push(at)
    at += word.size + 1
  }

  Statement { text: "{text}-", starts }
}

// Only whole words match, in any case. The caller may run the phrase's words together, but may not
// split one.
pub fn Statement.mentions(self, phrase: Phrase) -> Bool {
  // A mention begins with a word of the caller's that's one or more of the phrase's words run
  // together. For "i-b-m", that's "i", "ib" or "ibm".
  var run_together = ""
  for word in phrase.split('-') {
    run_together.add(word)
    if @starts.get(run_together) is some(starts) and starts.any(start => @has_at(start, phrase)) {
      return true
    }
  }

  false
}

// Returns true if the text has the phrase from `start` to the end of a word. A hyphen of the
// phrase's is skipped where the text has none, since that's where the caller ran two words
// together.
fn Statement.has_at(self, start: Int, phrase: Phrase) -> Bool {
  var at = start
  for byte in phrase.bytes {
    if @text.get(at) == byte { at += 1 } else if byte != '-' { return false }
  }

  @text.get(at) == '-'
}

fn hyphenated(text: Str) -> Text {
  key = unicode.name_key(text)
  words =
    unicode.split_where(key, char => char.is_space() or unicode.is_punctuation_or_symbol(char))
  words.filter(word => not word.is_empty()).join("-")
}

expect parse("Blue_Harbor") == "blue-harbor"
expect parse("--") fails :name
expect Statement("It's BLUE  Harbor's order.").mentions("blue-harbor")
expect Statement("MÜLLER here").mentions(parse("Müller"))
expect not Statement("acmes and placme").mentions("acme")
expect not Statement("a harbor that's blue").mentions("blue-harbor")
