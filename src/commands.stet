// The representative's commands that read or change what's saved.
import ./phone_number
import ./refusal { Refusal }
import ./state { database, save }
import ./wire { Request }

// Returns the reply.
pub fn run(request: Request) -> Text fails Refusal {
  words = request.rest.words().list()
  match request.verb {
    "ALWAYS" => put_always(request.rest)
    "DROP" => drop_entry(words)
    "BOOK" => list_book(words)
    else => fail :unknown
  }
}

fn put_always(arguments: Str) -> Text fails Refusal {
  (word, name) = wire.first_word(arguments)
  number = phone_number.parse(word)
  save(state => state.book.put_always(number, name))
  "OK"
}

fn drop_entry(words: [Str]) -> Text fails Refusal {
  ["always", word] = words else fail :args
  number = phone_number.parse(word)
  save(state => state.book.drop_always(number))
  "OK"
}

fn list_book(words: [Str]) -> Text fails Refusal {
  if not words.is_empty() { fail :args }
  wire.listing(
    database.state().book.always.all().map(row => "always {row.key()} {row.value().name}")
  )
}
