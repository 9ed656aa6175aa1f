// The messages that callers have left. Each stays until she deletes it.
import server/store
import ./book { Book }
import ./hours { When }
import ./phone_number { Number }
import ./refusal { Refusal }

const max_messages = 11_000
const places_kept_for_known_numbers = 1_000  // so that a flood of strangers can't shut them out
const max_messages_from_a_number = 50        // in a day, so that one redialer can't fill the inbox

pub data Message { at: When, number: Number?, business: Text, words: Text }

pub type Inbox {
  pub readonly messages: store.Table<Int, Message> = store.Table(max_rows: max_messages),
  // No id is used twice, so repeating a DELETE can't remove a newer message.
  pub readonly last_id: Int = 0,
}

pub Inbox is store.Tables

pub fn Inbox.new() -> Inbox { Inbox {} }

pub fn Inbox.add(edit self, take message: Message, book: Book) fails Refusal {
  // It's refused only at the limits in README.md, and never takes another message's place.
  claim fails == (old self).is_full_for(old message, book.knows((old message).number))
  claim if fails { fails :full }
  claim if succeeds {
    @last_id == old @last_id + 1
      and (old @messages).row(@last_id) is none
      and @messages.row(@last_id) == old message
      and @messages.differs_only_at(old @messages, @last_id)
  }

  // Searching a large book is slow, so it's left until it matters.
  room = max_messages - @messages.size()
  has_room = room > places_kept_for_known_numbers or (room > 0 and book.knows(message.number))
  if not has_room or @count_like(message) >= max_messages_from_a_number { fail :full }

  @last_id += 1
  @messages.insert(@last_id, message)
}

// Counts the messages that are waiting from the same number on the same day.
fn Inbox.count_like(self, message: Message) -> Int {
  var count = 0
  for row in @messages.all() {
    (number, date) = row.read(other => (other.number, other.at.date))
    if number == message.number and date == message.at.date { count += 1 }
  }

  count
}

pub fn Inbox.delete(edit self, id: Int) fails Refusal {
  claim fails == ((old @messages).row(id) is none)
  claim @last_id == old @last_id
  claim if succeeds {
    @messages.row(id) is none and @messages.differs_only_at(old @messages, id)
  }

  if not @messages.has(id) { fail :missing }
  @messages.remove(id)
}

// ## Terms for the claims

// These are the limits in README.md. Under 10,000 messages, `is_known` makes no difference.
pub spec fn Inbox.is_full_for(self, message: Message, is_known: Bool) -> Bool {
  places = if is_known { 11_000 } else { 10_000 }
  @messages.size() >= places or @count_like(message) >= 50
}
