// The representative's commands that read or change what's saved.
import ./book { Account, Deal }
import ./budget
import ./hours { When }
import ./phone_number
import ./phrase
import ./points
import ./refusal { Refusal }
import ./reports
import ./state { database, save }
import ./wire { Request }

// Returns the reply.
pub fn run(request: Request, now: When) -> Text fails Refusal {
  match request.verb {
    "BOOK" => {
      request.check_no_arguments()
      wire.listing(reports.book_lines(database.state().book))
    }
    else => {
      make_change(request, now)
      "OK"
    }
  }
}

fn make_change(request: Request, now: When) fails Refusal {
  words = request.rest.words().list()
  match request.verb {
    "ACCOUNT" => put_account(words)
    "DEAL" => put_deal(words)
    "ALWAYS" => put_always(request.rest)
    "DROP" => drop_entry(words)
    "ALLOWANCE" =>
      save(state => state.set_allowance(now.date, budget.parse_allowance(request.rest)))
    "HOURS" => save(state => { state.hours = hours.parse(words) })
    else => fail :unknown
  }
}

fn put_account(words: [Str]) fails Refusal {
  [name, worth, ..] = words else fail :args
  key = phrase.parse(name)
  numbers = words[2..].map(word => phone_number.parse(word))
  account = Account { worth: points.parse_worth(worth), numbers }
  save(state => state.book.put_account(key, account))
}

fn put_deal(words: [Str]) fails Refusal {
  [account, name, worth, ..] = words else fail :args
  (account_key, key) = (phrase.parse(account), phrase.parse(name))
  keywords = words[3..].map(word => phrase.parse(word))
  deal = Deal { worth: points.parse_worth(worth), keywords }
  save(state => state.book.put_deal(account_key, key, deal))
}

fn put_always(arguments: Str) fails Refusal {
  (word, name) = wire.first_word(arguments)
  number = phone_number.parse(word)
  save(state => state.book.put_always(number, name))
}

fn drop_entry(words: [Str]) fails Refusal {
  save(state => match words {
    ["account", name] => state.book.drop_account(phrase.parse(name))
    ["deal", account, name] => state.book.drop_deal(phrase.parse(account), phrase.parse(name))
    ["always", number] => state.book.drop_always(phone_number.parse(number))
    else => fail Refusal.args
  })
}
