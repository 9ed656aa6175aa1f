// The representative's commands that read or change what's saved.
import time { Date }
import ./book { Account, Deal }
import ./budget { Allowance }
import ./hours { When }
import ./inbox { Inbox }
import ./phone_number
import ./phrase
import ./plans
import ./points
import ./refusal { Refusal }
import ./reports
import ./session
import ./state { save, State }
import ./wire { Request }

// Returns none if the request isn't a query.
pub fn look_up(saved: State, request: Request, now: When) -> List<Text>? fails Refusal {
  lines = match request.verb {
    "BOOK" => reports.book_lines(saved.book)
    "MESSAGES" => reports.message_lines(saved.inbox)
    "PLANS" => reports.plan_lines(saved.plans, now.date)
    "STATUS" => reports.status_lines(saved, now, session.presence())
    "BARS" => reports.bar_lines(saved, now.date)
    "CALLS" => return saved.log.calls_on(date_asked_for(request, now)).map(reports.call_line)
    "SUMMARY" => return reports.summary_lines(saved, date_asked_for(request, now))
    else => return none
  }

  request.check_no_arguments()
  lines
}

fn date_asked_for(request: Request, now: When) -> Date fails Refusal {
  if request.rest.is_empty() { now.date } else { hours.parse_date(request.rest) }
}

pub fn make_change(request: Request, now: When) fails Refusal {
  // An allowance is set only by her ALLOWANCE, to the number that she gave, from today on.
  claim before set_allowance(from, count) {
    request.verb == "ALLOWANCE" and from == now.date and request.rest.parse_digits(10) == count
  }

  // A message is deleted only by her DELETE of its id.
  claim before delete_message(id) { request.verb == "DELETE" and request.rest.to_int() == id }

  // A number is forgotten only by her FORGET of that number.
  claim before forget(named) {
    request.verb == "FORGET" and named == request.rest.words().list()
  }

  words = request.rest.words().list()
  match request.verb {
    "ACCOUNT" => put_account(words)
    "DEAL" => put_deal(words)
    "ALWAYS" => put_always(request.rest)
    "OUT" | "IN" => put_plan(request.rest, is_in: request.verb == "IN", today: now.date)
    "DROP" => drop_entry(request.rest, now.date)
    "ALLOWANCE" => set_allowance(now.date, budget.parse_allowance(request.rest))
    "HOURS" => save(state => { state.hours = hours.parse(words) })
    "DELETE" => delete_message(request.rest.to_int() else fail :args)
    "IMPORT" => import_call(request.rest, now.date)
    "FORGET" => forget(words)
    else => fail :unknown
  }
}

fn put_account(words: [Str]) fails Refusal {
  [name, worth, ..] = words else fail :args
  key = phrase.parse(name)
  numbers = words[2..].map(word => phone_number.parse(word))
  account = Account { worth: points.parse_worth(worth), numbers }
  save(state => state.book.put_account(key, account))
}

fn put_deal(words: [Str]) fails Refusal {
  [account, name, worth, ..] = words else fail :args
  (account_key, key) = (phrase.parse(account), phrase.parse(name))
  keywords = words[3..].map(word => phrase.parse(word))
  deal = Deal { worth: points.parse_worth(worth), keywords }
  save(state => state.book.put_deal(account_key, key, deal))
}

fn put_always(arguments: Str) fails Refusal {
  (word, name) = wire.first_word(arguments)
  number = phone_number.parse(word)
  save(state => state.book.put_always(number, name))
}

fn put_plan(arguments: Str, is_in: Bool, today: Date) fails Refusal {
  (id, plan) = plans.parse(arguments, is_in, today)
  save(state => state.plans.put(id, plan, today))
}

fn drop_entry(arguments: Str, today: Date) fails Refusal {
  (word, rest) = wire.first_word(arguments)
  (kind, words) = (word.lower_ascii(), rest.words().list())
  save(state => match (kind, words) {
    ("account", [name]) => state.book.drop_account(phrase.parse(name))
    ("deal", [account, name]) => state.book.drop_deal(phrase.parse(account), phrase.parse(name))
    ("always", [number]) => state.book.drop_always(phone_number.parse(number))
    ("out" | "in", [day, start]) => {
      state.plans.drop(plans.parse_id(day, start, kind == "in", today), today)
    }
    else => fail Refusal.args
  })
}

fn set_allowance(today: Date, allowance: Allowance) fails Refusal {
  claim before State.set_allowance(_, from, count) { from == today and count == allowance }
  claim if succeeds { State.set_allowance called }

  save(state => state.set_allowance(today, allowance))
}

fn delete_message(id: Int) fails Refusal {
  claim before Inbox.delete(_, deleted) { deleted == id }

  save(state => state.inbox.delete(id))
}

fn import_call(arguments: Str, today: Date) fails Refusal {
  (date, after_date) = wire.first_word(arguments)
  (minute, call) = wire.first_word(after_date)
  at = When { date: hours.parse_date(date), minute: hours.parse_minute(minute) }
  if at.date >= today { fail :not_past }
  save(state => state.import_call(state.parse_arrival(at, call)))
}

fn forget(words: [Str]) fails Refusal {
  claim before State.forget(_, forgotten) { words.size == 1 and words[0] == forgotten }
  claim if succeeds { State.forget called }

  [word] = words else fail :args
  number = phone_number.parse(word)
  save(state => state.forget(number))
}
