// The representative's book of accounts, deals and people who always ring through, and what it
// makes a call worth.
import server/store
import ./phone_number { Number }
import ./phrase { Phrase, Statement }
import ./points { Score, Worth }
import ./refusal { Refusal }

const max_accounts = 5_000
const max_deals = 5_000
const max_always = 1_000

pub data Account { worth: Worth, numbers: List<Number> }
pub data Deal { worth: Worth, keywords: List<Phrase> }
pub data Person { name: Text }

pub type Book {
  pub readonly accounts: store.Table<Phrase, Account> = store.Table(max_rows: max_accounts),
  // A deal's key is its account's name and its own.
  pub readonly deals: store.Table<(Phrase, Phrase), Deal> = store.Table(max_rows: max_deals),
  pub readonly always: store.Table<Number, Person> = store.Table(max_rows: max_always),
}

pub Book is store.Tables

pub fn Book.new() -> Book { Book {} }

// Returns true for a number that's on the always-connect list or belongs to an account.
pub fn Book.knows(self, caller: Number?) -> Bool {
  claim result == (caller is some(known) and (@always.row(known) is not none or @lists(known)))

  number = caller else return false
  if @always.has(number) { return true }
  for row in @accounts.all() {
    if row.read(account => account.numbers.has(number)) { return true }
  }

  false
}

spec fn Book.lists(self, number: Number) -> Bool {
  any name: Phrase {
    @accounts.row(name) is some(account) and account.numbers.has(number)
  }
}

// ## Scoring

// A call gets an account's full worth if it comes from one of the account's numbers, and half if it
// only names the account, which anyone can do. Just the best account counts, so reciting names
// doesn't add up.
pub fn Book.score(self, number: Number, business: Str) -> Score {
  statement = Statement(business)
  var best: Score = 0
  for row in @accounts.all() {
    name = row.key()

    // `value()` would copy every number in the book on every call.
    (worth, is_known) = row.read(account => (account.worth, account.numbers.has(number)))
    if is_known or statement.mentions(name) {
      full = worth + @best_deal(name, statement)
      best = max(best, if is_known { full } else { full / 2 })
    }
  }

  best
}

// Returns the worth of the account's best deal that's mentioned, by its name or by a keyword.
fn Book.best_deal(self, account: Phrase, statement: Statement) -> Worth {
  var best: Worth = 0
  for row in @deals.all().under(account) {
    (_, name) = row.key()
    deal = row.value()
    if statement.mentions(name) or deal.keywords.any(keyword => statement.mentions(keyword)) {
      best = max(best, deal.worth)
    }
  }

  best
}

// ## Editing

// An account that's replaced keeps its deals.
pub fn Book.put_account(edit self, name: Phrase, take account: Account) fails Refusal {
  if @accounts.size() >= max_accounts and not @accounts.has(name) { fail :full }
  @accounts.put(name, account)
}

pub fn Book.drop_account(edit self, name: Phrase) fails Refusal {
  if not @accounts.has(name) { fail :missing }
  @accounts.remove(name)
  for key in @deals.all().under(name).keys() { @deals.remove(key) }
}

pub fn Book.put_deal(edit self, account: Phrase, name: Phrase, take deal: Deal) fails Refusal {
  if not @accounts.has(account) { fail :missing }
  if @deals.size() >= max_deals and not @deals.has((account, name)) { fail :full }
  @deals.put((account, name), deal)
}

pub fn Book.drop_deal(edit self, account: Phrase, name: Phrase) fails Refusal {
  if not @deals.has((account, name)) { fail :missing }
  @deals.remove((account, name))
}

pub fn Book.put_always(edit self, number: Number, name: Str) fails Refusal {
  claim if succeeds {
    @always.row(number) is not none and @always.differs_only_at(old @always, number)
  }

  if @always.size() >= max_always and not @always.has(number) { fail :full }
  @always.put(number, Person { name })
}

pub fn Book.drop_always(edit self, number: Number) fails Refusal {
  claim if succeeds {
    @always.row(number) is none and @always.differs_only_at(old @always, number)
  }

  if not @always.has(number) { fail :missing }
  @always.remove(number)
}
