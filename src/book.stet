// The representative's book: the people who always ring through.
import server/store
import ./phone_number { Number }
import ./refusal { Refusal }

const max_always = 1_000

pub data Person { name: Text }

pub type Book {
  pub readonly always: store.Table<Number, Person> = store.Table(max_rows: max_always),
}

pub Book is store.Tables

pub fn Book.new() -> Book { Book {} }

pub fn Book.put_always(edit self, number: Number, name: Str) fails Refusal {
  if @always.size() >= max_always and not @always.has(number) { fail :full }
  @always.put(number, Person { name })
}

pub fn Book.drop_always(edit self, number: Number) fails Refusal {
  if not @always.has(number) { fail :missing }
  @always.remove(number)
}
