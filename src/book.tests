fn sample() -> Book {
  var book = Book()
  book.put_account("acme", Account { worth: 30, numbers: ["+100", "+101"] })
  book.put_deal("acme", "renewal", Deal { worth: 50, keywords: ["contract"] })
  book.put_deal("acme", "training", Deal { worth: 10, keywords: [] })
  book.put_account("blue-harbor", Account { worth: 21, numbers: ["+200"] })
  book
}

test "a known number scores its account and the best deal that it mentions" {
  book = sample()
  expect book.score("+101", "") == 30
  expect book.score("+100", "About the training") == 40
  expect book.score("+100", "Training, and the CONTRACT!") == 80
}

test "a stranger who names an account scores half" {
  expect sample().score("+999", "Acme's renewal") == 40
  expect sample().score("+999", "I'm with Blue Harbor") == 10
}

test "a deal counts only for its own account" {
  expect sample().score("+999", "Your car's warranty renewal") == 0
  expect sample().score("+200", "Our contract") == 21
}

test "the book knows an account's numbers and the always-connect list, and no others" {
  var book = sample()
  book.put_always("+900", "")
  expect book.knows(each("+100", "+101", "+200", "+900"))
  expect not book.knows("+10") and not book.knows(none)
}

test "reciting names doesn't add up" {
  expect sample().score("+999", "acme acme renewal contract training blue harbor") == 40
}

test "an account's deals outlast its replacement, but not its removal" {
  var book = sample()
  book.put_account("acme", Account { worth: 1, numbers: ["+100"] })
  expect book.score("+100", "renewal") == 51 and book.score("+101", "renewal") == 0

  book.drop_account("acme")
  expect book.deals.size() == 0
  expect book.put_deal("acme", "renewal", Deal { worth: 1, keywords: [] }) fails :missing
}

test "a full list still lets its entries be replaced" {
  var book = Book()
  for i in 0..max_always { book.put_always(phone_number.parse("+{i}"), "") }

  expect book.put_always("+5555", "") fails :full
  book.put_always("+7", "Mum")
  expect book.always.get("+7") == Person { name: "Mum" }
}
