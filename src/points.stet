// What an account, a deal or a call is worth, in a unit of the representative's choosing.
import ./refusal { Refusal }

pub const max_worth = 1_000_000_000
pub const max_score = 2 * max_worth

pub type Worth = Int where 0 <= it <= max_worth

// A call can be worth one account and one of its deals.
pub type Score = Int where 0 <= it <= max_score

pub fn parse_worth(word: Str) -> Worth fails Refusal {
  Worth.of(word.parse_digits(10) else fail :worth) else fail :worth
}

expect parse_worth("1000000000") == max_worth

test "a worth is a whole number in range" {
  expect parse_worth(each("-1", "1.5", "1000000001", "99999999999999999999")) fails :worth
}
