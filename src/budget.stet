// One day's interruptions: how many are allowed, and how many have been spent.
import server/store
import ./refusal { Refusal }

pub const max_allowance = 100

pub type Allowance = Int where 0 <= it <= max_allowance

pub fn parse_allowance(word: Str) -> Allowance fails Refusal {
  Allowance.of(word.parse_digits(10) else fail :allowance) else fail :allowance
}

pub type Budget {
  pub readonly allowance: Allowance,
  pub readonly spent: Allowance = 0,
  // What she set, if that was less than the day had spent. A refund falls back toward it.
  lowered_to: Allowance? = none,
}
  // A day never spends more than its allowance.
  claim @spent <= @allowance
  // That's the one she set, unless she set it to less than had already been spent.
  claim if @lowered_to is some(chosen) { chosen < @spent and @allowance == @spent }

pub Budget is store.Row, Equal

pub fn Budget.new(allowance: Allowance) -> Budget { Budget { allowance } }

pub fn Budget.left(self) -> Allowance {
  claim result == max(@chosen() - @spent, 0) and @allowance == max(@chosen(), @spent)

  @allowance - @spent
}

// Returns the allowance that she set for the day.
pub fn Budget.chosen(self) -> Allowance { @lowered_to else @allowance }

pub fn Budget.spend(edit self) {
  require @spent < @allowance
  claim @spent == old @spent + 1 and @chosen() == (old self).chosen() and @spent <= @chosen()

  @spent += 1
}

pub fn Budget.refund(edit self) {
  require @spent > 0
  claim @spent == old @spent - 1 and @chosen() == (old self).chosen()

  self = Budget.after_spending(@spent - 1, @chosen())
}

// What's been spent can't be taken back, so a lower allowance just leaves nothing more to spend.
pub fn Budget.set_allowance(edit self, allowance: Allowance) {
  claim @spent == old @spent and @left() == max(allowance - @spent, 0)
  claim @chosen() == allowance

  self = Budget.after_spending(@spent, allowance)
}

fn Budget.after_spending(spent: Allowance, chosen: Allowance) -> Budget {
  lowered_to = if chosen < spent { chosen } else { none }
  Budget { allowance: max(chosen, spent), spent, lowered_to }
}

expect parse_allowance("101") fails :allowance

test "changing the allowance doesn't forget what's been spent" {
  var budget = Budget(2)
  budget.spend()
  budget.spend()
  budget.set_allowance(1)
  expect budget.left() == 0

  budget.set_allowance(3)
  expect budget.left() == 1
}

test "a refund doesn't reopen an allowance that she has lowered" {
  var budget = Budget(3)
  for _ in 0..3 { budget.spend() }
  budget.set_allowance(1)
  for (allowance, left) in [(2, 0), (1, 0), (1, 1)] {
    budget.refund()
    expect (budget.allowance, budget.left(), budget.chosen()) == (allowance, left, 1)
  }
}
