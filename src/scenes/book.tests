// Her book, and the names in it that a caller is found to mention.
import server/scenarios
import ../refusal { Refusal }
import ./helpers { cut_power_and_restart, on_friday, redial, scores_on, send, set_up, with_server }

with scenarios

test "the always-connect list survives a power failure" {
  with_server(() => {
    set_up(["ALWAYS +900 The school", "ALWAYS +901", "ALWAYS +902 Ex", "DROP always +902"])
    expect send("rep", "DROP always +902") == Refusal.missing.reply()
    expect send("rep", "ALWAYS school") == Refusal.number.reply()

    cut_power_and_restart()
    expect send("rep", "BOOK") == "OK 2\nALWAYS +900 The school\nALWAYS +901"
  })
}

test "accounts and deals can be added, listed and dropped" {
  with_server(() => {
    set_up(["ACCOUNT Acme 30 +100 +101", "DEAL acme Renewal 50 contract price_list"])
    set_up(["DEAL acme pilot 5", "ACCOUNT bolt 1", "DROP deal acme pilot", "DROP account bolt"])
    expect send("rep", "ACCOUNT acme") == Refusal.args.reply()
    expect send("rep", "ACCOUNT acme -1") == Refusal.worth.reply()
    expect send("rep", "DROP deal acme pilot") == Refusal.missing.reply()
    expect send("rep", "BOOK")
      == "OK 2\nACCOUNT acme 30 +100 +101\nDEAL acme renewal 50 contract price-list"
  })
}

test "DROP takes its second word in either case" {
  with_server(() => {
    set_up(["ACCOUNT acme 30", "DEAL acme pilot 5", "ACCOUNT bolt 1", "ALWAYS +900"])
    set_up(["DROP ACCOUNT bolt", "DROP Deal acme pilot", "drop ALWAYS +900"])
    for command in ["DROP", "DROP ACCOUNT", "DROP ACCOUNT acme pilot", "DROP BOOK acme"] {
      expect send("rep", command) == Refusal.args.reply()
    }

    expect send("rep", "BOOK") == "OK 1\nACCOUNT acme 30"
  })
}

test "a caller needn't say the punctuation inside a name" {
  on_friday(1, () => {
    set_up(["ACCOUNT macy's 200", "ACCOUNT I.B.M. 400", "ACCOUNT wal-mart 600", "AWAY"])
    set_up(["ACCOUNT shell 800", "DEAL bolt renewal 90 e-sign"])
    stories = ["Macys", "IBM", "Walmart", "Wal Mart", "Acme's order", "Walmarts", "she'll call"]
    for i, story in stories { redial("+55{i} {story}", 1) }

    redial("+1200 about esign", 1)
    expect scores_on("2027-01-08") == [100, 200, 300, 300, 50, 0, 0, 100]
  })
}

test "names with the same words are one account, whatever their punctuation" {
  on_friday(1, () => {
    set_up(["ACCOUNT c++ 20", "ACCOUNT c# 30", "ACCOUNT wal-mart 600", "ACCOUNT walmart 800"])
    set_up(["AWAY"])
    expect send("rep", "BOOK") == """
      OK 5
      ACCOUNT acme 100 +1100
      ACCOUNT bolt 10 +1200
      ACCOUNT c 30
      ACCOUNT wal-mart 600
      ACCOUNT walmart 800
      """

    for i, story in ["Walmart", "Wal-Mart"] { redial("+55{i} {story}", 1) }

    expect scores_on("2027-01-08") == [400, 300]
  })
}

test "accents count in a name, and a word ends at a space or an apostrophe" {
  on_friday(1, () => {
    set_up(["ACCOUNT nestlé 200", "ACCOUNT トヨタ 400", "ACCOUNT won 60", "AWAY"])
    stories = ["NESTLÉ", "Nestle", "トヨタ の件です", "トヨタの件です", "I won't"]
    for i, story in stories { redial("+55{i} {story}", 1) }

    expect scores_on("2027-01-08") == [100, 0, 200, 0, 30]
  })
}
