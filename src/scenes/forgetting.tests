// What FORGET changes, and what it leaves alone.
import tasks
import server/scenarios { set_disk_fault, wait }
import ../refusal { Refusal }
import ./helpers {
  bars_by_hour, cut_power_and_restart, dial, expect_bars, expecting_acme, gateway_token, hindsight,
  last_verdict, listed_messages, on_friday, receive, redial, ring, ring_and_decline,
  ring_and_give_up, scores_on, send, set_up, shown_bar, shown_left, sign_in, sign_in_at, transcript,
  unknown_line,
}

with scenarios

fn bar_and_history() -> Text { send("rep", "STATUS").lines()[6..].join(", ") }

test "FORGET lowers the bar at once, leaves the record alone and survives a restart" {
  expecting_acme(() => {
    (calls, book) = (send("rep", "CALLS 2027-01-07"), send("rep", "BOOK"))
    expect_bars([("FORGET +1100", 40)])
    expect bars_by_hour() == [40, 40, 1, 1, 1, 1, 1, 1]
    expect send("rep", "CALLS 2027-01-07") == calls and send("rep", "BOOK") == book

    cut_power_and_restart()
    set_up(["READY"])
    ring("cole", "+1300")
    expect send("rep", "CALLS") == "OK 1\n10:00 +1300 rang score=40 bar=40 ()"
  })
}

test "the bar waits for a number that's now always-connect or has no account, until it's forgotten" {
  on_friday(1, () => {
    set_up(["IMPORT 2027-01-07 14:00 +1100 hi"])
    expect_bars([(each("ALWAYS +1100", "DROP account acme"), 100)])
    redial("+1200", 1)

    expect_bars([("FORGET +1100", 1)])
    ring_and_decline("bolt", "+1200")
    expect send("rep", "CALLS") == """
      OK 2
      10:00 +1200 low score=10 bar=100 ()
      10:00 +1200 rang score=10 bar=1 ()
      """
  })
}

test "a day still counts once its only caller is forgotten, and a second FORGET does no more" {
  expecting_acme(() => {
    set_up(["IMPORT 2027-01-06 15:00 +1100 hi"])
    expect bar_and_history() == "bar 75, history 2 days"
    for _ in 0..2 {
      set_up(["FORGET +1100"])
      expect bar_and_history() == "bar 20, history 2 days"
    }
  })
}

test "a call that comes after FORGET counts as usual" {
  expecting_acme(() => {
    set_up(["FORGET +1100"])
    ring_and_give_up("acme", "+1100")
    expect send("rep", "CALLS") == "OK 1\n10:00 +1100 rang score=100 bar=40 ()"
    sign_in_at("2027-01-11", "09:00")
    expect shown_bar() == "bar 60"
  })
}

test "a call that's imported after FORGET is its number's first, until the next FORGET" {
  expecting_acme(() => {
    set_up(["FORGET +1100", "IMPORT 2027-01-07 15:00 +1100 hi"])
    expect bars_by_hour() == [100, 100, 100, 100, 100, 100, 1, 1]
    expect_bars([("FORGET +1100", 40)])
  })
}

test "a bad import is put right by forgetting its number and importing it again" {
  is_forgotten = each(false, true)
  on_friday(1, () => {
    set_up(["IMPORT 2027-01-07 14:00 +1400 hi", "ACCOUNT dale 900 +1400"])
    if is_forgotten { set_up(["FORGET +1400"]) }
    set_up(["IMPORT 2027-01-07 14:00 +1400 hi"])
    expect scores_on("2027-01-07") == if is_forgotten { [0, 900] } else { [0, 0] }
    expect shown_bar() == if is_forgotten { "bar 900" } else { "bar 1" }
  })
}

test "a forgotten call that was screened still limits later calls, imported or not" {
  on_friday(1, () => {
    set_up(["DEAL bolt renewal 90"])
    ring_and_decline("first", "+1200")
    set_up(["FORGET +1200"])
    redial("+1200 the renewal", 1)

    sign_in_at("2027-01-09", "10:00")
    set_up([
      "IMPORT 2027-01-08 12:00 +1200 the renewal",
      "IMPORT 2027-01-08 09:30 +1200 the renewal",
    ])
    expect scores_on("2027-01-08") == [10, 10, 10, 100]
  })
}

test "a forgotten call that rang keeps its points and its message" {
  expecting_acme(() => {
    ring("acme", "+1100")
    expect send("rep", "DECLINE") == "OK\n* ENDED" and receive("acme") == "* VOICEMAIL"
    expect send("acme", "MESSAGE Signed") == "OK"
    sign_in_at("2027-01-11", "09:00")
    expect shown_bar() == "bar 75"

    summary = send("rep", "SUMMARY 2027-01-08")
    expect_bars([("FORGET +1100", 20)])
    expect send("rep", "SUMMARY 2027-01-08") == summary
    expect summary.lines()[3] == "points: 100 of the 100 that were possible in hindsight (100%)"
    expect listed_messages() == ["1 Signed"]
  })
}

test "a forgotten number can ring again that day, for no higher a score, and hindsight allows it" {
  on_friday(5, () => {
    ring_and_give_up("first", "+1100")
    set_up(["DEAL acme renewal 50", "FORGET +1100"])
    expect dial("second", "+1100 renewal") == "OK ringing"
    expect send("rep", "DECLINE") == "* RING +1100 100 renewal\nOK\n* ENDED"
    expect dial("third", "+1100") == "OK voicemail" and last_verdict() == "repeat"
    expect shown_left() == "left 3"
    expect hindsight() == [
      "points: 200 of the 200 that were possible in hindsight (100%)",
      "right  10:00 +1100 rang score=100 bar=1 ()",
      "right  10:00 +1100 rang score=100 bar=1 (renewal)",
    ]
  })
}

test "a call goes on when its number is forgotten, even while it's being saved" {
  expecting_acme(() => {
    sign_in("laptop")
    set_disk_fault(:slow(each(0s, 10s)))
    _ = dial("acme", "+1100")
    reply = send("laptop", "FORGET +1100")
    set_disk_fault(:ok)
    wait(10s)
    expect reply + receive("laptop") == "OK"
    expect send("rep", "ANSWER +1100") == "* RING +1100 100\nOK"
    expect receive("acme").ends_with("* ANSWERED")

    sign_in_at("2027-01-11", "09:00")
    expect shown_bar() == "bar 20"
  })
}

test "a call that races with FORGET is either judged before it and forgotten, or neither" {
  expecting_acme(() => {
    sign_in("laptop")
    expect send("acme", "LOGIN {gateway_token}") == "OK gateway"
    replies = simulate(
      only: [],
      () => tasks.all(() => send("acme", "CALL +1100"), () => send("laptop", "FORGET +1100")),
    )
    expect replies == ("OK ringing", "OK")

    logged = send("laptop", "CALLS").lines()[1]
    sign_in_at("2027-01-11", "09:00")
    expect (logged, shown_bar()) is ("10:00 +1100 rang score=100 bar=100 ()", "bar 20")
      | ("10:00 +1100 rang score=100 bar=40 ()", "bar 60")
  })
}

test "the bar allows for her plans and for whom she has forgotten" {
  expecting_acme(() => expect_bars([
    ("OUT today 11:00 12:00", 100),
    ("FORGET +1100", 1),
    ("DROP out today 11:00", 40),
  ]))
}

test "a FORGET that's refused is told why, and changes nothing" {
  refusals: List<(Text, Refusal)> = [
    ("FORGET +1200", :missing),
    ("FORGET +110", :missing),
    ("FORGET withheld", :number),
    ("FORGET acme", :number),
    ("FORGET", :args),
    ("FORGET +1100 +1300", :args),
  ]
  expecting_acme(() => {
    set_up(["IMPORT 2027-01-07 12:00 withheld"])
    for (command, refusal) in refusals { expect send("rep", command) == refusal.reply() }

    expect transcript(["FORGET +1100"]) == "OK gateway\n{unknown_line}(closed)"
    expect shown_bar() == "bar 100"
  })
}

test "whatever fails, a FORGET that was confirmed is kept, and none is half done" {
  expecting_acme(() => {
    set_up(["IMPORT 2027-01-06 15:00 +1100 hi"])
    reply = simulate(() => send("rep", "FORGET +1100"))
    cut_power_and_restart()

    bar = shown_bar()
    expect bar == "bar 20" or (bar == "bar 75" and reply != "OK")
  })
}
