// Her plans to be out, and what they do to calls and to the bar.
import tasks
import server/scenarios { set_disk_fault, wait }
import ../hours
import ../refusal { Refusal }
import ./helpers {
  cut_power_and_restart, dial, expect_bars, expecting_acme, hindsight, last_verdict, receive, ring,
  ring_and_give_up, send, set_clock, set_up, shown_bar, shown_left, sign_in, sign_in_at,
  status_line, transcript, unknown_line,
}

with scenarios

// ## Making and dropping plans

test "plans survive a restart, and a dated one goes once its day is over" {
  expecting_acme(() => {
    set_up(["OUT fri 13:00 17:00 team", "IN today 14:00 15:00", "OUT today 14:00 14:30 dentist"])
    cut_power_and_restart()
    expect send("rep", "PLANS") == """
      OK 3
      OUT fri 13:00 17:00 team
      OUT 2027-01-08 14:00 14:30 dentist
      IN 2027-01-08 14:00 15:00
      """

    sign_in_at("2027-01-09", "00:00")
    expect send("rep", "PLANS") == "OK 1\nOUT fri 13:00 17:00 team"
  })
}

test "DROP removes just the plan with that command, day and start" {
  expecting_acme(() => {
    set_up(["OUT fri 13:00 17:00", "OUT today 13:00 15:00", "IN today 13:00 14:00"])
    (drop, line) = each(
      ("DROP Out FRI 13:00", "\nOUT fri 13:00 17:00"),
      ("DROP out TODAY 13:00", "\nOUT 2027-01-08 13:00 15:00"),
      ("DROP IN 2027-01-08 13:00", "\nIN 2027-01-08 13:00 14:00"),
    )
    expected = send("rep", "PLANS").replace("OK 3", "OK 2").replace(line, "")
    set_up([drop])
    expect send("rep", drop) == Refusal.missing.reply()
    expect send("rep", "PLANS") == expected
  })
}

test "a plan that's refused is told why, and changes nothing" {
  refusals: List<(Text, Refusal)> = [
    ("OUT 2027-01-07 13:00 14:00", :past),
    ("IN 2027-01-07 13:00 14:00", :past),
    ("OUT friday 13:00 14:00", :date),
    ("IN fri 13:00 14:00", :date),
    ("OUT 2027-02-30 13:00 14:00", :date),
    ("DROP in fri 13:00", :date),
    ("OUT today 13:00 25:00", :time),
    ("OUT today 13:00 lunch", :time),
    ("DROP out today noon", :time),
    ("OUT today 14:00 14:00", :hours),
    ("OUT mon 14:00 13:00", :hours),
    ("IN today 24:00 24:00", :hours),
    ("OUT today 13:00", :args),
    ("IN", :args),
    ("DROP out today", :args),
    ("DROP out today 13:00 14:00", :args),
    ("PLANS today", :args),
    ("DROP in today 13:00", :missing),
    ("DROP out 2027-01-07 13:00", :missing),
  ]
  expecting_acme(() => {
    for (command, refusal) in refusals { expect send("rep", command) == refusal.reply() }

    expect send("rep", "PLANS") == "OK 0"
    set_up(["DROP ACCOUNT bolt"])
  })
}

test "there's room for 1,000 plans, and the next day their places are free" {
  set_time_limit(120s)
  expecting_acme(() => {
    for minute in 0..1_000 { set_up(["OUT today {hours.show_minute(minute)} 24:00"]) }

    expect send("rep", "STATUS").ends_with("\nout until 24:00")
    expect send("rep", "OUT mon 09:00 10:00") == Refusal.full.reply()
    set_up(["OUT today 00:00 12:00"])

    sign_in_at("2027-01-09", "10:00")
    expect send("rep", "PLANS") == "OK 0"
    set_up(["OUT mon 09:00 10:00"])
  })
}

test "the gateway can't make, drop or list her plans" {
  expecting_acme(() => {
    set_up(["OUT mon 09:00 10:00"])
    command =
      each("OUT today 10:00 11:00", "IN 2027-01-11 09:00 10:00", "DROP out mon 09:00", "PLANS")
    expect transcript([command]) == "OK gateway\n{unknown_line}(closed)"
    expect send("rep", "PLANS") == "OK 1\nOUT mon 09:00 10:00"
  })
}

// ## While she's out

test "a call goes on when she goes out, and the next is out whatever her phone is doing" {
  expecting_acme(() => {
    ring("acme", "+1100")
    set_up(["OUT today 10:00 11:00", "ANSWER +1100", "SAY Hello"])
    expect receive("acme") == "* ANSWERED\n* SAID Hello"
    expect dial("cole", "+1300") == "OK voicemail"
    expect send("cole", "MESSAGE Call me") == "OK"
    expect send("acme", "SAY Hi") == "OK" and receive("rep") == "* SAID Hi"

    expect send("rep", "AWAY") == "OK\n* ENDED"
    expect dial("bolt", "+1200") == "OK voicemail"
    expect dial("school", "+1900") == "OK voicemail"
    expect send("rep", "CALLS") == """
      OK 4
      10:00 +1100 rang score=100 bar=100 ()
      10:00 +1300 out score=40 bar=none ()
      10:00 +1200 out score=10 bar=none ()
      10:00 +1900 away always ()
      """
  })
}

test "STATUS says when she's back, and then calls ring without a new READY" {
  expecting_acme(() => {
    set_up(["OUT today 09:30 10:30", "OUT fri 10:30 12:00"])
    expect send("rep", "STATUS") == """
      OK 8
      now 2027-01-08 10:00
      phone free
      hours 09:00 17:00 mon tue wed thu fri
      allowance 1
      left 1
      bar none
      history 1 day
      out until 12:00
      """

    set_clock("2027-01-08", "11:59")
    expect dial("early", "+1100") == "OK voicemail"
    set_clock("2027-01-08", "12:00")
    expect send("rep", "STATUS").ends_with("\nbar 100\nhistory 1 day")
    ring("acme", "+1100")
  })
}

test "outside her hours a call is closed, whether she's out or in" {
  expecting_acme(() => {
    verb = each("OUT", "IN")
    set_up(["HOURS 11:00 17:00", "{verb} today 09:00 12:00"])
    expect dial("acme", "+1100") == "OK voicemail"
    expect last_verdict() == "closed"
    expect send("rep", "STATUS").ends_with("\nout until 12:00") == (verb == "OUT")
  })
}

test "a call that's being saved goes by the minute and the plans that it found" {
  expecting_acme(() => {
    set_up(["OUT today 10:01 10:30"])
    sign_in("laptop")
    (minute, change, verdict) =
      each(("10:00", "OUT today 10:00 10:01", "rang"), ("10:29", "DROP out today 10:01", "out"))
    set_clock("2027-01-08", minute)
    set_disk_fault(:slow(50s))
    expect dial("acme", "+1100") == ""
    wait(30s)
    expect send("laptop", change) == ""
    set_disk_fault(:ok)
    wait(30s)
    expect receive("laptop") == "OK"
    expect receive("acme")
      .starts_with(if verdict == "rang" { "OK ringing" } else { "OK voicemail" })
    expect send("laptop", "CALLS").lines()[1] == "{minute} +1100 {verdict} score=100 bar=100 ()"
  })
}

test "a plan that's still being saved already covers the next call" {
  expecting_acme(() => {
    set_disk_fault(:slow(20s))
    expect send("rep", "OUT today 10:00 11:00") == ""
    expect dial("acme", "+1100") == ""
    ring_and_give_up("school", "+1900")
    set_disk_fault(:ok)
    wait(20s)
    expect receive("acme") == "OK voicemail"
    expect receive("rep") == "OK"
  })
}

test "of callers who race with her OUT, none rings or is paid for once one has been logged as out" {
  expecting_acme(() => {
    set_up(["ACCOUNT acme 100 +1100 +1101 +1102", "ALLOWANCE 3"])
    sign_in("laptop")
    (replies, planned) = simulate(
      only: [],
      () => tasks.all(
        () => tasks.map_index(3, i => dial("caller-{i}", "+110{i}")),
        () => send("laptop", "OUT today 10:00 11:00"),
      ),
    )
    expect planned == "OK" and dial("late", "+1300") == "OK voicemail"

    verdicts = send("laptop", "CALLS").lines()[1..].map(line => "{line.words().list()[2]}")
    first_out = verdicts.find("out") else panic("the last call was out")
    expect verdicts.size == 4 and verdicts[first_out..].all(verdict => verdict == "out")
    rings = replies.count(reply => reply == "OK ringing")
    expect rings == min(first_out, 1)
    expect status_line("left", "laptop") == "left {3 - rings}"
  })
}

test "whatever fails, a plan that was confirmed keeps her phone from ringing" {
  expecting_acme(() => {
    reply = simulate(() => send("rep", "OUT today 10:00 11:00"))
    cut_power_and_restart()
    set_up(["READY"])

    listing = send("rep", "PLANS")
    was_kept = listing == "OK 1\nOUT 2027-01-08 10:00 11:00"
    expect was_kept or (listing == "OK 0" and reply != "OK")
    expect dial("acme", "+1100") == if was_kept { "OK voicemail" } else { "OK ringing" }
  })
}

// ## The bar

test "no interruption is saved for a caller who'll come while she's out" {
  expecting_acme(() => {
    set_up(["OUT today 13:00 17:00 site visit"])
    expect shown_bar() == "bar 40"
    expect send("rep", "PLANS") == "OK 1\nOUT 2027-01-08 13:00 17:00 site visit"
    ring("cole", "+1300")
    expect send("rep", "CALLS") == "OK 1\n10:00 +1300 rang score=40 bar=40 ()"
  })
}

test "the bar goes by the minute of a number's first call, and by today's plans alone" {
  expecting_acme(() => expect_bars([
    ("OUT today 13:00 14:00", 100),
    ("OUT today 13:00 14:01", 40),
    ("OUT 2027-01-11 09:00 17:00", 40),
    ("DROP OUT today 13:00", 100),
    ("OUT thu 09:00 17:00", 100),
  ]))
}

test "an IN brings back a caller that a weekly plan dropped, unless a dated OUT drops them too" {
  expecting_acme(() => expect_bars([
    ("OUT fri 13:00 17:00 team", 40),
    ("IN today 14:00 15:00", 100),
    ("OUT today 14:00 14:30 dentist", 40),
  ]))
}

test "a call that finds her out has that minute's bar, costs nothing and stays out of hindsight" {
  expecting_acme(() => {
    set_up(["OUT today 10:00 10:30", "OUT today 13:00 17:00"])
    expect dial("acme", "+1100") == "OK voicemail"
    expect send("rep", "CALLS") == "OK 1\n10:00 +1100 out score=100 bar=40 ()"
    expect shown_left() == "left 1"
    ring_and_give_up("school", "+1900")

    set_clock("2027-01-08", "11:30")
    ring_and_give_up("bolt", "+1200")
    expect hindsight() == [
      "points: 10 of the 10 that were possible in hindsight (100%)",
      "right  11:30 +1200 rang score=10 bar=1 ()",
    ]

    (summary, calls) = (send("rep", "SUMMARY"), send("rep", "CALLS"))
    set_up([each("DROP out today 10:00", "DROP out today 13:00", "OUT today 11:00 12:00")])
    expect send("rep", "SUMMARY") == summary and send("rep", "CALLS") == calls
  })
}

test "a row of BARS whose time she's out for says so in every column" {
  expecting_acme(() => {
    set_up(["OUT today 09:30 10:30", "OUT fri 10:30 12:00"])
    expect send("rep", "BARS") == """
      OK 9
       left    1
      09:00  100
      10:00  out
      11:00  out
      12:00  100
      13:00  100
      14:00    1
      15:00    1
      16:00    1
      """

    set_up(["ALLOWANCE 2", "HOURS 09:00 15:00", "IN today 11:00 11:01", "OUT fri 14:00 14:01"])
    expect send("rep", "BARS") == """
      OK 7
       left    1    2
      09:00   40    1
      10:00  out  out
      11:00    1    1
      12:00    1    1
      13:00    1    1
      14:00  out  out
      """
  })
}
