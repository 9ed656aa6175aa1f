// Imported calls, and the bar that past days give.
import server/scenarios
import ../refusal { Refusal }
import ./helpers {
  at_her_desk, bars_by_hour, cut_power_and_restart, dial, expect_bars, on_friday, ring_and_give_up,
  scores_on, send, set_clock, set_up, shown_bar,
}

with scenarios

test "imported days set the bar, which falls as the day runs out" {
  at_her_desk(2, () => {
    set_up(["ACCOUNT bolt 100 +200 +201", "HOURS 10:00 13:00"])
    set_up(["IMPORT 2026-12-30 11:30 +200", "IMPORT 2026-12-30 12:30 +201"])
    set_up(["IMPORT 2026-12-31 10:30 +200 Prices"])
    expect send("rep", "IMPORT 2027-01-04 09:00 +200") == Refusal.not_past.reply()
    expect send("rep", "IMPORT 2026-02-30 09:00 +200") == Refusal.date.reply()
    expect send("rep", "CALLS 2026-12-31")
      == "OK 1\n10:30 +200 imported score=100 bar=none (Prices)"

    // At 10:00, three calls worth 100 each have an even chance. One or more come 7 times in 8.
    expect send("rep", "BARS") == """
      OK 4
       left   1   2
      10:00  88  50
      11:00  75  25
      12:00  50   1
      """

    expect dial("ann", "+100 Early") == "OK voicemail"
    set_clock("2027-01-04", "11:00")
    ring_and_give_up("bo", "+101")
    expect send("rep", "CALLS") == """
      OK 2
      10:00 +100 low score=30 bar=50 (Early)
      11:00 +101 rang score=30 bar=25 ()
      """
    expect send("rep", "STATUS") == """
      OK 7
      now 2027-01-04 11:00
      phone free
      hours 10:00 13:00 mon tue wed thu fri
      allowance 2
      left 1
      bar 75
      history 2 days
      """
  })
}

test "a number's imports count by their times, whichever is imported first" {
  is_newest_first = each(false, true)
  (early, late, due) = each(("the renewal", "thanks", 100), ("thanks", "the renewal", 10))
  on_friday(1, () => {
    imports = ["IMPORT 2027-01-07 14:00 +1200 {early}", "IMPORT 2027-01-07 16:00 +1200 {late}"]
    set_up(["DEAL bolt renewal 90"])
    for i in 0..2 {
      set_up([imports[if is_newest_first { 1 - i } else { i }]])
    }

    for _ in 0..2 {
      expect scores_on("2027-01-07") == if is_newest_first { [10, due] } else { [due, 10] }
      expect bars_by_hour() == [due, due, due, due, due, 1, 1, 1] and shown_bar() == "bar {due}"
      cut_power_and_restart()
    }
  })
}

test "the forecast takes a number's first call in her hours" {
  on_friday(1, () => {
    set_up(["IMPORT 2027-01-07 08:00 +1100 hi", "IMPORT 2027-01-07 14:00 +1100 hi"])
    expect shown_bar() == "bar 100"
    expect_bars([("HOURS 08:00 17:00", 1)])
  })
}
