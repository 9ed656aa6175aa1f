// What a caller can learn from what they're sent.
import server/scenarios { wait }
import ./helpers {
  at_her_desk, dial, overhear, receive, redial, ring_and_give_up, send, set_clock, set_up,
  transcript, unknown_line,
}

with scenarios

test "a caller who doesn't get through hears the same, whatever the reason" {
  at_her_desk(1, () => {
    match each("stranger", "under the bar", "spent", "repeat", "busy", "away", "out", "closed") {
      "stranger" => set_up(["DROP account acme"])
      "under the bar" => set_up(["ACCOUNT bolt 100 +200", "IMPORT 2026-12-31 16:00 +200"])
      "spent" => set_up(["ALLOWANCE 0", "DEAL acme renewal 50"])
      "repeat" => {
        set_up(["ALLOWANCE 2"])
        ring_and_give_up("earlier", "+100")
      }
      "busy" => expect dial("school", "+900") == "OK ringing"
      "away" => set_up(["AWAY"])
      "out" => set_up(["OUT today 10:00 11:00 dentist"])
      else => set_up(["HOURS 11:00 12:00"])
    }

    expect transcript(["CALL +100 Acme renewal", "", "SAY Hi", "STATUS", "BOOK", "MESSAGE Bye"])
      == "OK gateway\nOK voicemail\n{unknown_line.repeat(3)}OK\n(closed)"
  })
}

test "a caller who gets through hears the same, whatever their score and the bar" {
  at_her_desk(1, () => {
    match each("account", "deal", "name", "high bar", "always") {
      "account" => {}
      "deal" => set_up(["DEAL acme renewal 50", "ALLOWANCE 9"])
      "name" => set_up(["ACCOUNT acme 30"])
      "high bar" => set_up(["IMPORT 2026-12-31 16:00 +101"])
      else => set_up(["ALWAYS +100", "ALLOWANCE 0"])
    }

    expect transcript(["CALL +100 Acme renewal", "BARS"])
      == "OK gateway\nOK ringing\n{unknown_line}"
    expect receive("rep").starts_with("* RING +100 ")
    set_up(["ANSWER", "SAY Hello"])

    // She's sent all of her secrets while the caller is on the line.
    for query in ["BOOK", "STATUS", "BARS", "CALLS"] {
      expect send("rep", query).starts_with("OK ")
    }

    set_clock("2027-01-04", "17:00")
    wait(20s)
    expect receive("rep").starts_with("* SUMMARY ")

    expect send("rep", "HANGUP") == "OK\n* ENDED"
    expect overhear("") == "* ANSWERED\n* SAID Hello\n* ENDED\n(closed)"
  })
}

test "a redialer's 51st call goes to voicemail like the rest, in or out of her book" {
  at_her_desk(0, () => {
    set_up(["AWAY"])
    number = each("+100", "+555", "+900")
    redial(number, 50)
    expect transcript(["CALL {number}", "HANGUP"]) == "OK gateway\nOK voicemail\nOK\n(closed)"
  })
}
