// The evening's summary, and which calls hindsight counts.
import server/scenarios { close, wait }
import ./helpers {
  at_her_desk, dial, hindsight, last_verdict, on_friday, receive, ring, ring_and_decline,
  ring_and_give_up, send, set_clock, set_up, sign_in, status_line,
}

with scenarios

// +1100 calls while she's talking to the school, and +1200 rings afterward.
fn miss_a_customer_for_the_school() {
  set_up(["ALWAYS +1900 school"])
  ring("school", "+1900")
  set_up(["ANSWER +1900"])
  expect dial("acme", "+1100") == "OK voicemail"
  expect send("rep", "HANGUP") == "OK\n* ENDED"
  ring_and_give_up("bolt", "+1200")
}

test "the summary compares the day with hindsight, by the allowance that the day had" {
  at_her_desk(1, () => {
    set_up(["ACCOUNT bolt 100 +200"])
    ring_and_give_up("ann", "+100")
    ring_and_give_up("school", "+900")
    expect dial("bo", "+200 A big order") == "OK voicemail"
    expect send("bo", "MESSAGE Call me") == "OK"

    set_clock("2027-01-05", "08:00")
    close("rep")
    sign_in("rep")
    set_up(["ALLOWANCE 9"])
    expect send("rep", "SUMMARY 2027-01-04") == """
      OK 6
      2027-01-04: 3 calls, 1 from the always-connect list
      interruptions: 1 of 1
      points: 30 of the 100 that were possible in hindsight (30%)
      messages waiting: 1
      regret 10:00 +100 rang score=30 bar=1 ()
      missed 10:00 +200 spent score=100 bar=none (A big order)
      """
  })
}

test "a new allowance changes today's summary, but not to less than was spent" {
  on_friday(1, () => {
    ring_and_decline("bolt", "+1200")
    expect dial("acme", "+1100") == "OK voicemail"
    at_first = send("rep", "SUMMARY")
    expect at_first == """
      OK 6
      2027-01-08: 2 calls, 0 from the always-connect list
      interruptions: 1 of 1
      points: 10 of the 100 that were possible in hindsight (10%)
      messages waiting: 0
      regret 10:00 +1200 rang score=10 bar=1 ()
      missed 10:00 +1100 spent score=100 bar=none ()
      """

    set_up(["ALLOWANCE 2"])
    expect send("rep", "SUMMARY") == """
      OK 6
      2027-01-08: 2 calls, 0 from the always-connect list
      interruptions: 1 of 2
      points: 10 of the 110 that were possible in hindsight (9%)
      messages waiting: 0
      right  10:00 +1200 rang score=10 bar=1 ()
      missed 10:00 +1100 spent score=100 bar=none ()
      """

    set_up(["ALLOWANCE 0"])
    expect send("rep", "SUMMARY") == at_first
    expect send("rep", "STATUS").contains("\nallowance 0\nleft 0\n")
  })
}

test "hindsight leaves out a call that came during an always-connect call" {
  on_friday(1, () => {
    miss_a_customer_for_the_school()
    expect hindsight() == [
      "points: 10 of the 10 that were possible in hindsight (100%)",
      "right  10:00 +1200 rang score=10 bar=1 ()",
    ]
    expect send("rep", "CALLS").lines()[2] == "10:00 +1100 engaged score=100 bar=1 ()"
  })
}

test "hindsight counts that caller if they call again once she's free" {
  on_friday(1, () => {
    miss_a_customer_for_the_school()
    expect dial("acme-again", "+1100") == "OK voicemail"
    expect hindsight() == [
      "points: 10 of the 100 that were possible in hindsight (10%)",
      "regret 10:00 +1200 rang score=10 bar=1 ()",
      "missed 10:00 +1100 spent score=100 bar=none ()",
    ]
  })
}

test "hindsight counts a call that came during an ordinary call" {
  on_friday(2, () => {
    ring("bolt", "+1200")
    set_up(["ANSWER +1200"])
    expect dial("acme", "+1100") == "OK voicemail"
    expect hindsight() == [
      "points: 10 of the 110 that were possible in hindsight (9%)",
      "right  10:00 +1200 rang score=10 bar=1 ()",
      "missed 10:00 +1100 busy score=100 bar=1 ()",
    ]
  })
}

test "a call is engaged exactly if it's ordinary, in her hours, and an always-connect one has the line" {
  set_time_limit(120s)
  (holder, stage) = (each("+900", "+101"), each("ringing", "talking", "list edited", "ended"))
  standing = each("busy", "low", "spent", "repeat", "closed", "always")
  at_her_desk(5, () => {
    if standing == "repeat" { ring_and_give_up("earlier", "+100") }
    ring("holder", holder)
    match stage {
      "talking" => set_up(["ANSWER"])
      "list edited" => set_up(["DROP always +900", "ALWAYS +101"])
      "ended" => {
        expect send("rep", "DECLINE") == "OK\n* ENDED"
        ring("next", "+102")
      }
      else => {}
    }

    match standing {
      "low" => set_up(["DROP account acme"])
      "spent" => set_up(["ALLOWANCE 0"])
      "closed" => set_up(["HOURS 11:00 12:00"])
      "always" => set_up(["ALWAYS +100"])
      else => {}
    }

    expect dial("ann", "+100") == "OK voicemail"
    expect status_line("phone") == "phone busy"

    is_engaged = holder == "+900" and stage != "ended" and standing is not "closed" | "always"
    verdict = if is_engaged { "engaged" } else if standing == "always" { "busy" } else { standing }
    expect last_verdict() == verdict
    if is_engaged { expect hindsight().all(line => not line.contains("engaged")) }
  })
}

test "no summary arrives on a day when she moves closing time back past the present" {
  at_her_desk(1, () => {
    wait(30s)
    set_up(["HOURS 09:00 09:30"])
    set_clock("2027-01-04", "16:58")
    wait(5m)
    expect receive("rep") == ""
    expect send("rep", "SUMMARY").starts_with("OK 4\n2027-01-04: 0 calls")
  })
}

test "the summary arrives by itself, once, at closing time" {
  at_her_desk(2, () => {
    ring_and_give_up("ann", "+100")
    set_clock("2027-01-04", "16:58")
    wait(1m)
    expect receive("rep") == ""

    wait(5m)
    expect receive("rep") == """
      * SUMMARY 2027-01-04: 1 call, 0 from the always-connect list
      * SUMMARY interruptions: 1 of 2
      * SUMMARY points: 30 of the 30 that were possible in hindsight (100%)
      * SUMMARY messages waiting: 0
      * SUMMARY right  10:00 +100 rang score=30 bar=1 ()
      """
    expect dial("bo", "+101") == "OK voicemail"
    ring_and_give_up("school", "+900")
  })
}
