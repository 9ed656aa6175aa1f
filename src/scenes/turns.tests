// Calls that come behind one which is saved as ringing, and then doesn't ring.
import server/scenarios { close, set_disk_fault, wait, write_bytes }
import ./helpers {
  dial, expecting_acme, Few, gateway_token, on_friday, receive, ring, ring_and_give_up, send,
  set_clock, set_up, shown_left, sign_in_at,
}

with scenarios

// Places a call while saves are slow, and doesn't wait for its reply.
fn start_call(connection: Str, call: Str) {
  expect send(connection, "LOGIN {gateway_token}") == "OK gateway"
  expect write_bytes(connection, "CALL {call}\n", 100ms).bytes() == ""
}

// Returns what CALLS lists, and what STATUS says is left.
fn calls_and_left() -> List<Text> {
  _ = receive("rep")
  send("rep", "CALLS").lines()[1..].map(line => "{line}") + [shown_left()]
}

// `pause` is how many half saves pass before the call.
data Dialer { who: Few, hangs_up: Bool, pause: Few }

type Dialers = List<Dialer> where it.size <= 5

const numbers_and_scores: List<(Text, Int)> = [
  ("+1100", 100),
  ("+1200", 10),
  ("+1300", 40),
  ("+555", 0),
]

fn Dialer.place_call(self, connection: Str) {
  wait(250ms * @pause)
  ending = if @hangs_up { "\nHANGUP" } else { "" }
  _ = write_bytes(
    connection,
    "LOGIN {gateway_token}\nCALL {numbers_and_scores[@who].0}{ending}\n",
    10ms,
  )
}

// +1100 calls and hangs up. The disk saves the call, and then fails, and goes on failing.
fn fail_a_refund(outage: Duration) {
  set_disk_fault(:error_after(1))
  expect dial("first", "+1100 hi\nHANGUP") == "OK voicemail\nOK"
  wait(outage)
}

// ## Waiting for a turn

test "a caller who hangs up during the save doesn't turn the next one away" {
  (allowance, first, score) = each((1, "+1200", 10), (5, "+1100", 100))
  on_friday(allowance, () => {
    set_disk_fault(:slow(2s))
    start_call("first", "{first} hi")
    close("first")
    start_call("second", "+1100 hi")
    wait(10s)
    expect receive("second") == "OK ringing"
    expect calls_and_left() == [
      "10:00 {first} gone score={score} bar=1 (hi)",
      "10:00 +1100 rang score=100 bar=1 (hi)",
      "left {allowance - 1}",
    ]
  })
}

test "a caller who stays on the line during the save keeps the last interruption" {
  on_friday(1, () => {
    set_disk_fault(:slow(2s))
    start_call("first", "+1200 hi")
    start_call("second", "+1100 hi")
    wait(10s)
    expect receive("first") == "OK ringing" and receive("second") == "OK voicemail"
    expect calls_and_left()[1..] == ["10:00 +1100 spent score=100 bar=none (hi)", "left 0"]
  })
}

test "a caller who hangs up during the save doesn't raise the next one's bar" {
  on_friday(2, () => {
    set_up(["ACCOUNT cole 40 +1300", "IMPORT 2027-01-07 14:00 +1100 hi"])
    set_disk_fault(:slow(2s))
    start_call("first", "+1200 hi")
    close("first")
    start_call("second", "+1300 hi")
    wait(10s)
    expect calls_and_left()[1..] == ["10:00 +1300 rang score=40 bar=1 (hi)", "left 1"]
  })
}

test "a call that's refunded because she was no longer free doesn't turn the next one away" {
  verdict = each("away", "engaged")
  on_friday(1, () => {
    set_up(["ALWAYS +1900"])
    set_disk_fault(:slow(5s))
    start_call("first", "+1200 hi")
    start_call("second", "+1100 hi")
    if verdict == "away" { set_up(["AWAY"]) } else { ring("school", "+1900") }
    wait(6s)
    expect send("rep", if verdict == "away" { "READY" } else { "DECLINE" }).starts_with("OK")
    wait(25s)
    expect receive("second") == "OK ringing"
    expect calls_and_left()[0] == "10:00 +1200 {verdict} score=10 bar=1 (hi)"
  })
}

test "a call that waits for its turn goes by the minute, the plans and the book that it found" {
  change = each(
    "OUT today 10:00 11:00",
    "OUT today 13:00 17:00",
    "ACCOUNT acme 1 +1100",
    "FORGET +1100",
    "HOURS 11:00 12:00",
  )
  expecting_acme(() => {
    set_disk_fault(:slow(2s))
    start_call("first", "+1100 hi")
    close("first")
    start_call("second", "+1100 hi")
    _ = write_bytes("rep", "{change}\n", 100ms)
    set_clock("2027-01-08", "15:00")
    wait(15s)
    expect receive("second") == "OK ringing"
    expect calls_and_left()[1..] == ["10:00 +1100 rang score=100 bar=100 (hi)", "left 0"]
  })
}

// Or one caller would have rung twice, and the points won could pass the best in hindsight.
test "a repeat that's forgotten while it waits for its turn is still a repeat" {
  on_friday(2, () => {
    ring_and_give_up("earlier", "+1100")
    set_disk_fault(:slow(2s))
    start_call("first", "+1200 hi")
    close("first")
    start_call("second", "+1100 hi")
    _ = write_bytes("rep", "FORGET +1100\n", 100ms)
    wait(15s)
    expect calls_and_left()[2..] == ["10:00 +1100 repeat score=100 bar=1 (hi)", "left 1"]
  })
}

test "neither an always-connect call nor one that finds her out waits for its turn" {
  on_friday(1, () => {
    set_up(["ALWAYS +1900", "OUT today 10:01 11:00"])
    set_disk_fault(:slow(10s))
    start_call("first", "+1200 hi")
    close("first")
    set_clock("2027-01-08", "10:01")
    start_call("second", "+1100 hi")
    ring_and_give_up("school", "+1900")
    _ = write_bytes("rep", "DROP out today 10:01\n", 100ms)
    wait(20s)
    expect receive("second") == "OK voicemail"
    wait(20s)
    expect calls_and_left()[1] == "10:01 +1100 out score=100 bar=none (hi)"
  })
}

test "a crowd that isn't going to ring doesn't wait for a save each" {
  on_friday(1, () => {
    set_disk_fault(:slow(5s))
    for i in 0..10 { start_call("junk-{i}", "+55{i}") }

    start_call("acme", "+1100")
    wait(15s)
    expect receive("acme") == "OK ringing"
    for i in 0..10 { expect receive("junk-{i}") == "OK voicemail" }
  })
}

test "callers who stay fare just as if those who hang up during a save had never called" (
  dialers: Dialers,
  allowance: Few,
) {
  expecting_acme(() => {
    set_up(["ALLOWANCE {allowance}"])
    set_disk_fault(:slow(500ms), optional: true)
    for i, dialer in dialers { dialer.place_call("caller-{i}") }

    wait(15s)
    logged = calls_and_left()
    var rung: Int? = none
    for i, dialer in dialers {
      (number, score) = numbers_and_scores[dialer.who]
      if dialer.hangs_up {
        expect logged[i].starts_with("10:00 {number} ") and not logged[i].contains("rang")
        continue
      }

      bar = [100, 40, 1].get(allowance - Int(rung is not none) - 1)
      verdict = match bar {
        _ if rung == dialer.who => "repeat"
        none => "spent"
        some(least) if score < least => "low"
        else => if rung is none { "rang" } else { "busy" }
      }

      shown = if bar is some(least) { "{least}" } else { "none" }
      expect logged[i] == "10:00 {number} {verdict} score={score} bar={shown} ()"
      expect receive("caller-{i}")
        .ends_with(if verdict == "rang" { "OK ringing" } else { "OK voicemail" })
      if verdict == "rang" { rung = dialer.who }
    }

    expect logged[dialers.size..] == ["left {allowance - Int(rung is not none)}"]
  })
}

// ## A refund that can't be saved

test "a refund that can't be saved is made once the disk is well, and the caller can ring" {
  on_friday(1, () => {
    fail_a_refund(2s)
    set_disk_fault(:ok)
    expect dial("second", "+1100 hi") == "OK ringing"
    expect calls_and_left() == [
      "10:00 +1100 gone score=100 bar=1 (hi)",
      "10:00 +1100 rang score=100 bar=1 (hi)",
      "left 0",
    ]
    expect send("rep", "SUMMARY").lines()[2] == "interruptions: 1 of 1"
  })
}

test "a refund that can't be saved is made by itself, on the call's own date" {
  date = each("2027-01-08", "2027-01-11")
  on_friday(1, () => {
    fail_a_refund(each(2s, 5m))
    expect dial("meanwhile", "+1200") == "OK voicemail"
    if date != "2027-01-08" { sign_in_at(date, "10:00") }
    set_disk_fault(:ok)
    wait(3s)
    expect send("rep", "CALLS 2027-01-08") == "OK 1\n10:00 +1100 gone score=100 bar=1 (hi)"
    expect send("rep", "SUMMARY 2027-01-08").lines()[2] == "interruptions: 0 of 1"
    expect shown_left() == "left 1"
  })
}

test "whichever save fails, the log comes to show just the calls that rang, and the rest cost nothing" (
  dialers: Dialers,
  good_syncs: (Few, Few),
  is_away_meanwhile: Bool,
) {
  on_friday(2, () => {
    set_up(["ACCOUNT cole 40 +1300", "ACCOUNT dale 70 +1400"])
    set_disk_fault(:slow(2s), optional: true)
    for i, dialer in dialers { Dialer { ..dialer, pause: 0 }.place_call("caller-{i}") }

    var heard = if is_away_meanwhile { send("rep", "AWAY") } else { "" }
    set_disk_fault(:error_after(good_syncs.0 + good_syncs.1), optional: true)
    wait(10s)
    set_disk_fault(:ok)
    wait(40s)
    heard.add(send("rep", "READY"))

    rings = heard.count("* RING")
    logged = calls_and_left()
    expect rings <= 2 and logged.count(line => line.contains(" rang ")) == rings
    expect logged.last() == "left {2 - rings}"

    // If a sync fails while no change is waiting for it, the store refuses the next one.
    _ = send("rep", "ALWAYS +1900")
    expect dial("last", "+1400") == if rings < 2 { "OK ringing" } else { "OK voicemail" }
    for i, _ in dialers {
      expect receive("caller-{i}").lines().any(line => line is "OK ringing" | "OK voicemail")
    }
  })
}
