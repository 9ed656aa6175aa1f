// Voicemail, and how long a message is kept.
import tasks
import server/scenarios { write_bytes }
import ../refusal { Refusal }
import ./helpers {
  at_her_desk, cut_power_and_restart, dial, listed_messages, on_friday, redial, ring_and_give_up,
  send, set_clock, set_up, with_server,
}

with scenarios

// Leaves a message for each of these words, from a number that's worth nothing.
fn leave_messages(words: [Str]) {
  for word in words {
    expect dial(word, "+555") == "OK voicemail"
    expect send(word, "MESSAGE {word}") == "OK"
  }
}

test "a message waits without interrupting her, until she deletes it" {
  at_her_desk(1, () => {
    expect dial("ann", "withheld Toner") == "OK voicemail"
    goodbye = write_bytes("ann", "MESSAGE It's on sale\n", 5s)
    expect goodbye.bytes() == "OK\n" and goodbye.is_closed()
    expect dial("bo", "+555") == "OK voicemail"
    expect send("bo", "HANGUP") == "OK"

    expect send("rep", "MESSAGES") == "OK 1\n1 2027-01-04 10:00 withheld (Toner) It's on sale"
    set_up(["DELETE 1"])
    expect send("rep", "MESSAGES") == "OK 0"
  })
}

test "a message that's a byte too long is lost, and one that just fits is kept whole" {
  on_friday(1, () => {
    expect dial("first", "+555") == "OK voicemail"
    goodbye = write_bytes("first", "MESSAGE {"x".repeat(2_041)}\n", 5s)
    expect goodbye.bytes() == "{Refusal.long.reply()}\n" and goodbye.is_closed()
    expect send("rep", "MESSAGES") == "OK 0"

    expect dial("second", "+555") == "OK voicemail"
    expect send("second", "MESSAGE {"x".repeat(2_040)}") == "OK"
    expect send("rep", "MESSAGES") == "OK 1\n1 2027-01-08 10:00 +555 () {"x".repeat(2_040)}"
  })
}

test "one redialer who withholds their number doesn't stop another such caller leaving a message" {
  at_her_desk(1, () => {
    redial("withheld", 50)
    expect dial("clinic", "withheld") == "OK voicemail"
    expect send("clinic", "MESSAGE results") == "OK"
    expect listed_messages() == ["1 results"]
  })
}

test "whatever fails, a message that was confirmed is kept" {
  with_server(() => {
    expect dial("ann", "+100 Order") == "OK voicemail"
    reply = simulate(() => send("ann", "MESSAGE Call me"))
    cut_power_and_restart()

    listing = send("rep", "MESSAGES")
    was_kept = listing == "OK 1\n1 2027-01-04 10:00 +100 (Order) Call me"
    expect was_kept or (listing == "OK 0" and reply != "OK")
  })
}

test "messages outlast every other change, a year's wait and a power failure" {
  at_her_desk(1, () => {
    set_up(["ACCOUNT tiny 0 +555"])
    leave_messages(["one", "two", "three"])
    set_up(["DELETE 3", "DELETE 1", "DROP account tiny", "DROP always +900", "ALLOWANCE 2"])
    set_up(["HOURS 08:00 20:00", "IMPORT 2026-12-31 10:00 +555", "DEAL acme renewal 5"])
    ring_and_give_up("ann", "+100")
    set_clock("2028-02-01", "10:00")
    cut_power_and_restart()

    leave_messages(["four"])
    for id in [1, 3] { expect send("rep", "DELETE {id}") == Refusal.missing.reply() }
    expect listed_messages() == ["2 two", "4 four"]
  })
}

test "whatever fails, messages left at once during a DELETE are kept if they were confirmed" {
  with_server(() => {
    leave_messages(["stale", "wanted"])
    callers = ["ann", "bo", "cy"]
    for caller in callers { expect dial(caller, "+555") == "OK voicemail" }

    (replies, deleted) = simulate(
      () => tasks.all(
        () => tasks.map(callers, caller => send(caller, "MESSAGE {caller}")),
        () => send("rep", "DELETE 1"),
      )
    )
    cut_power_and_restart()

    listed = listed_messages()
    expect listed.has("2 wanted") and not (deleted == "OK" and listed.has("1 stale"))
    for i, caller in callers {
      copies = listed.count(line => line.ends_with(" {caller}"))
      expect copies == 1 or (copies == 0 and replies[i] != "OK")
    }
  })
}
