// A call from its ring to its end, and whom the allowance and the always-connect list let through.
import server/scenarios { close, set_disk_fault, wait, write_bytes }
import ../refusal { Refusal }
import ./helpers {
  at_her_desk, cut_power_and_restart, dial, gateway_token, on_friday, receive, ring,
  ring_and_give_up, send, set_clock, set_up, shown_left, sign_in, with_server,
}

with scenarios

test "a call rings, is answered, carries speech both ways and ends" {
  at_her_desk(1, () => {
    set_up(["DEAL acme renewal 50"])
    expect dial("ann", "+100 About the renewal") == "OK ringing"
    expect receive("rep") == "* RING +100 80 About the renewal"
    set_up(["ANSWER", "SAY Hello, Ann"])
    expect receive("ann") == "* ANSWERED\n* SAID Hello, Ann"

    wait(5m)
    expect send("ann", "SAY We'll sign.\r* RING") == "OK"
    expect receive("rep") == "* SAID We'll sign. * RING"
    expect send("rep", "HANGUP") == "OK\n* ENDED"
    goodbye = write_bytes("ann", "", 5s)
    expect goodbye.bytes() == "* ENDED\n" and goodbye.is_closed()
  })
}

test "a ring that isn't taken goes to voicemail" {
  at_her_desk(1, () => {
    expect dial("ann", "+100") == "OK ringing"
    match each("ignore", "disconnect", "DECLINE", "AWAY") {
      "ignore" => wait(30s)
      "disconnect" => close("rep")
      command => expect send("rep", command) == "* RING +100 30\nOK\n* ENDED"
    }

    expect receive("ann") == "* VOICEMAIL"
    expect send("ann", "SAY Hello?") == Refusal.unknown.reply()
    expect send("ann", "MESSAGE Call me") == "OK"
  })
}

test "an ANSWER for a caller who has given up doesn't put the next one through" {
  on_friday(5, () => {
    set_up(["ALWAYS +1900 school"])
    ring_and_give_up("customer", "+1100")
    ring("school", "+1900")
    expect send("rep", "ANSWER +1100") == Refusal.no_call.reply()
    expect send("rep", "SAY Your price is 5") == Refusal.no_call.reply()
    expect receive("school") == ""

    expect send("rep", "ANSWER +1900") == "OK"
    expect receive("school") == "* ANSWERED"
  })
}

test "a DECLINE for a caller who has given up doesn't turn the next one away" {
  on_friday(5, () => {
    set_up(["ALWAYS +1900 school"])
    ring_and_give_up("customer", "+1100")
    ring("school", "+1900")
    expect send("rep", "DECLINE +1100") == Refusal.no_call.reply()
    expect receive("school") == ""

    expect send("rep", "DECLINE +1900") == "OK\n* ENDED"
    expect receive("school") == "* VOICEMAIL"
  })
}

test "an ANSWER or a DECLINE that's badly written leaves the call ringing" {
  on_friday(5, () => {
    ring("customer", "+1100")
    for verb in ["ANSWER", "DECLINE"] {
      for word in ["acme", "1100", "withheld"] {
        expect send("rep", "{verb} {word}") == Refusal.number.reply()
      }

      expect send("rep", "{verb} +1100 +1900") == Refusal.args.reply()
    }

    expect send("rep", "HANGUP +1100") == Refusal.args.reply()
    expect receive("customer") == ""
    expect send("rep", "ANSWER") == "OK"
    expect receive("customer") == "* ANSWERED"
  })
}

// Each number begins the next, so that nothing short of the whole number tells them apart.
test "a command that names a number acts at once if that number is ringing, and else does nothing" {
  set_time_limit(120s)
  (caller, named) = (each("+10", "+100"), each("+1", "+10", "+100"))
  (verb, stage) = (each("ANSWER", "DECLINE"), each("ringing", "saving", "talking", "laptop"))
  with_server(() => {
    set_up(["ACCOUNT acme 30 +1 +10", "ALWAYS +100", "READY"])
    ring_and_give_up("earlier", "+1")
    ring("caller", caller)
    desk = if stage == "laptop" { "laptop" } else { "rep" }
    match stage {
      "saving" => {
        set_disk_fault(:slow(20s))
        expect send("rep", "ALWAYS +901") == ""
      }
      "talking" => {
        set_up(["ANSWER"])
        expect receive("caller") == "* ANSWERED"
      }
      "laptop" => sign_in("laptop")
      else => {}
    }

    is_meant = named == caller and stage is "ringing" | "saving"
    reply = send(desk, "{verb} {named}")
    outcome = if verb == "ANSWER" { "* ANSWERED" } else { "* VOICEMAIL" }
    expect receive("caller") == if is_meant { outcome } else { "" }
    if is_meant { return }

    // The call goes on from where it was.
    if stage != "saving" { expect reply == Refusal.no_call.reply() }
    _ = send("rep", "ANSWER\nSAY Hello")
    greeting = if stage == "talking" { "" } else { "* ANSWERED\n" }
    expect receive("caller") == "{greeting}* SAID Hello"
  })
}

test "the allowance outlasts a power failure, and starts again at her midnight" {
  at_her_desk(1, () => {
    ring_and_give_up("ann", "+100")
    cut_power_and_restart()
    set_up(["READY", "HOURS 00:00 24:00"])
    set_clock("2027-01-04", "23:58")
    expect dial("bo", "+101") == "OK voicemail"
    ring_and_give_up("school", "+900")

    set_clock("2027-01-05", "00:00")
    ring_and_give_up("cy", "+102")

    set_clock("2027-01-04", "23:58")
    expect dial("di", "+103") == "OK voicemail"
  })
}

test "a number rings through for as long as it's on the list, and spends nothing" {
  at_her_desk(1, () => {
    set_up(["ALWAYS +901", "ACCOUNT school 5 +900", "DROP account school", "DROP always +901"])

    // The log has room for only 50 of these.
    for i in 0..51 { ring_and_give_up("school-{i}", "+900") }
    expect shown_left() == "left 1"
    expect dial("ex", "+901") == "OK voicemail"
    expect dial("almost", "+9000") == "OK voicemail"
    expect dial("impostor", "withheld +900") == "OK voicemail"
  })
}

test "the gateway has none of her commands" {
  at_her_desk(1, () => {
    expect send("spy", "LOGIN {gateway_token}") == "OK gateway"
    expect send("spy", "BOOK") == Refusal.unknown.reply()
    expect dial("ann", "+100") == "OK ringing"
    expect send("ann", "ANSWER") == Refusal.unknown.reply()
  })
}
