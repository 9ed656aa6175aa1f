// Calls that race, and calls that meet a slow or broken disk while they're being saved.
import tasks
import server/scenarios { close, set_disk_fault, wait, write_bytes }
import ../refusal { Refusal }
import ./helpers {
  at_her_desk, cut_power_and_restart, dial, gateway_token, receive, ring_and_give_up, send,
  set_clock, set_up, shown_left, sign_in,
}

with scenarios

test "of three callers at once, one rings and only that one is paid for" {
  at_her_desk(2, () => {
    replies = simulate(only: [], () => tasks.map_index(3, i => dial("caller-{i}", "+10{i}")))
    expect replies.sorted() == ["OK ringing", "OK voicemail", "OK voicemail"]
    expect send("rep", "DECLINE").count("* RING") == 1
    expect not send("rep", "CALLS").contains("engaged")

    ring_and_give_up("di", "+103")
    expect dial("ed", "+555 from Acme") == "OK voicemail"
  })
}

test "an always-connect call rings whatever is wrong with the disk" {
  at_her_desk(0, () => {
    set_disk_fault(each(:full, :error, :slow(20s)))
    expect dial("school", "+900 It's about Sam") == "OK ringing"
    expect send("rep", "ANSWER") == "* RING +900 always It's about Sam\nOK"
    expect receive("school") == "* ANSWERED"

    close("school")
    expect receive("rep") == "* ENDED"
    ring_and_give_up("school-again", "+900")
  })
}

test "an ordinary call that can't be paid for doesn't ring, and goes to voicemail" {
  at_her_desk(1, () => {
    set_disk_fault(:full)
    expect dial("ann", "+100") == "OK voicemail"
    expect receive("rep") == ""
    expect send("ann", "MESSAGE Call me") == Refusal.down.reply()

    set_disk_fault(:ok)
    expect send("ann", "MESSAGE Call me") == "OK"
    ring_and_give_up("bo", "+101")
  })
}

test "a call that's still being saved doesn't block an always-connect call, and is refunded" {
  at_her_desk(1, () => {
    set_disk_fault(:slow(1s))
    replies = tasks.all(
      () => dial("ann", "+100"),
      () => {
        wait(300ms)
        dial("school", "+900")
      },
    )
    expect replies == ("OK voicemail", "OK ringing")
    expect send("rep", "DECLINE") == "* RING +900 always\nOK\n* ENDED"
    expect send("rep", "CALLS").lines()[1] == "10:00 +100 engaged score=30 bar=1 ()"
    ring_and_give_up("ann-again", "+100")
  })
}

test "a caller who gives up while the call is being saved doesn't interrupt her, and can call back" {
  at_her_desk(1, () => {
    set_disk_fault(:slow(20s))
    expect dial("ann", "+100") == ""
    close("ann")
    set_disk_fault(:ok)
    wait(20s)
    expect receive("rep") == ""
    expect send("rep", "CALLS") == "OK 1\n10:00 +100 gone score=30 bar=1 ()"
    ring_and_give_up("ann-again", "+100")
  })
}

type Waiting = stay | speak | say_hangup | disconnect
type Waitings = List<Waiting> where it.size <= 3

test "whatever a caller does during the save, she's interrupted exactly if they're still there" (
  steps: Waitings,
  is_sent_with_the_call: Bool,
) {
  at_her_desk(1, () => {
    set_disk_fault(:slow(20s))
    expect send("ann", "LOGIN {gateway_token}") == "OK gateway"
    var unsent = "CALL +100\n"
    for step in steps {
      if not is_sent_with_the_call { _ = write_bytes("ann", replace(edit unsent, ""), 1s) }
      match step {
        :stay => {}
        :speak => unsent.add("SAY Don't HANGUP\n")
        :say_hangup => unsent.add("hangup\r\n")
        :disconnect => break
      }
    }

    _ = write_bytes("ann", unsent, 1s)
    if steps.has(:disconnect) { close("ann") }
    set_disk_fault(:ok)
    wait(20s)

    is_there = steps.all(step => step is :stay | :speak)
    expect receive("rep") == if is_there { "* RING +100 30" } else { "" }
    expect shown_left() == if is_there { "left 0" } else { "left 1" }
  })
}

test "a refund just after midnight doesn't give yesterday the new day's allowance" {
  at_her_desk(1, () => {
    set_up(["HOURS 00:00 24:00"])
    sign_in("laptop")
    set_clock("2027-01-04", "23:59")
    set_disk_fault(:slow(2s))
    (reply, _) = tasks.all(
      () => dial("ann", "+100"),
      () => {
        wait(300ms)
        set_clock("2027-01-05", "00:00")
        set_up(["AWAY"])
        expect send("laptop", "ALLOWANCE 9") == "OK"
      },
    )
    expect reply == "OK voicemail"
    expect send("rep", "CALLS 2027-01-04") == "OK 1\n23:59 +100 away score=30 bar=1 ()"
    expect send("rep", "SUMMARY 2027-01-04").lines()[2] == "interruptions: 0 of 1"
  })
}

test "whatever fails, one interruption never pays for two rings" {
  at_her_desk(1, () => {
    (reply, heard) = simulate(() => tasks.all(() => dial("ann", "+100"), () => receive("rep")))
    cut_power_and_restart()
    set_up(["READY"])

    second = dial("bo", "+101")
    if reply == "OK ringing" or heard.contains("RING") {
      expect second == "OK voicemail"
    } else {
      expect second is "OK voicemail" | "OK ringing"  // It may have been saved just before a crash.
    }
  })
}
