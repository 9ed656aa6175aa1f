// Her phone, while a change of hers is waiting for the disk.
import server/scenarios { checkpoint, close, send_sigterm, set_disk_fault, wait, write_bytes }
import ../desk
import ../refusal { Refusal }
import ./helpers { at_her_desk, dial, receive, send, set_up, sign_in, with_server }

with scenarios

test "a change that's waiting for the disk doesn't hold up a ring, on any connection of hers" {
  at_her_desk(0, () => {
    sign_in("laptop")
    set_disk_fault(:slow(55s))
    expect send(each("laptop", "rep"), "ACCOUNT bolt 5") == ""
    wait(each(0s, 35s))  // Her silence mustn't be taken for a request that's too slow to arrive.
    expect dial("school", "+900") == "OK ringing"
    expect receive("rep") == "* RING +900 always"

    _ = send("rep", "ANSWER")
    expect receive("school") == "* ANSWERED"
  })
}

test "what she says during a save goes to the caller that she answered, and not to the next" {
  at_her_desk(1, () => {
    expect dial("ann", "+100") == "OK ringing"
    set_disk_fault(:slow(20s))
    _ = send("rep", "ACCOUNT bolt 5\nANSWER\nSAY Ann, your price is 5")
    heard_by_ann = receive("ann")
    close("ann")

    expect dial("school", "+900") == "OK ringing"
    wait(20s)
    expect receive("school") == ""
    expect heard_by_ann == "* ANSWERED\n* SAID Ann, your price is 5"
  })
}

test "a READY waits for the changes that she sent ahead of it" {
  at_her_desk(1, () => {
    set_up(["AWAY"])
    set_disk_fault(:slow(20s))
    expect send("rep", "ALWAYS +901\nREADY") == ""
    expect dial("school", "+900") == "OK voicemail"
    wait(20s)
    expect receive("rep") == "OK\nOK"
  })
}

test "a phone that's cut off during a save stops ringing, and its earlier commands are carried out" {
  at_her_desk(1, () => {
    set_disk_fault(:slow(20s))
    is_closed = each(true, false)
    expect send(
      "rep",
      "ALWAYS +901\nALWAYS +902" + if is_closed { "" } else { "\n{"a".repeat(2_049)}" },
    ) == ""
    if is_closed { close("rep") }
    expect dial("school", "+900") == "OK voicemail"

    set_disk_fault(:ok)
    wait(20s)
    if not is_closed { expect receive("rep") == "OK\nOK\n{Refusal.long.reply()}" }
    sign_in("laptop")
    expect send("laptop", "BOOK").ends_with("ALWAYS +901\nALWAYS +902")
  })
}

test "a shutdown finishes the change that her phone is waiting for" {
  at_her_desk(1, () => {
    set_disk_fault(:slow(1s))
    expect write_bytes("rep", "ALWAYS +901\nALLOWANCE x\n", 200ms).bytes() == ""
    since = checkpoint()
    send_sigterm()
    expect since.exit_codes() == [0]
    expect receive("rep") == "OK\n{Refusal.allowance.reply()}"
  })
}

test "her phone still rings when it has read as far ahead as it will" {
  at_her_desk(0, () => {
    set_disk_fault(:slow(20s))
    expect send("rep", "ALWAYS +901{"\nREADY".repeat(desk.max_backlog)}\nAWAY") == ""
    expect dial("school", "+900") == "OK ringing"
    expect receive("rep") == "* RING +900 always"

    wait(20s)
    expect receive("rep") == "{"OK\n".repeat(desk.max_backlog + 2)}* ENDED"
  })
}

type Errand = add | drop | list | typo
type Errands = List<Errand> where it.size <= 20
type Milliseconds = Int where 0 <= it <= 45_000

// The connection "rep", with all that it has been sent and the replies that it should be.
data Phone { heard: Text = "", replies: List<Text> = [], has_listed_901: Bool = false }

fn Phone.write(edit self, lines: Str) {
  @heard.add(write_bytes("rep", lines, 1s).bytes().utf8_lossy())
}

// Sends the errands and then `action`, without waiting for any reply.
fn Phone.act_after(edit self, errands: [Errand], action: Str) {
  var lines = ""
  for errand in errands {
    (line, reply) = match errand {
      :add => ("ALWAYS +901", "OK")
      :drop if @has_listed_901 => ("DROP always +901", "OK")
      :drop => ("DROP always +901", Refusal.missing.reply())
      :list if @has_listed_901 => ("BOOK", "OK 2\nALWAYS +900\nALWAYS +901")
      :list => ("BOOK", "OK 1\nALWAYS +900")
      :typo => ("BOKO", Refusal.unknown.reply())
    }

    if errand is :add | :drop { @has_listed_901 = errand is :add }
    lines.add("{line}\n")
    @replies.push(reply)
  }

  @replies.push("OK")
  @write("{lines}{action}\n")
}

fn Phone.expect_notice(edit self, notice: Str) {
  @write("")
  expect @heard.lines().last_where(line => line.starts_with("*")) == notice
}

test "whatever she has sent and however slow the disk, her phone keeps up and replies stay in order" (
  errands: (Errands, Errands, Errands, Errands),
  delay: Milliseconds,
) {
  with_server(() => {
    set_up(["ALWAYS +900", "READY"])
    set_disk_fault(:slow(Duration.from_ms(delay)))
    var phone = Phone {}
    phone.act_after(errands.0, "READY")
    expect dial("school", "+900") == "OK ringing"
    phone.expect_notice("* RING +900 always")

    phone.act_after(errands.1, "ANSWER")
    expect receive("school") == "* ANSWERED"
    phone.act_after(errands.2, "SAY Hello")
    expect receive("school") == "* SAID Hello"
    expect send("school", "SAY Hi") == "OK"
    phone.expect_notice("* SAID Hi")
    phone.act_after(errands.3, "HANGUP")
    expect receive("school") == "* ENDED"

    set_disk_fault(:ok)
    wait(Duration.from_ms(delay))
    phone.expect_notice("* ENDED")
    replies = phone.heard.lines().filter(line => not line.starts_with("*"))
    expect replies.join("\n") == phone.replies.join("\n")
  })
}
