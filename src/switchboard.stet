// The representative's one phone line, and the notices that each connection has yet to be sent.
// None of this is saved, since no call outlives its connection.
import shared_state { SharedState, Table, Tx, Visitor }
import tasks
import ./phone_number { Number }
import ./refusal { Refusal }
import ./screening { Presence }

const max_unsent_speech = 64 << 10
const notice_added = tasks.Notify.new()

pub type SessionId = distinct Int

pub data Caller { id: SessionId, number: Number?, is_always: Bool }

type Line = idle | ringing(Caller) | talking(Caller)

// Why a caller is no longer on the line.
pub type Ending = unanswered | hung_up

pub data Outbox { notices: Text = "", ending: Ending? = none }

pub type Switchboard {
  phone: SessionId? = none,  // the connection of hers that rings
  line: Line = :idle,
  outboxes: Table<SessionId, Outbox> = Table(),
  sessions_opened: Int = 0,
}
  // No caller is left on the line once her phone has gone.
  claim @phone is not none or @line is :idle
  // No id is handed out twice.
  claim every id: SessionId { not @outboxes.has(id) or Int(id) <= @sessions_opened }
  // The line has to be cleared before another caller can have it.
  claim every method {
    (old self).caller() is none or @caller() is none or @caller() == (old self).caller()
  }
  // A call is put through only by her answering it, and only READY makes a connection her phone.
  claim every method except [answer] { @line is not :talking(_) or @line == old @line }
  claim every method except [make_ready] { @phone is none or @phone == old @phone }
  // Notices go only to her phone. The three exceptions each claim whom they tell.
  claim every method except [answer, say, tell] {
    every id: SessionId {
      id == old @phone or @notices(id).is_empty() or @notices(id) == (old self).notices(id)
    }
  }

fn Switchboard.visit_tables(edit self, edit visitor: Visitor) { @outboxes.visit(edit visitor) }

pub fn new() -> SharedState<Switchboard> {
  shared_state.new(Switchboard {}, Switchboard.visit_tables)
}

// ## Sessions

pub fn Switchboard.join(edit self) -> SessionId {
  claim not (old @outboxes).has(result) and @outboxes.get(result) == Outbox {}

  @sessions_opened += 1
  id = SessionId(@sessions_opened)
  @outboxes.put(id, Outbox {})
  id
}

pub fn Switchboard.leave(edit self, edit tx: Tx, id: SessionId) {
  @stop_being_phone(edit tx, id)
  @release_line(edit tx, id)
  @outboxes.remove(id)
}

// A session's task waits on this for its outbox to fill.
pub fn news_for(id: SessionId) -> tasks.Notify { notice_added.derive(Int(id)) }

pub fn Switchboard.has_news(self, id: SessionId) -> Bool { @outboxes.at(id) != Outbox {} }

pub fn Switchboard.take_outbox(edit self, id: SessionId) -> Outbox {
  claim (old @outboxes).get(id) == result and @outboxes.get(id) == Outbox {}
  claim @changes_only(old self, id)

  replace(edit @outboxes.at_to_edit(id), Outbox {})
}

pub fn Switchboard.tell(edit self, edit tx: Tx, id: SessionId, notice: Str) {
  claim @has_told(old self, id, notice) and @changes_only(old self, id)
  claim (@phone, @line, @sessions_opened) == (old @phone, old @line, old @sessions_opened)

  @outboxes.at_to_edit(id).notices.add(notice_line(notice))
  tx.wake_all(news_for(id))
}

fn notice_line(notice: Str) -> Text { "* {notice.trim_end()}\n" }

// ## Her phone

pub fn Switchboard.presence(self) -> Presence {
  claim (result is :away) == (@phone is none)
  claim (result is :free) == (@phone is not none and @line is :idle)
  claim (result is :engaged) == (@caller() is some(caller) and caller.is_always)

  if @phone is none { return :away }
  match @line {
    :idle => :free
    :ringing(caller) | :talking(caller) => if caller.is_always { :engaged } else { :busy }
  }
}

pub fn Switchboard.is_phone(self, id: SessionId) -> Bool { @phone == id }

// The newest connection wins, since the older one may be dead without anyone knowing yet.
pub fn Switchboard.make_ready(edit self, edit tx: Tx, id: SessionId) {
  if @phone is some(older) and older != id {
    @go_away(edit tx)
    @tell(edit tx, older, "REPLACED")
  }

  @phone = id
}

pub fn Switchboard.go_away(edit self, edit tx: Tx) {
  @clear_line(edit tx)
  @phone = none
}

pub fn Switchboard.stop_being_phone(edit self, edit tx: Tx, id: SessionId) {
  if @phone == id { @go_away(edit tx) }
}

// ## A call

// Returns how it found her.
pub fn Switchboard.ring(edit self, edit tx: Tx, caller: Caller, description: Str) -> Presence {
  claim result == (old self).presence()

  // Her phone rings whenever she's free, and nobody is pushed off the line.
  claim (result is :free) == (old @phone is not none and old @line is :idle)
  claim @line == if result is :free { Line.ringing(caller) } else { old @line }

  // The ring shows that caller's number, and goes to her phone and nobody else.
  claim if result is :free {
    old @phone is some(phone)
      and @has_told(old self, phone, ring_notice(caller, description))
      and @changes_only(old self, phone)
  } else {
    identical(self, old self)
  }

  phone = @phone else return :away
  if @line is not :idle { return @presence() }
  @line = :ringing(caller)
  @tell(edit tx, phone, ring_notice(caller, description))
  :free
}

fn ring_notice(caller: Caller, description: Str) -> Text {
  "RING {phone_number.show(caller.number)} {description}"
}

pub fn Switchboard.stop_ringing(edit self, edit tx: Tx, id: SessionId) {
  if @line is :ringing(caller) and caller.id == id { @clear_line(edit tx) }
}

pub fn Switchboard.release_line(edit self, edit tx: Tx, id: SessionId) {
  if @line is :ringing(caller) | :talking(caller) and caller.id == id { @clear_line(edit tx) }
}

// `named` is the number that she means, or none for whoever is ringing.
pub fn Switchboard.answer(edit self, edit tx: Tx, id: SessionId, named: Number?) fails Refusal {
  // Only her phone can answer, and only the caller that she means is told.
  claim succeeds == (old @phone == id and (old self).is_ringing_for(named))
  claim if succeeds and old @line is :ringing(caller) {
    @line == :talking(caller)
      and @has_told(old self, caller.id, "ANSWERED")
      and @changes_only(old self, caller.id)
  } else {
    identical(self, old self)
  }

  caller = @caller_meant(id, named)
  @line = :talking(caller)
  @tell(edit tx, caller.id, "ANSWERED")
}

pub fn Switchboard.decline(edit self, edit tx: Tx, id: SessionId, named: Number?) fails Refusal {
  // Only her phone can decline, and only the caller that she means goes to voicemail.
  claim succeeds == (old @phone == id and (old self).is_ringing_for(named))
  claim if succeeds and old @line is :ringing(caller) {
    @line is :idle
      and @outboxes.get(caller.id)?.ending == Ending.unanswered
      and every other: SessionId {
        other == caller.id or other == id or @outboxes.get(other) == (old @outboxes).get(other)
      }
  } else {
    identical(self, old self)
  }

  _ = @caller_meant(id, named)
  @clear_line(edit tx)
}

fn Switchboard.caller_meant(self, id: SessionId, named: Number?) -> Caller fails Refusal {
  :ringing(caller) = @line else fail :no_call
  if @phone != id or (named is not none and named != caller.number) { fail :no_call }
  caller
}

// This doesn't decline a ring, or hanging up just after the caller did could turn the next one
// away.
pub fn Switchboard.hang_up(edit self, edit tx: Tx, id: SessionId) fails Refusal {
  if @phone != id or @line is not :talking(_) { fail :no_call }
  @clear_line(edit tx)
}

// It's the speaker who is refused when the other side falls behind, so that a caller can't knock
// her phone off the relay by talking fast.
pub fn Switchboard.say(edit self, edit tx: Tx, speaker: SessionId, words: Str) fails Refusal {
  // Words go just as they were said, from one side of an answered call to the other.
  claim if succeeds {
    old @line is :talking(Caller { id: caller, .. })
      and old @phone is some(phone)
      and (speaker == phone or speaker == caller)
      and @has_told(old self, if speaker == phone { caller } else { phone }, said_notice(words))
      and @changes_only(old self, if speaker == phone { caller } else { phone })
  } else {
    identical(self, old self)
  }

  :talking(Caller { id: caller, .. }) = @line else fail :no_call
  phone = @phone else panic("a call needs her phone")
  if speaker != caller and speaker != phone { fail :no_call }
  hearer = if speaker == caller { phone } else { caller }
  if @outboxes.at(hearer).notices.size > max_unsent_speech { fail :slow }
  @tell(edit tx, hearer, said_notice(words))
}

fn said_notice(words: Str) -> Text { "SAID {words}" }

fn Switchboard.clear_line(edit self, edit tx: Tx) {
  (id, ending) = match @line {
    :idle => return
    :ringing(caller) => (caller.id, Ending.unanswered)
    :talking(caller) => (caller.id, Ending.hung_up)
  }

  @line = :idle
  @outboxes.at_to_edit(id).ending = ending
  tx.wake_all(news_for(id))
  @tell(edit tx, @phone else panic("a call needs her phone"), "ENDED")
}

// ## Terms for the claims

// This session's outbox has gained the notice, and nothing else.
spec fn Switchboard.has_told(self, was: Switchboard, id: SessionId, notice: Str) -> Bool {
  was.outboxes.get(id) is some(earlier)
    and @outboxes.get(id) is some(outbox)
    and outbox.notices == earlier.notices + notice_line(notice)
    and outbox.ending == earlier.ending
}

spec fn Switchboard.changes_only(self, was: Switchboard, id: SessionId) -> Bool {
  every other: SessionId {
    other == id or @outboxes.get(other) == was.outboxes.get(other)
  }
}

spec fn Switchboard.notices(self, id: SessionId) -> [u8] {
  if @outboxes.get(id) is some(outbox) { outbox.notices.bytes } else { [] }
}

spec fn Switchboard.is_ringing_for(self, named: Number?) -> Bool {
  @line is :ringing(caller) and if named is some(number) { caller.number == number }
}

spec fn Switchboard.caller(self) -> Caller? {
  match @line {
    :idle => none
    :ringing(caller) | :talking(caller) => caller
  }
}
