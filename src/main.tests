// These tests run the real main on a simulated network, disk and clock.
import tasks
import server/scenarios { checkpoint, close, send_sigterm, set_disk_fault, wait, write_bytes }
import ./refusal { Refusal }
import ./scenes/helpers {
  bars_by_hour, cut_power_and_restart, dial, expect_bars, expecting_acme, Few, gateway_token,
  hindsight, last_verdict, listed_messages, on_friday, receive, redial, rep_token, ring,
  ring_and_decline, ring_and_give_up, scores_on, send, set_up, shown_bar, shown_left, sign_in,
  sign_in_at, transcript, unknown_line, with_server,
}

with scenarios

// ## Connections

test "nothing is run for a client that hasn't signed in" {
  with_server(() => {
    first = each("LOGIN wrong", "LOGIN", "BOOK", "BOOK {rep_token}")
    reply = write_bytes("stranger", "{first}\nALWAYS +666\n", 5s)
    expect reply.bytes() == "{Refusal.denied.reply()}\n" and reply.is_closed()
    expect send("rep", "BOOK") == "OK 0"
  })
}

test "a mistyped command leaves her connected, and an overlong line doesn't" {
  with_server(() => {
    expect send("rep", "BOKO") == Refusal.unknown.reply()
    reply = write_bytes("rep", "{"a".repeat(2_049)}\n", 5s)
    expect reply.bytes() == "{Refusal.long.reply()}\n" and reply.is_closed()
  })
}

test "a shutdown doesn't wait for an idle client" {
  with_server(() => {
    since = checkpoint()
    send_sigterm()
    expect since.exit_codes() == [0] and checkpoint().at - since.at < 1000
  })
}

// ## Forgetting a caller

fn bar_and_history() -> Text { send("rep", "STATUS").lines()[6..].join(", ") }

test "FORGET lowers the bar at once, leaves the record alone and survives a restart" {
  expecting_acme(() => {
    (calls, book) = (send("rep", "CALLS 2027-01-07"), send("rep", "BOOK"))
    expect_bars([("FORGET +1100", 40)])
    expect bars_by_hour() == [40, 40, 1, 1, 1, 1, 1, 1]
    expect send("rep", "CALLS 2027-01-07") == calls and send("rep", "BOOK") == book

    cut_power_and_restart()
    set_up(["READY"])
    ring("cole", "+1300")
    expect send("rep", "CALLS") == "OK 1\n10:00 +1300 rang score=40 bar=40 ()"
  })
}

test "the bar waits for a number that's now always-connect or has no account, until it's forgotten" {
  on_friday(1, () => {
    set_up(["IMPORT 2027-01-07 14:00 +1100 hi"])
    expect_bars([(each("ALWAYS +1100", "DROP account acme"), 100)])
    redial("+1200", 1)

    expect_bars([("FORGET +1100", 1)])
    ring_and_decline("bolt", "+1200")
    expect send("rep", "CALLS") == """
      OK 2
      10:00 +1200 low score=10 bar=100 ()
      10:00 +1200 rang score=10 bar=1 ()
      """
  })
}

test "a day still counts once its only caller is forgotten, and a second FORGET does no more" {
  expecting_acme(() => {
    set_up(["IMPORT 2027-01-06 15:00 +1100 hi"])
    expect bar_and_history() == "bar 75, history 2 days"
    for _ in 0..2 {
      set_up(["FORGET +1100"])
      expect bar_and_history() == "bar 20, history 2 days"
    }
  })
}

test "a call that comes after FORGET counts as usual" {
  expecting_acme(() => {
    set_up(["FORGET +1100"])
    ring_and_give_up("acme", "+1100")
    expect send("rep", "CALLS") == "OK 1\n10:00 +1100 rang score=100 bar=40 ()"
    sign_in_at("2027-01-11", "09:00")
    expect shown_bar() == "bar 60"
  })
}

test "a call that's imported after FORGET is its number's first, until the next FORGET" {
  expecting_acme(() => {
    set_up(["FORGET +1100", "IMPORT 2027-01-07 15:00 +1100 hi"])
    expect bars_by_hour() == [100, 100, 100, 100, 100, 100, 1, 1]
    expect_bars([("FORGET +1100", 40)])
  })
}

test "a bad import is put right by forgetting its number and importing it again" {
  is_forgotten = each(false, true)
  on_friday(1, () => {
    set_up(["IMPORT 2027-01-07 14:00 +1400 hi", "ACCOUNT dale 900 +1400"])
    if is_forgotten { set_up(["FORGET +1400"]) }
    set_up(["IMPORT 2027-01-07 14:00 +1400 hi"])
    expect scores_on("2027-01-07") == if is_forgotten { [0, 900] } else { [0, 0] }
    expect shown_bar() == if is_forgotten { "bar 900" } else { "bar 1" }
  })
}

test "a forgotten call that was screened still limits later calls, imported or not" {
  on_friday(1, () => {
    set_up(["DEAL bolt renewal 90"])
    ring_and_decline("first", "+1200")
    set_up(["FORGET +1200"])
    redial("+1200 the renewal", 1)

    sign_in_at("2027-01-09", "10:00")
    set_up([
      "IMPORT 2027-01-08 12:00 +1200 the renewal",
      "IMPORT 2027-01-08 09:30 +1200 the renewal",
    ])
    expect scores_on("2027-01-08") == [10, 10, 10, 100]
  })
}

test "a forgotten call that rang keeps its points and its message" {
  expecting_acme(() => {
    ring("acme", "+1100")
    expect send("rep", "DECLINE") == "OK\n* ENDED" and receive("acme") == "* VOICEMAIL"
    expect send("acme", "MESSAGE Signed") == "OK"
    sign_in_at("2027-01-11", "09:00")
    expect shown_bar() == "bar 75"

    summary = send("rep", "SUMMARY 2027-01-08")
    expect_bars([("FORGET +1100", 20)])
    expect send("rep", "SUMMARY 2027-01-08") == summary
    expect summary.lines()[3] == "points: 100 of the 100 that were possible in hindsight (100%)"
    expect listed_messages() == ["1 Signed"]
  })
}

test "a forgotten number can ring again that day, for no higher a score, and hindsight allows it" {
  on_friday(5, () => {
    ring_and_give_up("first", "+1100")
    set_up(["DEAL acme renewal 50", "FORGET +1100"])
    expect dial("second", "+1100 renewal") == "OK ringing"
    expect send("rep", "DECLINE") == "* RING +1100 100 renewal\nOK\n* ENDED"
    expect dial("third", "+1100") == "OK voicemail" and last_verdict() == "repeat"
    expect shown_left() == "left 3"
    expect hindsight() == [
      "points: 200 of the 200 that were possible in hindsight (100%)",
      "right  10:00 +1100 rang score=100 bar=1 ()",
      "right  10:00 +1100 rang score=100 bar=1 (renewal)",
    ]
  })
}

test "a call goes on when its number is forgotten, even while it's being saved" {
  expecting_acme(() => {
    sign_in("laptop")
    set_disk_fault(:slow(each(0s, 10s)))
    _ = dial("acme", "+1100")
    reply = send("laptop", "FORGET +1100")
    set_disk_fault(:ok)
    wait(10s)
    expect reply + receive("laptop") == "OK"
    expect send("rep", "ANSWER +1100") == "* RING +1100 100\nOK"
    expect receive("acme").ends_with("* ANSWERED")

    sign_in_at("2027-01-11", "09:00")
    expect shown_bar() == "bar 20"
  })
}

test "a call that races with FORGET is either judged before it and forgotten, or neither" {
  expecting_acme(() => {
    sign_in("laptop")
    expect send("acme", "LOGIN {gateway_token}") == "OK gateway"
    replies = simulate(
      only: [],
      () => tasks.all(() => send("acme", "CALL +1100"), () => send("laptop", "FORGET +1100")),
    )
    expect replies == ("OK ringing", "OK")

    logged = send("laptop", "CALLS").lines()[1]
    sign_in_at("2027-01-11", "09:00")
    expect (logged, shown_bar()) is ("10:00 +1100 rang score=100 bar=100 ()", "bar 20")
      | ("10:00 +1100 rang score=100 bar=40 ()", "bar 60")
  })
}

test "the bar allows for her plans and for whom she has forgotten" {
  expecting_acme(() => expect_bars([
    ("OUT today 11:00 12:00", 100),
    ("FORGET +1100", 1),
    ("DROP out today 11:00", 40),
  ]))
}

test "a FORGET that's refused is told why, and changes nothing" {
  refusals: List<(Text, Refusal)> = [
    ("FORGET +1200", :missing),
    ("FORGET +110", :missing),
    ("FORGET withheld", :number),
    ("FORGET acme", :number),
    ("FORGET", :args),
    ("FORGET +1100 +1300", :args),
  ]
  expecting_acme(() => {
    set_up(["IMPORT 2027-01-07 12:00 withheld"])
    for (command, refusal) in refusals { expect send("rep", command) == refusal.reply() }

    expect transcript(["FORGET +1100"]) == "OK gateway\n{unknown_line}(closed)"
    expect shown_bar() == "bar 100"
  })
}

test "whatever fails, a FORGET that was confirmed is kept, and none is half done" {
  expecting_acme(() => {
    set_up(["IMPORT 2027-01-06 15:00 +1100 hi"])
    reply = simulate(() => send("rep", "FORGET +1100"))
    cut_power_and_restart()

    bar = shown_bar()
    expect bar == "bar 20" or (bar == "bar 75" and reply != "OK")
  })
}

// ## The whole relay against a plain model

type PlanKind = weekly_out | dated_out | dated_in

type Step =
  | call(caller: Few, says_deal: Bool, stays: Bool)
  | pick_up(is_answer: Bool, named: Few?)
  | hang_up
  | allow(Few)
  | set_worth(Few)
  | list(caller: Few, is_always: Bool)
  | set_ready(Bool)
  | plan(kind: PlanKind, is_for_tomorrow: Bool, start: Few, length: Few)
  | drop_plan(Few)
  | delete(Few)
  | forget(caller: Few)
  | next_hour
  | next_day
  | power_cut

type Steps = List<Step> where it.size <= 20

data OnLine { connection: Text, caller: Int, is_always: Bool, is_answered: Bool = false }

// The rules in NOTES.md, for callers +100 to +103 of one account. It shares no code with the relay.
data Model {
  day: Int = 4,
  hour: Int = 10,
  allowance: Int = 2,
  worth: Int = 30,
  always: Set<Int> = Set(),
  is_ready: Bool = true,
  on_line: OnLine? = none,
  logged: Set<Int> = Set.of([0]),  // who has ever called
  spent: Int = 0,
  rung: Set<Int> = Set(),           // who has interrupted her today, and not been forgotten since
  scores: Map<Int, Int> = Map(),    // each caller's latest score today
  in_reach: Map<Int, Int> = Map(),  // each caller's best score today that hindsight counts
  forgotten: List<Int> = [],        // what that was for each caller that she has forgotten today
  messages: List<Text> = [],
  messages_left: Int = 0,
  // the hour when each ends, by its command and day, and its start
  plans: Map<(Text, Int), Int> = Map(),
}

fn Model.left(self) -> Int { max(@allowance - @spent, 0) }

// Returns a plan's command and day, for that day of January.
fn plan_name(kind: PlanKind, day: Int) -> Text {
  match kind {
    :weekly_out => "OUT {["mon", "tue", "wed", "thu", "fri", "sat", "sun"][(day - 4) % 7]}"
    :dated_out => "OUT 2027-01-{day.zero_pad(2)}"
    :dated_in => "IN 2027-01-{day.zero_pad(2)}"
  }
}

fn Model.is_out_at(self, hour: Int) -> Bool {
  kinds = PlanKind.all.filter(kind => {
    @plans.any((key, end) => key.0 == plan_name(kind, @day) and key.1 <= hour < end)
  })

  kinds.has(:dated_out) or kinds == [:weekly_out]
}

fn Model.expect_plans(self) {
  listed = send("rep", "PLANS").lines()[1..].map(line => "{line}")
  made = @plans.map((key, end) => "{key.0} {key.1}:00 {end}:00")
  expect listed.sorted() == made.sorted()

  var back = @hour
  while @is_out_at(back) { back += 1 }

  status = send("rep", "STATUS")
  expect status.lines()[8..].join("") == if back > @hour { "out until {back}:00" } else { "" }
}

fn Model.best_in_hindsight(self) -> Int {
  (@in_reach.values() + @forgotten).sorted().last_items(max(@allowance, @spent)).sum()
}

// The bar is read from STATUS, since forecast.tests has the model of that.
fn Model.place_call(edit self, name: Str, caller: Int, says_deal: Bool) -> Bool {
  bar = shown_bar().trim_prefix("bar ").to_int()
  first_score = @worth + if says_deal { 50 } else { 0 }
  score = min(first_score, @scores.get(caller) else first_score)
  @scores[caller] = score
  @logged.add(caller)

  is_always = @always.has(caller)
  is_worthy = @left() > 0 and not @rung.has(caller) and bar is some(least) and score >= least
  is_out = not is_always and @is_out_at(@hour)
  rings = @is_ready and @on_line is none and not is_out and (is_always or is_worthy)
  business = if says_deal { "renewal" } else { "hello" }
  expect dial(name, "+10{caller} {business}") == if rings { "OK ringing" } else { "OK voicemail" }

  is_engaged = not is_always and not is_out and @on_line is some(call) and call.is_always
  if @is_ready and not is_always and not is_engaged and not is_out {
    @in_reach[caller] = max(score, @in_reach.get(caller) else 0)
  }

  if not rings {
    verdict = last_verdict()
    expect (verdict == "engaged", verdict == "out") == (is_engaged, is_out)
    expect send(name, "MESSAGE {name}") == "OK"
    @messages_left += 1
    @messages.push("{@messages_left} {name}")
    return false
  }

  shown = if is_always { "always" } else { "{score}" }
  expect receive("rep") == "* RING +10{caller} {shown} {business}"
  if not is_always {
    @rung.add(caller)
    @spent += 1
  }

  @on_line = OnLine { connection: name, caller, is_always }
  true
}

fn Model.pick_up(edit self, is_answer: Bool, named: Few?) {
  verb = if is_answer { "ANSWER" } else { "DECLINE" }
  reply = send("rep", if named is some(caller) { "{verb} +10{caller}" } else { verb })
  if @on_line is some(call) and not call.is_answered and (named is none or named == call.caller) {
    expect reply == if is_answer { "OK" } else { "OK\n* ENDED" }
    expect receive(call.connection) == if is_answer { "* ANSWERED" } else { "* VOICEMAIL" }
    @on_line = if is_answer { OnLine { ..call, is_answered: true } } else { none }
  } else {
    expect reply == Refusal.no_call.reply()
    if @on_line is some(call) { expect receive(call.connection) == "" }
  }
}

fn Model.hang_up(edit self) {
  close(@on_line.take()?.connection else return)
  expect receive("rep") == "* ENDED"
}

fn Model.forget(edit self, caller: Int) {
  (calls, summary) = (send("rep", "CALLS"), send("rep", "SUMMARY"))
  expect send("rep", "FORGET +10{caller}")
    == if @logged.has(caller) { "OK" } else { Refusal.missing.reply() }
  expect send("rep", "CALLS") == calls and send("rep", "SUMMARY") == summary

  @rung.swap_remove(caller)
  if @in_reach.swap_remove(caller) is some(best) { @forgotten.push(best) }
}

fn Model.take_step(edit self, step: Step, name: Str) {
  match step {
    :call(caller, says_deal, stays) => {
      if @place_call(name, caller, says_deal) and not stays { @hang_up() }
    }
    :pick_up(is_answer, named) => @pick_up(is_answer, named)
    :hang_up => @hang_up()
    :allow(count) => {
      set_up(["ALLOWANCE {count}"])
      @allowance = count
    }
    :set_worth(level) => {
      @worth = 30 * level
      set_up(["ACCOUNT acme {@worth} +100 +101 +102 +103"])
    }
    :list(caller, true) => if @always.add(caller) { set_up(["ALWAYS +10{caller}"]) }
    :list(caller, false) => if @always.swap_remove(caller) { set_up(["DROP always +10{caller}"]) }
    :set_ready(is_ready) => {
      @hang_up()
      set_up([if is_ready { "READY" } else { "AWAY" }])
      @is_ready = is_ready
    }
    :plan(kind, is_for_tomorrow, start, length) => {
      (plan, end) = (plan_name(kind, @day + Int(is_for_tomorrow)), 11 + start + length)
      set_up(["{plan} {10 + start}:00 {end}:00"])
      @plans[(plan, 10 + start)] = end
    }
    :drop_plan(index) => if @plans.keys().get(index) is some(key) {
      set_up(["DROP {key.0} {key.1}:00"])
      _ = @plans.swap_remove(key)
    }
    :delete(index) => if index < @messages.size {
      set_up(["DELETE {@messages.remove(index).cut(' ').0}"])
    }
    :forget(caller) => @forget(caller)
    :next_hour => @move_to(@day, min(@hour + 1, 16))
    :next_day => {
      over = [plan_name(:dated_out, @day), plan_name(:dated_in, @day)]
      @plans.retain((key, _) => not over.has(key.0))
      @move_to(@day + 1, 10)
      @spent = 0
      @rung.clear()
      @scores.clear()
      @in_reach.clear()
      @forgotten.clear()
    }
    :power_cut => {
      cut_power_and_restart()
      @on_line = none
      if @is_ready { set_up(["READY"]) }
    }
  }
}

fn Model.move_to(edit self, day: Int, hour: Int) {
  @hang_up()
  (@day, @hour) = (day, hour)
  sign_in_at("2027-01-{day.zero_pad(2)}", "{hour}:00")
  if @is_ready { set_up(["READY"]) }
}

test "the relay agrees with a plain model of her rules" (steps: Steps) {
  with_server(() => {
    set_up(["HOURS 09:00 17:00 mon tue wed thu fri sat sun", "ALLOWANCE 2", "READY"])
    set_up(["ACCOUNT acme 30 +100 +101 +102 +103", "DEAL acme renewal 50"])
    set_up(["IMPORT 2026-12-31 11:30 +100 renewal"])
    var model = Model {}
    for i, step in steps {
      model.take_step(step, "caller-{i}")
      expect shown_left() == "left {model.left()}"
      expect listed_messages() == model.messages
      model.expect_plans()
      expect hindsight()[0].contains(" of the {model.best_in_hindsight()} that ")
    }
  })
}
