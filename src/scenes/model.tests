// The whole relay against a plain model.
import server/scenarios { close }
import ../refusal { Refusal }
import ./helpers {
  cut_power_and_restart, dial, Few, hindsight, last_verdict, listed_messages, receive, send, set_up,
  shown_bar, shown_left, sign_in_at, with_server,
}

with scenarios

type PlanKind = weekly_out | dated_out | dated_in

type Step =
  | call(caller: Few, says_deal: Bool, stays: Bool)
  | pick_up(is_answer: Bool, named: Few?)
  | hang_up
  | allow(Few)
  | set_worth(Few)
  | list(caller: Few, is_always: Bool)
  | set_ready(Bool)
  | plan(kind: PlanKind, is_for_tomorrow: Bool, start: Few, length: Few)
  | drop_plan(Few)
  | delete(Few)
  | forget(caller: Few)
  | next_hour
  | next_day
  | power_cut

type Steps = List<Step> where it.size <= 20

data OnLine { connection: Text, caller: Int, is_always: Bool, is_answered: Bool = false }

// The rules in NOTES.md, for callers +100 to +103 of one account. It shares no code with the relay.
data Model {
  day: Int = 4,
  hour: Int = 10,
  allowance: Int = 2,
  worth: Int = 30,
  always: Set<Int> = Set(),
  is_ready: Bool = true,
  on_line: OnLine? = none,
  logged: Set<Int> = Set.of([0]),  // who has ever called
  spent: Int = 0,
  rung: Set<Int> = Set(),           // who has interrupted her today, and not been forgotten since
  scores: Map<Int, Int> = Map(),    // each caller's latest score today
  in_reach: Map<Int, Int> = Map(),  // each caller's best score today that hindsight counts
  forgotten: List<Int> = [],        // what that was for each caller that she has forgotten today
  messages: List<Text> = [],
  messages_left: Int = 0,
  // the hour when each ends, by its command and day, and its start
  plans: Map<(Text, Int), Int> = Map(),
}

fn Model.left(self) -> Int { max(@allowance - @spent, 0) }

// Returns a plan's command and day, for that day of January.
fn plan_name(kind: PlanKind, day: Int) -> Text {
  match kind {
    :weekly_out => "OUT {["mon", "tue", "wed", "thu", "fri", "sat", "sun"][(day - 4) % 7]}"
    :dated_out => "OUT 2027-01-{day.zero_pad(2)}"
    :dated_in => "IN 2027-01-{day.zero_pad(2)}"
  }
}

fn Model.is_out_at(self, hour: Int) -> Bool {
  kinds = PlanKind.all.filter(kind => {
    @plans.any((key, end) => key.0 == plan_name(kind, @day) and key.1 <= hour < end)
  })

  kinds.has(:dated_out) or kinds == [:weekly_out]
}

fn Model.expect_plans(self) {
  listed = send("rep", "PLANS").lines()[1..].map(line => "{line}")
  made = @plans.map((key, end) => "{key.0} {key.1}:00 {end}:00")
  expect listed.sorted() == made.sorted()

  var back = @hour
  while @is_out_at(back) { back += 1 }

  status = send("rep", "STATUS")
  expect status.lines()[8..].join("") == if back > @hour { "out until {back}:00" } else { "" }
}

fn Model.best_in_hindsight(self) -> Int {
  (@in_reach.values() + @forgotten).sorted().last_items(max(@allowance, @spent)).sum()
}

// The bar is read from STATUS, since forecast.tests has the model of that.
fn Model.place_call(edit self, name: Str, caller: Int, says_deal: Bool) -> Bool {
  bar = shown_bar().trim_prefix("bar ").to_int()
  first_score = @worth + if says_deal { 50 } else { 0 }
  score = min(first_score, @scores.get(caller) else first_score)
  @scores[caller] = score
  @logged.add(caller)

  is_always = @always.has(caller)
  is_worthy = @left() > 0 and not @rung.has(caller) and bar is some(least) and score >= least
  is_out = not is_always and @is_out_at(@hour)
  rings = @is_ready and @on_line is none and not is_out and (is_always or is_worthy)
  business = if says_deal { "renewal" } else { "hello" }
  expect dial(name, "+10{caller} {business}") == if rings { "OK ringing" } else { "OK voicemail" }

  is_engaged = not is_always and not is_out and @on_line is some(call) and call.is_always
  if @is_ready and not is_always and not is_engaged and not is_out {
    @in_reach[caller] = max(score, @in_reach.get(caller) else 0)
  }

  if not rings {
    verdict = last_verdict()
    expect (verdict == "engaged", verdict == "out") == (is_engaged, is_out)
    expect send(name, "MESSAGE {name}") == "OK"
    @messages_left += 1
    @messages.push("{@messages_left} {name}")
    return false
  }

  shown = if is_always { "always" } else { "{score}" }
  expect receive("rep") == "* RING +10{caller} {shown} {business}"
  if not is_always {
    @rung.add(caller)
    @spent += 1
  }

  @on_line = OnLine { connection: name, caller, is_always }
  true
}

fn Model.pick_up(edit self, is_answer: Bool, named: Few?) {
  verb = if is_answer { "ANSWER" } else { "DECLINE" }
  reply = send("rep", if named is some(caller) { "{verb} +10{caller}" } else { verb })
  if @on_line is some(call) and not call.is_answered and (named is none or named == call.caller) {
    expect reply == if is_answer { "OK" } else { "OK\n* ENDED" }
    expect receive(call.connection) == if is_answer { "* ANSWERED" } else { "* VOICEMAIL" }
    @on_line = if is_answer { OnLine { ..call, is_answered: true } } else { none }
  } else {
    expect reply == Refusal.no_call.reply()
    if @on_line is some(call) { expect receive(call.connection) == "" }
  }
}

fn Model.hang_up(edit self) {
  close(@on_line.take()?.connection else return)
  expect receive("rep") == "* ENDED"
}

fn Model.forget(edit self, caller: Int) {
  (calls, summary) = (send("rep", "CALLS"), send("rep", "SUMMARY"))
  expect send("rep", "FORGET +10{caller}")
    == if @logged.has(caller) { "OK" } else { Refusal.missing.reply() }
  expect send("rep", "CALLS") == calls and send("rep", "SUMMARY") == summary

  @rung.swap_remove(caller)
  if @in_reach.swap_remove(caller) is some(best) { @forgotten.push(best) }
}

fn Model.take_step(edit self, step: Step, name: Str) {
  match step {
    :call(caller, says_deal, stays) => {
      if @place_call(name, caller, says_deal) and not stays { @hang_up() }
    }
    :pick_up(is_answer, named) => @pick_up(is_answer, named)
    :hang_up => @hang_up()
    :allow(count) => {
      set_up(["ALLOWANCE {count}"])
      @allowance = count
    }
    :set_worth(level) => {
      @worth = 30 * level
      set_up(["ACCOUNT acme {@worth} +100 +101 +102 +103"])
    }
    :list(caller, true) => if @always.add(caller) { set_up(["ALWAYS +10{caller}"]) }
    :list(caller, false) => if @always.swap_remove(caller) { set_up(["DROP always +10{caller}"]) }
    :set_ready(is_ready) => {
      @hang_up()
      set_up([if is_ready { "READY" } else { "AWAY" }])
      @is_ready = is_ready
    }
    :plan(kind, is_for_tomorrow, start, length) => {
      (plan, end) = (plan_name(kind, @day + Int(is_for_tomorrow)), 11 + start + length)
      set_up(["{plan} {10 + start}:00 {end}:00"])
      @plans[(plan, 10 + start)] = end
    }
    :drop_plan(index) => if @plans.keys().get(index) is some(key) {
      set_up(["DROP {key.0} {key.1}:00"])
      _ = @plans.swap_remove(key)
    }
    :delete(index) => if index < @messages.size {
      set_up(["DELETE {@messages.remove(index).cut(' ').0}"])
    }
    :forget(caller) => @forget(caller)
    :next_hour => @move_to(@day, min(@hour + 1, 16))
    :next_day => {
      over = [plan_name(:dated_out, @day), plan_name(:dated_in, @day)]
      @plans.retain((key, _) => not over.has(key.0))
      @move_to(@day + 1, 10)
      @spent = 0
      @rung.clear()
      @scores.clear()
      @in_reach.clear()
      @forgotten.clear()
    }
    :power_cut => {
      cut_power_and_restart()
      @on_line = none
      if @is_ready { set_up(["READY"]) }
    }
  }
}

fn Model.move_to(edit self, day: Int, hour: Int) {
  @hang_up()
  (@day, @hour) = (day, hour)
  sign_in_at("2027-01-{day.zero_pad(2)}", "{hour}:00")
  if @is_ready { set_up(["READY"]) }
}

test "the relay agrees with a plain model of her rules" (steps: Steps) {
  with_server(() => {
    set_up(["HOURS 09:00 17:00 mon tue wed thu fri sat sun", "ALLOWANCE 2", "READY"])
    set_up(["ACCOUNT acme 30 +100 +101 +102 +103", "DEAL acme renewal 50"])
    set_up(["IMPORT 2026-12-31 11:30 +100 renewal"])
    var model = Model {}
    for i, step in steps {
      model.take_step(step, "caller-{i}")
      expect shown_left() == "left {model.left()}"
      expect listed_messages() == model.messages
      model.expect_plans()
      expect hindsight()[0].contains(" of the {model.best_in_hindsight()} that ")
    }
  })
}
