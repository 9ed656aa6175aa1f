// What the scenes share. Each runs the real main on a simulated network, disk and clock.
import time
import server/scenarios { checkpoint, close, move_clock, power_loss, start, write_bytes }
import ../main

pub const rep_token = "rep-0123456789abcdef"
pub const gateway_token = "gateway-0123456789abcdef"

pub const unknown_line = "ERR unknown (there's no such command here)\n"

// With so few values, the steps of a generated test often meet.
pub type Few = Int where 0 <= it <= 3

// ## Where a scene starts

// Starts the server at 10:00 on a Monday in New York, signs the representative in on the connection
// "rep", and runs `scenario`.
pub fn with_server(scenario: fn()) {
  tokens = "TOKENS=rep:{rep_token},gateway:{gateway_token}"
  scenarios.run(main.main, settings: ["--listen", "127.0.0.1:8090", "TZ=EST5", tokens], () => {
    set_clock("2027-01-04", "10:00")
    sign_in("rep")
    scenario()
  })
}

// As above, and her phone is ready. +100 to +103 are worth 30, and +900 always rings through.
pub fn at_her_desk(allowance: Int, scenario: fn()) {
  with_server(() => {
    set_up(["ACCOUNT acme 30 +100 +101 +102 +103", "ALWAYS +900", "ALLOWANCE {allowance}", "READY"])
    scenario()
  })
}

// It's 10:00 on a Friday, with no history, and her phone is ready. +1100 is worth 100, and +1200 is
// worth 10.
pub fn on_friday(allowance: Int, scenario: fn()) {
  with_server(() => {
    sign_in_at("2027-01-08", "10:00")
    set_up(["ACCOUNT acme 100 +1100", "ACCOUNT bolt 10 +1200", "ALLOWANCE {allowance}", "READY"])
    scenario()
  })
}

// As above, but Thursday's calls have her one interruption saved for +1100, who's due at 14:00.
// +1300 is worth 40 and is due at 11:00, and +1900 always rings through.
pub fn expecting_acme(scenario: fn()) {
  on_friday(1, () => {
    set_up(["ACCOUNT cole 40 +1300", "ALWAYS +1900 school", "IMPORT 2027-01-07 11:00 +1300 hi"])
    set_up(["IMPORT 2027-01-07 14:00 +1100 hi", "IMPORT 2027-01-07 16:00 +1100 hi"])
    expect shown_bar() == "bar 100"
    scenario()
  })
}

// ## Connections, the clock and the power

// Sends a line on the named connection, which stays open, and returns what arrives.
pub fn send(connection: Str, line: Str) -> Text {
  write_bytes(connection, "{line}\n", 5s).bytes().utf8_lossy().trim_end()
}

pub fn receive(connection: Str) -> Text {
  write_bytes(connection, "", 1s).bytes().utf8_lossy().trim_end()
}

pub fn sign_in(connection: Str) { expect send(connection, "LOGIN {rep_token}") == "OK rep" }

pub fn set_up(commands: [Str]) {
  for command in commands { expect send("rep", command) == "OK" }
}

pub fn set_clock(date: Str, hour_and_minute: Str) {
  target = time.parse("{date}T{hour_and_minute}:00-05:00") else panic("that isn't a time")
  move_clock(Duration.from_ms(target.ms() - checkpoint().at))
}

// She's signed out meanwhile, so that no summary arrives for the day that's skipped.
pub fn sign_in_at(date: Str, hour_and_minute: Str) {
  close("rep")
  set_clock(date, hour_and_minute)
  sign_in("rep")
}

pub fn cut_power_and_restart() {
  power_loss()
  close("rep")
  start([])
  sign_in("rep")
}

// ## Callers

// Places a call on a new connection, and returns the reply to it.
pub fn dial(connection: Str, call: Str) -> Text {
  greeting = send(connection, "LOGIN {gateway_token}")
  if greeting == "OK gateway" { send(connection, "CALL {call}") } else { greeting }
}

// Places a call that has to ring.
pub fn ring(connection: Str, number: Str) {
  expect dial(connection, number) == "OK ringing"
  expect receive("rep").starts_with("* RING {number} ")
}

// Places a call that has to ring, and gives up before she answers.
pub fn ring_and_give_up(connection: Str, number: Str) {
  ring(connection, number)
  close(connection)
  expect receive("rep") == "* ENDED"
}

// Places a call that has to ring, and has her send it to voicemail.
pub fn ring_and_decline(connection: Str, number: Str) {
  ring(connection, number)
  expect send("rep", "DECLINE") == "OK\n* ENDED"
}

// Places that many calls, which have to go to voicemail, and leaves no message.
pub fn redial(number: Str, times: Int) {
  for _ in 0..times {
    expect dial("redialer", number) == "OK voicemail"
    close("redialer")
  }
}

// Sends each line on a new connection of the gateway's, and returns every byte that comes back.
pub fn transcript(lines: [Str]) -> Text {
  var heard = ""
  for line in ["LOGIN {gateway_token}"] + lines.map(line => "{line}") {
    heard.add(overhear(if line.is_empty() { "" } else { "{line}\n" }))
  }

  heard
}

pub fn overhear(bytes: Str) -> Text {
  reply = write_bytes("spy", bytes, 1s)
  reply.bytes().utf8_lossy() + if reply.is_closed() { "(closed)" } else { "" }
}

// ## What she's shown

// Returns the line of STATUS that begins with that word. No notice may come ahead of the reply.
pub fn status_line(word: Str, connection: Str = "rep") -> Text {
  lines = send(connection, "STATUS").lines()
  expect lines[0].starts_with("OK ")
  lines.first_where(line => line.starts_with("{word} ")) else panic("STATUS has no such line")
}

pub fn shown_left() -> Text { status_line("left") }

pub fn shown_bar() -> Text { status_line("bar") }

// Each step is a command, and the bar that STATUS shows after it.
pub fn expect_bars(steps: [(Str, Int)]) {
  for (command, bar) in steps {
    set_up([command])
    expect shown_bar() == "bar {bar}"
  }
}

// Returns the bar for each of her hours, with one interruption left.
pub fn bars_by_hour() -> List<Int> {
  send("rep", "BARS").lines()[2..].filter_map(row => row.words().list()[1].to_int())
}

// Returns the score of each call that CALLS lists for that date.
pub fn scores_on(date: Str) -> List<Int> {
  lines = send("rep", "CALLS {date}").lines()
  lines[1..].filter_map(line => line.words().list()[3].trim_prefix("score=").to_int())
}

pub fn last_verdict() -> Text {
  lines = send("rep", "CALLS").lines()
  lines[lines.size - 1].words().list()[2]
}

// Returns the line of points, and the lines that judge calls.
pub fn hindsight() -> List<Text> {
  lines = send("rep", "SUMMARY").lines()
  ([lines[3]] + lines[5..]).map(line => "{line}")
}

// Returns the id and the words of each message that she's shown.
pub fn listed_messages() -> List<Text> {
  send("rep", "MESSAGES").lines()[1..].map(line => {
    words = line.words().list()
    "{words[0]} {words[words.size - 1]}"
  })
}
