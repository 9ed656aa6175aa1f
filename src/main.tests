// These tests run the real main on a simulated network, disk and clock.
import server/scenarios { checkpoint, close, power_loss, send_sigterm, start, write_bytes }
import ./refusal { Refusal }

with scenarios

const rep_token = "rep-0123456789abcdef"

// Starts the server, signs the representative in on the connection "rep", and runs `scenario`.
fn with_server(scenario: fn()) {
  scenarios.run(main, settings: ["--listen", "127.0.0.1:8090", "TOKENS=rep:{rep_token}"], () => {
    sign_in("rep")
    scenario()
  })
}

// Sends a line on the named connection, which stays open, and returns what arrives.
fn send(connection: Str, line: Str) -> Text {
  write_bytes(connection, "{line}\n", 5s).bytes().utf8_lossy().trim_end()
}

fn sign_in(connection: Str) { expect send(connection, "LOGIN {rep_token}") == "OK rep" }

fn set_up(commands: [Str]) {
  for command in commands { expect send("rep", command) == "OK" }
}

fn cut_power_and_restart() {
  power_loss()
  close("rep")
  start([])
  sign_in("rep")
}

// ## Connections

test "nothing is run for a client that hasn't signed in" {
  with_server(() => {
    first = each("LOGIN wrong", "LOGIN", "BOOK", "BOOK {rep_token}")
    reply = write_bytes("stranger", "{first}\nALWAYS +666\n", 5s)
    expect reply.bytes() == "{Refusal.denied.reply()}\n" and reply.is_closed()
    expect send("rep", "BOOK") == "OK 0"
  })
}

test "a mistyped command leaves her connected, and an overlong line doesn't" {
  with_server(() => {
    expect send("rep", "BOKO") == Refusal.unknown.reply()
    reply = write_bytes("rep", "{"a".repeat(2_049)}\n", 5s)
    expect reply.bytes() == "{Refusal.long.reply()}\n" and reply.is_closed()
  })
}

test "a shutdown doesn't wait for an idle client" {
  with_server(() => {
    since = checkpoint()
    send_sigterm()
    expect since.exit_codes() == [0] and checkpoint().at - since.at < 1000
  })
}

// ## The book

test "the always-connect list survives a power failure" {
  with_server(() => {
    set_up(["ALWAYS +900 The school", "ALWAYS +901", "ALWAYS +902 Ex", "DROP always +902"])
    expect send("rep", "DROP always +902") == Refusal.missing.reply()
    expect send("rep", "ALWAYS school") == Refusal.number.reply()

    cut_power_and_restart()
    expect send("rep", "BOOK") == "OK 2\nALWAYS +900 The school\nALWAYS +901"
  })
}

test "accounts and deals can be added, listed and dropped" {
  with_server(() => {
    set_up(["ACCOUNT Acme 30 +100 +101", "DEAL acme Renewal 50 contract price_list"])
    set_up(["DEAL acme pilot 5", "ACCOUNT bolt 1", "DROP deal acme pilot", "DROP account bolt"])
    expect send("rep", "ACCOUNT acme") == Refusal.args.reply()
    expect send("rep", "ACCOUNT acme -1") == Refusal.worth.reply()
    expect send("rep", "DROP deal acme pilot") == Refusal.missing.reply()
    expect send("rep", "BOOK")
      == "OK 2\nACCOUNT acme 30 +100 +101\nDEAL acme renewal 50 contract price-list"
  })
}
