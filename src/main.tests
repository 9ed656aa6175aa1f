// Signing in and shutting down. The other tests of the whole server are in scenes/, by subject.
import server/scenarios { checkpoint, send_sigterm, write_bytes }
import ./refusal { Refusal }
import ./scenes/helpers { gateway_token, rep_token, send, with_server }

with scenarios

test "nothing is run for a client that hasn't signed in" {
  with_server(() => {
    first = each("LOGIN wrong", "LOGIN", "BOOK", "BOOK {rep_token}")
    reply = write_bytes("stranger", "{first}\nALWAYS +666\n", 5s)
    expect reply.bytes() == "{Refusal.denied.reply()}\n" and reply.is_closed()
    expect send("rep", "BOOK") == "OK 0"
  })
}

test "a mistyped command leaves her connected, and an overlong line doesn't" {
  with_server(() => {
    expect send("rep", "BOKO") == Refusal.unknown.reply()
    reply = write_bytes("rep", "{"a".repeat(2_049)}\n", 5s)
    expect reply.bytes() == "{Refusal.long.reply()}\n" and reply.is_closed()
  })
}

test "a gateway that signs in and sends nothing is closed after 60 seconds" {
  with_server(() => {
    expect send("gateway", "LOGIN {gateway_token}") == "OK gateway"
    expect not write_bytes("gateway", "", 59s).is_closed()
    expect write_bytes("gateway", "", 2s).is_closed()
  })
}

test "a shutdown doesn't wait for an idle client" {
  with_server(() => {
    since = checkpoint()
    send_sigterm()
    expect since.exit_codes() == [0] and checkpoint().at - since.at < 1000
  })
}
