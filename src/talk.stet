// The start and the end of every connection. Its first line signs in, and the token decides which
// commands it has from then on.
import net
import tasks
import zone { Zone }
import server/auth_throttle
import server/config
import server/listener
import ./desk
import ./gateway
import ./refusal { Refusal }
import ./wire

pub type Role = rep | gateway

pub const options: listener.Options = listener.Options {
  files_per_connection: 0,
  request_read_timeout: 30s,
  shutdown_timeout: 4s,
}

pub fn handle_connection(edit connection: listener.Connection, tokens: config.Tokens, home: Zone) {
  request = wire.read_request(edit connection)
  role = sign_in(connection.socket, request, tokens)
    else return connection.send("{Refusal.denied.reply()}\n")

  connection.send("OK {role.name}\n")
  match role {
    :rep => desk.serve(edit connection, home)
    :gateway => gateway.serve(edit connection, home)
  }
}

fn sign_in(socket: net.Conn, request: wire.Request, tokens: config.Tokens) -> Role? {
  if request.verb != "LOGIN" { return none }
  :valid(name) = auth_throttle.verify_token_text(socket, request.rest, tokens) else return none
  Role.from_name(name)
}

pub fn send_goodbye(socket: net.Conn, reason: listener.EndReason) {
  match reason {
    :full => _ = Net.write(socket, "{Refusal.full.reply()}\n")
    :too_long => _ = Net.write(socket, "{Refusal.long.reply()}\n")
    :draining | :idle | :stopped(_) | :closed | :aborted => {}
  }
}
