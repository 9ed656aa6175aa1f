// A connection of the representative's.
import server/listener
import ./commands
import ./wire

pub fn serve(edit connection: listener.Connection) {
  connection.idle_timeout = forever  // She may only listen. TCP keepalive drops a dead connection.
  loop {
    connection.mark_idle()
    request = wire.parse(connection.read_line(wire.max_line_size))
    reply = commands.run(request) catch refusal { refusal.reply() }
    connection.send("{reply}\n")
  }
}
