// The shape of the protocol's lines, which is the same for both kinds of client.
import server/listener
import ./refusal { Refusal }

pub const max_line_size = 2_048

// A line from a client: its first word in capitals, and the rest.
pub data Request { verb: Text, rest: Text }

pub fn read_request(edit connection: listener.Connection) -> Request {
  connection.mark_idle()  // A shutdown doesn't wait for a connection that is between requests.
  parse(connection.read_line(max_line_size))
}

// A caller's words end up on the representative's terminal, where a control character could make
// them pass for a line of the relay's own. So each becomes a space.
pub fn parse(line: [u8]) -> Request {
  var text = ""
  for char in line.utf8_lossy().chars {
    text.push_char(if char.is_unsafe_to_print() or char.is_space() { ' ' } else { char })
  }

  (verb, rest) = first_word(text.trim())
  Request { verb: verb.upper_ascii(), rest }
}

pub fn Request.check_no_arguments(self) fails Refusal {
  if not @rest.is_empty() { fail :args }
}

// Returns the first word, and what follows it.
pub fn first_word(text: Str) -> (Str, Str) {
  (word, rest) = text.cut(' ')
  (word, (rest else "").trim_start())
}

// A reply of several lines begins by saying how many follow.
pub fn listing(lines: [Text]) -> Text {
  var reply = "OK {lines.size}"
  for line in lines { reply.add("\n{line.trim_end()}") }

  reply
}

expect parse("  say  Hello, Zoë ") == Request { verb: "SAY", rest: "Hello, Zoë" }
expect parse("SAY a\rOK\u{1b}[2J").rest == "a OK [2J"
expect listing([]) == "OK 0" and listing(["a", "b"]) == "OK 2\na\nb"
