// Plays the example in README.md, just as it's written there.
import server/scenarios
import ./helpers { receive, send, sign_in_at, with_server }

with scenarios

const readme: [u8] = embed "../../README.md"

test "the README's example runs as shown, on any day of the week and at any time before 23:59" {
  (date, time) = ("2031-03-0{each(1..8)}", each("00:00", "10:00", "23:58"))
  example = readme.utf8_lossy().replace("10:00", time).replace("2027-01-08", date)
  with_server(() => {
    sign_in_at(date, time)
    var shown = Map<Text, List<Text>>(), heard = Map<Text, List<Text>>()
    for line in example.lines().filter(line => line.starts_with("    ")) {
      (prompt, words) = line.trim().cut(' ')
      if prompt.strip_suffix(">") is some(name) {
        reply = send("example-{name}", words else "")
        heard.get_or_insert(name, []).push(reply)
      } else if prompt.strip_suffix("<") is some(name) {
        shown.get_or_insert(name, []).push(words else "")
      }
    }

    expect shown.keys() == ["rep", "bolt", "acme"]
    for name, lines in shown {
      replies = heard.get(name) else panic("it signed in")
      expect replies.join("\n") == lines.join("\n") and receive("example-{name}") == ""
    }
  })
}
