// Reads the hub's replies, for the scenes and for the tests that go straight to a Server.
import time

// Reads every page of a complete debrief, and returns its lines. `ask` sends a command and returns
// the reply.
pub fn read_debrief(whose: Str, ask: fn(Str) -> Text) -> List<Text> {
  var lines = List<Text>(), from: Text = "0"
  while from != "end" {
    page = ask("DEBRIEF {whose} {from}")
    ["OK", next, "complete"] = page.lines()[0].words().list() else panic("not a page: {page}")
    for line in page.lines()[1..] { lines.push(line) }
    from = next
  }

  lines
}

// Returns a page's lines, with no time on those below its heading.
pub fn without_times(page: Str) -> List<Text> {
  heading: List<Text> = [page.lines()[0]]
  heading + page.lines()[1..].map(line => without_time(line))
}

pub fn without_time(line: Str) -> Text {
  expect line.starts_with("at=")
  line.cut(' ').1 else panic("a line has more than its time")
}

pub fn first_time_in(page: Str) -> Moment {
  (field, _) = page.lines()[1].cut(' ')
  time.parse(field.trim_prefix("at=")) else panic("not a time: {field}")
}

// Returns the `wait_ms` of a line that's otherwise as expected.
pub fn wait_in(line: Str, expected: Str) -> Int {
  line.strip_prefix("{expected} wait_ms=")?.to_int() else panic("not {expected}: {line}")
}
