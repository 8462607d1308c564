import keys { KeyChecks, NamedKeys }
import ./brigade { Brigade, instructor_keys }

with Keys, NamedKeys, KeyChecks = instructor_keys()

test "a call ends by silence, even if the hub is held up until everyone has timed out" {
  var brigade = Brigade.new()
  for name in each(["ANN", "BOB"], ["BOB", "ANN"]) { brigade.log_in(name) }
  expect brigade.ask("BOB", "SCAN 1") == "OK" and brigade.ask("ANN", "PRESS 1") == "OK 1"
  brigade.wait(1m)
  brigade.log_in("BOB")
  expect brigade.debrief("BOB")
    == ["listener=BOB speaker=ANN channel=1 call=1 kind=ordinary after=0 why=cut cause=silence"]
}

// Returns what BOB can read, from any position, after seven calls that lose a frame. CAT's scan
// list decides how many lines she has among his.
fn pages_for_bob(cat_scans: Str) -> List<Text> {
  var brigade = Brigade.new()
  for name in ["ANN", "CAT", "BOB"] { brigade.log_in(name) }
  expect brigade.ask("BOB", "SCAN 1") == "OK" and brigade.ask("CAT", "SCAN {cat_scans}") == "OK"
  for call in 1..=14 {
    expect brigade.ask("ANN", "PRESS {1 + call % 2}") == "OK {call}"
    expect brigade.ask("ANN", "RELEASE {call} 1") == "OK"
  }

  expect brigade.debrief("BOB").size == 7
  List.filled_by(30, from => without_times(brigade.ask("BOB", "DEBRIEF BOB {from}")))
}

fn without_times(page: Str) -> Text {
  page.words().filter(word => not word.starts_with("at=")).join(" ")
}

test "someone's own debrief shows nothing of how many lines anyone else has" {
  expect pages_for_bob(each("1", "2", "1 2")) == pages_for_bob("3")
}
