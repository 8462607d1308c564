import keys { KeyChecks, NamedKeys }
import ./brigade { Brigade, instructor_keys }

with Keys, NamedKeys, KeyChecks = instructor_keys()

test "a call ends by silence, even if the hub is held up until everyone has timed out" {
  var brigade = Brigade.new()
  for name in each(["ANN", "BOB"], ["BOB", "ANN"]) { brigade.log_in(name) }
  expect brigade.ask("BOB", "SCAN 1") == "OK" and brigade.ask("ANN", "PRESS 1") == "OK 1"
  brigade.wait(1m)
  brigade.log_in("BOB")
  expect brigade.debrief("BOB")
    == ["listener=BOB speaker=ANN channel=1 call=1 kind=ordinary after=0 why=cut cause=silence"]
}
