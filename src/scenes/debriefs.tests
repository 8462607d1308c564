// The lines that missed frames and cut calls leave, and who may read them.
import server/scenarios { wait }
import ../lines { cut_off, misses, one_miss }
import ./radios { instructor, log_in, scanning, with_hub }

with scenarios

test "the debrief gives every reason, even for a listener who has left" {
  with_hub(() => {
    var chief = instructor()
    var ann = log_in("ANN")
    var bob = log_in("BOB")
    var cat = scanning("CAT", "1 2 3")
    expect ann.ask("PRESS 1") == "OK 1" and bob.ask("PRESS 2") == "OK 2"
    expect ann.say(1, 1, "a") + bob.say(2, 1, "b") + bob.say(2, 2, "b") == ""
    expect ann.ask("RELEASE 1 1") == "OK" and bob.say(2, 3, "b") == ""
    expect ann.ask("EMERGENCY 3") == "OK 3" and ann.say(3, 2, "a") + bob.say(2, 4, "b") == ""
    expect ann.ask("RELEASE 3 2") == "OK" and cat.heard().size == 2
    expect cat.ask("PRESS 9") == "OK 4" and bob.say(2, 6, "b") == ""
    expect bob.ask("RELEASE 2 8") == "OK" and cat.ask("BYE") == "OK"

    expected: List<Text> = [
      misses(
        "CAT",
        from: "BOB",
        on: 2,
        call: 2,
        frames: "1-2",
        count: 2,
        why: "priority by=ANN on=1",
      ),
      one_miss("CAT", from: "BOB", on: 2, call: 2, frame: 3, why: "lingering on=1"),
      one_miss("CAT", from: "ANN", on: 3, call: 3, frame: 1, why: "lost", kind: :emergency),
      one_miss("CAT", from: "BOB", on: 2, call: 2, frame: 4, why: "emergency by=ANN on=3"),
      misses("CAT", from: "BOB", on: 2, call: 2, frames: "5-8", count: 3, why: "lost"),
      one_miss("CAT", from: "BOB", on: 2, call: 2, frame: 6, why: "talking"),
    ]
    expect chief.debrief("*") == expected and chief.debrief("cat") == expected
    expect chief.debrief("ANN").is_empty()
    expect chief.ask("CLEAR") == "OK" and chief.debrief("*").is_empty()
  })
}

test "a volunteer can read their own debrief, and do no more" {
  with_hub(() => {
    var ann = log_in("ANN"), bob = scanning("BOB", "1"), cat = scanning("CAT", "1")
    expect ann.ask("PRESS 1") == "OK 1" and ann.ask("RELEASE 1 4") == "OK"
    for command in ["DEBRIEF BOB 0", "DEBRIEF * 0", "CLEAR"] {
      expect cat.ask(command) == "ERROR not-instructor"
    }

    expect bob.debrief("BOB")
      == [misses("BOB", from: "ANN", on: 1, call: 1, frames: "1-4", count: 4, why: "lost")]
  })
}

test "a call that drops out leaves one line, and what its speaker sends afterward adds none" {
  with_hub(() => {
    var chief = instructor(), ann = scanning("ANN", "1")
    _ = scanning("BOB", "1")
    _ = scanning("CAT", "2")
    expect ann.ask("PRESS 1") == "OK 1"
    ann.say_all(1, List.filled_by(10, i => i + 1))
    wait(4s)
    expect ann.heard() == ["CUT 1 silence\n"]
    expect ann.say(1, 210, "a") == "CUT 1 ended\n"
    expect ann.ask("RELEASE 1 210") == "ERROR not-talking"
    expect chief.debrief("*")
      == [cut_off("BOB", from: "ANN", on: 1, call: 1, after: 10, cause: "silence")]
  })
}

test "a line keeps the time of its first miss" {
  with_hub(() => {
    var ann = log_in("ANN"), bob = scanning("BOB", "1")
    expect ann.ask("PRESS 1") == "OK 1"
    before = Clock.now()
    ann.say_all(1, [2])
    after = Clock.now()
    wait(2s)
    ann.say_all(1, [4])
    expect bob.heard().size == 2
    expect before <= bob.first_line_time("BOB") <= after
  })
}

test "a call that an emergency cuts off has that line after its others" {
  with_hub(() => {
    var ann = log_in("ANN"), bob = scanning("BOB", "1"), eve = log_in("EVE")
    expect ann.ask("PRESS 1") == "OK 1"
    ann.say_all(1, [1, 2, 5])
    expect eve.ask("EMERGENCY 1") == "OK 2" and bob.heard().size == 3
    expect bob.debrief("BOB") == [
      misses("BOB", from: "ANN", on: 1, call: 1, frames: "3-4", count: 2, why: "lost"),
      cut_off("BOB", from: "ANN", on: 1, call: 1, after: 5, cause: "emergency"),
    ]
  })
}

test "a call that a join cuts off is in the debrief of those who scanned it before the join" {
  with_hub(() => {
    var chief = instructor(), ann = log_in("ANN"), dan = log_in("DAN")
    _ = scanning("BOB", "1")
    _ = scanning("CAT", "2")
    expect ann.ask("PRESS 1") == "OK 1" and dan.ask("PRESS 2") == "OK 2"
    expect ann.say(1, 1, "a") + dan.say(2, 1, "d") == ""
    expect chief.ask("JOIN 1 2") == "OK"
    expect chief.debrief("*")
      == [cut_off("CAT", from: "DAN", on: 2, call: 2, after: 1, cause: "joined")]
  })
}

test "a speaker who logs out leaves a line for each listener on the joined channels" {
  with_hub(() => {
    var chief = instructor(), ann = log_in("ANN")
    var bob = scanning("BOB", "1 2"), cat = scanning("CAT", "1")
    expect chief.ask("JOIN 1 2") == "OK" and ann.ask("PRESS 2") == "OK 1"
    ann.say_all(1, [1, 2, 3])
    expect ann.ask("BYE") == "OK" and ann.heard().is_empty()
    expect bob.heard().size == 3 and cat.heard().size == 3

    expect bob.debrief("BOB")
      == [cut_off("BOB", from: "ANN", on: 2, call: 1, after: 3, cause: "left")]
    expect cat.debrief("CAT")
      == [cut_off("CAT", from: "ANN", on: 2, call: 1, after: 3, cause: "left")]
    expect chief.ask("CLEAR") == "OK" and chief.debrief("*").is_empty()
  })
}

test "a call that's released leaves no line, even if its speaker then logs out" {
  with_hub(() => {
    var chief = instructor(), ann = log_in("ANN")
    _ = scanning("BOB", "1")
    expect ann.ask("PRESS 1") == "OK 1"
    ann.say_all(1, [1, 2, 3])
    expect ann.ask("RELEASE 1 3") == "OK" and ann.ask("BYE") == "OK"
    wait(4s)
    expect chief.debrief("*").is_empty()
  })
}

test "an emergency that cuts off two calls tells both speakers, and leaves lines for each" {
  with_hub(() => {
    var ann = scanning("ANN", "1 2"), bob = scanning("BOB", "1 2"), dan = log_in("DAN")
    var boss = instructor("BOSS")
    expect ann.ask("PRESS 1") == "OK 1" and dan.ask("PRESS 2") == "OK 2"
    expect ann.ask("EMERGENCY 2") == "OK 3"
    expect ann.heard() == ["CUT 1 emergency\n"] and dan.heard() == ["CUT 2 emergency\n"]
    expect bob.heard().is_empty()
    expect boss.debrief("*") == [
      cut_off("BOB", from: "ANN", on: 1, call: 1, after: 0, cause: "emergency"),
      cut_off("ANN", from: "DAN", on: 2, call: 2, after: 0, cause: "emergency"),
      cut_off("BOB", from: "DAN", on: 2, call: 2, after: 0, cause: "emergency"),
    ]
  })
}

test "a CLEAR between two pages isn't shown to the reader" {
  with_hub(() => {
    var boss = instructor("BOSS"), ann = log_in("ANN"), bob = scanning("BOB", "1")
    for call in 1..=6 {
      expect ann.ask("PRESS 1") == "OK {call}" and ann.ask("RELEASE {call} 1") == "OK"
    }

    expect ann.ask("PRESS 1") == "OK 7" and ann.say(7, 2, "a") == ""
    expect bob.heard() == ["AUDIO 1 ordinary ANN 1 7 2 a"]
    expect bob.ask("DEBRIEF BOB 0").lines()[0] == "OK 5 complete"
    expect boss.ask("CLEAR") == "OK" and ann.say(7, 4, "a") == ""
    expect bob.heard() == ["AUDIO 1 ordinary ANN 1 7 4 a"]
    expect bob.ask("DEBRIEF BOB 5") == "OK end complete"
    expect bob.debrief("BOB")
      == [one_miss("BOB", from: "ANN", on: 1, call: 7, frame: 3, why: "lost")]
  })
}
