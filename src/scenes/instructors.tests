// The instructors' key, and their JOIN, SPLIT and STOP.
import tasks
import server/scenarios { checkpoint, wait }
import ../lines { cut_off, misses, one_miss }
import ./radios { Radio, greet, instructor, key, log_in, scanning, with_hub, with_settings }

with scenarios

test "guessing at the instructors' key is slowed down, and the key is never logged" {
  with_hub(() => {
    since = checkpoint()
    var guesser = greet("guesser")
    replies = List.filled_by(40, i => guesser.ask("LOGIN CHIEF guess-{i}"))
    expect replies[0] == "ERROR wrong-key" and replies.has("ERROR try-later")
    expect guesser.ask("PING") == "ERROR not-logged-in"
    wait(5s)
    _ = instructor()
    expect not since.was_logged(key)
  })
}

test "a key that's nearly right is refused just as any other is" {
  with_hub(() => {
    var guesser = greet("guesser")
    for guess in ["c", key[..key.size - 1], key[1..], "{key}x", key.upper_ascii()] {
      expect guesser.ask("LOGIN CHIEF {guess}") == "ERROR wrong-key"
    }
  })
}

test "the key can be a phrase with spaces" {
  with_settings(["INSTRUCTOR_KEY=red truck 7"], () => {
    var chief = greet("chief")
    expect chief.ask("LOGIN CHIEF red truck 7\n") == "OK" and chief.ask("JOIN 1 2") == "OK"
  })
}

test "without a key, nobody is an instructor" {
  with_settings([], () => {
    var radio = greet("chief")
    expect radio.ask("LOGIN CHIEF {key}") == "ERROR wrong-key"
    expect radio.ask("LOGIN CHIEF") == "OK" and radio.ask("JOIN 1 2") == "ERROR not-instructor"
  })
}

test "an instructor joins two busy channels, and splits them again" {
  with_hub(() => {
    var chief = instructor(), ann = log_in("ANN"), bob = log_in("BOB"), cat = scanning("CAT", "2 1")
    expect ann.ask("PRESS 1") == "OK 1" and bob.ask("PRESS 2") == "OK 2"
    expect chief.ask("JOIN 1 2") == "OK"
    expect bob.heard() == ["CUT 2 joined\n"]
    expect ann.say(1, 1, "a") == "" and cat.heard() == ["AUDIO 1 ordinary ANN 1 1 1 a"]
    expect cat.ask("JOINED 2") == "OK 1 2"
    expect chief.ask("SPLIT 1") == "OK" and cat.ask("JOINED 2") == "OK 2"
    expect bob.ask("PRESS 2") == "OK 3"
  })
}

test "a volunteer can't join or split, even in an instructor's old session" {
  with_hub(() => {
    var chief = instructor()
    expect chief.ask("JOIN 1 2") == "OK"
    expect chief.ask("BYE") == "OK" and chief.ask("LOGIN CHIEF") == "OK"
    expect chief.ask("JOIN 1 3") == "ERROR not-instructor"
    expect chief.ask("SPLIT 1") == "ERROR not-instructor"
    expect chief.ask("JOINED 1") == "OK 1 2"
  })
}

test "an instructor stops a stuck emergency, and the drill goes on" {
  with_hub(() => {
    var boss = instructor("BOSS"), ann = log_in("ANN"), cat = log_in("CAT")
    var bob = scanning("BOB", "1 2")
    expect ann.ask("EMERGENCY 2") == "OK 1" and cat.ask("PRESS 1") == "OK 2"
    for number in 1..=10 {
      expect ann.say(1, number, "a") + cat.say(2, number, "c") == ""
    }

    expect bob.heard() == List.filled_by(10, i => "AUDIO 1 emergency ANN 2 1 {i + 1} a")

    expect boss.ask("STOP 1") == "OK" and ann.heard() == ["CUT 1 stopped\n"]
    expect cat.say(2, 11, "c") == "" and ann.say(1, 11, "a") == "CUT 1 ended\n"
    expect ann.ask("RELEASE 1 11") == "ERROR not-talking"
    expect bob.heard().is_empty()
    expect bob.debrief("BOB") == [
      misses(
        "BOB",
        from: "CAT",
        on: 1,
        call: 2,
        frames: "1-10",
        count: 10,
        why: "emergency by=ANN on=2",
      ),
      cut_off("BOB", from: "ANN", on: 2, call: 1, after: 10, cause: "stopped", kind: :emergency),
      one_miss("BOB", from: "CAT", on: 1, call: 2, frame: 11, why: "lingering on=2"),
    ]
    expect bob.ask("EMERGENCY 2") == "OK 3" and ann.ask("PRESS 3") == "OK 4"
  })
}

test "a STOP that's refused changes nothing" {
  with_hub(() => {
    var boss = instructor("BOSS"), ann = log_in("ANN"), bob = scanning("BOB", "1")
    huge = "9".repeat(30)
    expect ann.ask("PRESS 1") == "OK 1" and ann.ask("STOP 1") == "ERROR not-instructor"
    for call in ["1", "99", huge] { expect bob.ask("STOP {call}") == "ERROR not-instructor" }
    for call in ["99", "0", huge] { expect boss.ask("STOP {call}") == "ERROR no-such-call" }
    for command in ["STOP", "STOP x", "STOP -1", "STOP 1 2"] {
      expect boss.ask(command) == "ERROR bad-command"
    }

    expect greet("stranger").send("1 STOP 1") == "1 ERROR not-logged-in\n"
    expect ann.say(1, 1, "a") == "" and bob.heard() == ["AUDIO 1 ordinary ANN 1 1 1 a"]
    expect ann.ask("RELEASE 1 1") == "OK" and boss.ask("STOP 1") == "ERROR no-such-call"
    expect boss.debrief("*").is_empty()
  })
}

test "a repeated STOP doesn't end the channel's next call" {
  with_hub(() => {
    boss = instructor("BOSS")
    var ann = log_in("ANN"), bob = scanning("BOB", "1"), dan = log_in("DAN")
    expect ann.ask("EMERGENCY 1") == "OK 1" and boss.send("5 STOP 1") == "5 OK\n"
    expect dan.ask("EMERGENCY 1") == "OK 2" and boss.send("5 STOP 1") == "5 OK\n"
    expect boss.send("6 STOP 1") == "6 ERROR no-such-call\n"
    expect dan.say(2, 1, "d") == "" and bob.heard() == ["AUDIO 1 emergency DAN 1 2 1 d"]
    expect ann.heard() == ["CUT 1 stopped\n"]
    expect bob.debrief("BOB")
      == [cut_off("BOB", from: "ANN", on: 1, call: 1, after: 0, cause: "stopped", kind: :emergency)]
  })
}

test "an instructor stops their own call, on joined channels and before its first frame" {
  with_hub(() => {
    var boss = instructor("BOSS")
    expect boss.ask("JOIN 1 2") == "OK" and boss.ask("SCAN 1 2") == "OK"
    _ = scanning("BOB", "1 2")
    _ = scanning("CAT", "1")
    expect boss.ask("PRESS 2") == "OK 1" and boss.ask("STOP 1") == "OK"
    expect boss.heard() == ["CUT 1 stopped\n"]
    expect boss.debrief("*") == [
      cut_off("BOB", from: "BOSS", on: 2, call: 1, after: 0, cause: "stopped"),
      cut_off("CAT", from: "BOSS", on: 2, call: 1, after: 0, cause: "stopped"),
    ]
  })
}

test "of two STOPs and a RELEASE at once, one ends the call" {
  with_hub(() => {
    var ann = log_in("ANN"), bob = scanning("BOB", "1")
    expect ann.ask("PRESS 1") == "OK 1"
    askers: List<(Radio, Text)> = [
      (instructor("BOSS"), "STOP 1"),
      (instructor(), "STOP 1"),
      (ann, "RELEASE 1 0"),
    ]
    replies =
      simulate(only: [], () => tasks.map(askers, ((radio, command)) => radio.send("3 {command}")))

    too_late = "3 ERROR no-such-call\n"
    to_ann = [replies[2]] + ann.heard()
    if to_ann == ["3 OK\n"] {
      expect replies[..2] == [too_late, too_late] and bob.debrief("BOB").is_empty()
    } else {
      expect to_ann == ["CUT 1 stopped\n", "3 ERROR not-talking\n"]
      expect replies[..2].sorted() == [too_late, "3 OK\n"]
      expect bob.debrief("BOB")
        == [cut_off("BOB", from: "ANN", on: 1, call: 1, after: 0, cause: "stopped")]
    }
  })
}

test "two emergencies can't be joined until one ends, and neither is cut off" {
  with_hub(() => {
    var boss = instructor("BOSS"), ann = log_in("ANN"), dan = log_in("DAN")
    expect ann.ask("EMERGENCY 1") == "OK 1" and dan.ask("EMERGENCY 2") == "OK 2"
    expect boss.ask("JOIN 1 2") == "ERROR two-emergencies"
    expect boss.ask("JOIN 1 1") == "OK" and boss.ask("SPLIT 2") == "OK"
    expect boss.ask("JOINED 1") == "OK 1"
    expect ann.heard().is_empty() and dan.heard().is_empty()
    expect dan.ask("RELEASE 2 0") == "OK" and boss.ask("JOIN 1 2") == "OK"
    expect boss.ask("JOINED 2") == "OK 1 2" and ann.ask("RELEASE 1 0") == "OK"
  })
}
