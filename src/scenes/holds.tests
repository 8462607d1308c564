// Which calls a listener can hold, what a hold keeps out, and when it ends.
import tasks
import server/scenarios
import ../lines { cut_off, one_miss }
import ./radios { Radio, greet, instructor, log_in, scanning, with_hub }

with scenarios

test "only someone else's call can be held, while it's on the air and scanned" {
  with_hub(() => {
    var ann = scanning("ANN", "2"), bob = scanning("BOB", "1 2"), dan = log_in("DAN")
    expect ann.ask("PRESS 2") == "OK 1" and bob.ask("HOLD 1") == "ERROR no-such-call"
    expect ann.say(1, 1, "a") == "" and bob.heard() == ["AUDIO 1 ordinary ANN 2 1 1 a"]
    expect ann.ask("HOLD 1") == "ERROR no-such-call" and dan.ask("HOLD 1") == "ERROR no-such-call"
    expect dan.ask("HOLD") == "OK"
      and greet("stranger").send("1 HOLD 1") == "1 ERROR not-logged-in\n"
    expect bob.ask("HOLD 1") == "OK"
    for call in ["0", "99", "9".repeat(30)] {
      expect bob.ask("HOLD {call}") == "ERROR no-such-call"
    }

    for call in ["-1", "1 2", "x"] { expect bob.ask("HOLD {call}") == "ERROR bad-command" }

    var cat = log_in("CAT")
    expect cat.ask("PRESS 1") == "OK 2" and cat.say(2, 1, "c") == "" and bob.heard().is_empty()
    expect bob.debrief("BOB")
      == [one_miss("BOB", from: "CAT", on: 1, call: 2, frame: 1, why: "hold by=ANN on=2")]
    expect ann.ask("RELEASE 1 1") == "OK" and bob.ask("HOLD 1") == "ERROR no-such-call"
  })
}

test "a held call is heard to its end over a higher channel, and the next call isn't held" {
  with_hub(() => {
    var ann = log_in("ANN"), bob = scanning("BOB", "1 2"), cat = log_in("CAT")
    eve = scanning("EVE", "1 2")
    ann.start(2, call: 1)
    for radio in [bob, eve] { expect radio.heard() == ["AUDIO 1 ordinary ANN 2 1 1 a"] }
    expect bob.ask("HOLD 1") == "OK"
    cat.start(1, call: 2)
    ann.say_all(1, [2])
    expect bob.heard() == ["AUDIO 1 ordinary ANN 2 1 2 a"]
    expect eve.heard() == ["AUDIO 2 ordinary CAT 1 2 1 a"]

    expect ann.ask("RELEASE 1 2") == "OK" and cat.say(2, 2, "a") == ""
    for radio in [bob, eve] { expect radio.heard() == ["AUDIO 2 ordinary CAT 1 2 2 a"] }
    for_hold = one_miss("BOB", from: "CAT", on: 1, call: 2, frame: 1, why: "hold by=ANN on=2")
    expect bob.debrief("BOB") == [for_hold]

    ann.start(2, call: 3)
    expect bob.debrief("BOB") == [
      for_hold,
      one_miss("BOB", from: "ANN", on: 2, call: 3, frame: 1, why: "priority by=CAT on=1"),
    ]
  })
}

test "a hold brings a listener back from a linger" {
  with_hub(() => {
    var ann = log_in("ANN"), bob = scanning("BOB", "1 2"), cat = log_in("CAT")
    ann.start(2, call: 1)
    cat.start(1, call: 2)
    expect cat.ask("RELEASE 2 1") == "OK" and ann.say(1, 2, "a") == ""
    expect bob.heard() == ["AUDIO 1 ordinary ANN 2 1 1 a", "AUDIO 2 ordinary CAT 1 2 1 a"]
    expect bob.debrief("BOB")
      == [one_miss("BOB", from: "ANN", on: 2, call: 1, frame: 2, why: "lingering on=1")]
    expect bob.ask("HOLD 1") == "OK" and ann.say(1, 3, "a") == ""
    expect bob.heard() == ["AUDIO 3 ordinary ANN 2 1 3 a"]
  })
}

test "a hold keeps out higher and lower channels, until it's replaced or let go" {
  with_hub(() => {
    var ann = log_in("ANN")
    var bob = scanning("BOB", "1 2 3")
    var cat = log_in("CAT")
    var dan = log_in("DAN")
    cat.start(1, call: 1)
    ann.start(2, call: 2)
    dan.start(3, call: 3)
    expect bob.heard() == ["AUDIO 1 ordinary CAT 1 1 1 a"]
    expect bob.ask("HOLD 2") == "OK" and cat.say(1, 2, "a") + dan.say(3, 2, "a") == ""
    expect bob.ask("HOLD 3") == "OK" and dan.say(3, 3, "a") + ann.say(2, 2, "a") == ""
    expect bob.heard() == ["AUDIO 2 ordinary DAN 3 3 3 a"]
    expect bob.ask("HOLD") == "OK" and cat.say(1, 3, "a") == ""
    expect bob.heard() == ["AUDIO 3 ordinary CAT 1 1 3 a"] and bob.ask("HOLD") == "OK"
    expect bob.debrief("BOB") == [
      one_miss("BOB", from: "ANN", on: 2, call: 2, frame: 1, why: "priority by=CAT on=1"),
      one_miss("BOB", from: "DAN", on: 3, call: 3, frame: 1, why: "priority by=CAT on=1"),
      one_miss("BOB", from: "CAT", on: 1, call: 1, frame: 2, why: "hold by=ANN on=2"),
      one_miss("BOB", from: "DAN", on: 3, call: 3, frame: 2, why: "hold by=ANN on=2"),
      one_miss("BOB", from: "ANN", on: 2, call: 2, frame: 2, why: "hold by=DAN on=3"),
    ]
  })
}

test "a hold outlasts its listener's own call" {
  with_hub(() => {
    var ann = log_in("ANN"), bob = scanning("BOB", "1 2")
    ann.start(2, call: 1)
    expect bob.heard() == ["AUDIO 1 ordinary ANN 2 1 1 a"]
    expect bob.ask("HOLD 1") == "OK" and bob.ask("PRESS 1") == "OK 2" and ann.say(1, 2, "a") == ""
    expect bob.debrief("BOB")
      == [one_miss("BOB", from: "ANN", on: 2, call: 1, frame: 2, why: "talking")]
    expect bob.ask("RELEASE 2 0") == "OK" and ann.say(1, 3, "a") == ""
    expect bob.heard() == ["AUDIO 1 ordinary ANN 2 1 3 a"]
  })
}

test "a hold does nothing while its call isn't scanned, and then applies again" {
  (away, back) = each(("SPLIT 3", "JOIN 2 3"), ("SCAN 1", "SCAN 1 3"))
  with_hub(() => {
    var boss = instructor("BOSS"), ann = log_in("ANN"), cat = log_in("CAT")
    var bob = scanning("BOB", "1 2")
    expect boss.ask("JOIN 2 3") == "OK"
    ann.start(3, call: 1)
    cat.start(1, call: 2)
    expect bob.heard() == ["AUDIO 1 ordinary ANN 3 1 1 a", "AUDIO 2 ordinary CAT 1 2 1 a"]
    expect bob.ask("HOLD 1") == "OK" and cat.say(2, 2, "a") == ""
    expect bob.debrief("BOB")
      == [one_miss("BOB", from: "CAT", on: 1, call: 2, frame: 2, why: "hold by=ANN on=3")]

    by_scan = away.starts_with("SCAN")
    expect (if by_scan { bob.ask(away) } else { boss.ask(away) }) == "OK"
    expect cat.say(2, 3, "a") == "" and bob.heard() == ["AUDIO 2 ordinary CAT 1 2 3 a"]
    expect (if by_scan { bob.ask(back) } else { boss.ask(back) }) == "OK"
    expect ann.say(1, 2, "a") == "" and bob.heard() == ["AUDIO 3 ordinary ANN 3 1 2 a"]
  })
}

test "a hold ends when its listener logs out, or its call is stopped" {
  with_hub(() => {
    var boss = instructor("BOSS"), ann = log_in("ANN"), cat = log_in("CAT")
    var bob = scanning("BOB", "1 2"), eve = scanning("EVE", "1 2")
    ann.start(2, call: 1)
    for radio in [bob, eve] { expect radio.heard() == ["AUDIO 1 ordinary ANN 2 1 1 a"] }
    expect bob.ask("HOLD 1") == "OK"
    for command in ["HOLD 1", "BYE", "LOGIN EVE", "SCAN 1 2"] { expect eve.ask(command) == "OK" }
    cat.start(1, call: 2)
    expect eve.heard() == ["AUDIO 2 ordinary CAT 1 2 1 a"] and bob.heard().is_empty()

    expect boss.ask("STOP 1") == "OK" and cat.say(2, 2, "a") == ""
    for radio in [bob, eve] { expect radio.heard() == ["AUDIO 2 ordinary CAT 1 2 2 a"] }
    expect boss.debrief("*") == [
      one_miss("BOB", from: "CAT", on: 1, call: 2, frame: 1, why: "hold by=ANN on=2"),
      cut_off("BOB", from: "ANN", on: 2, call: 1, after: 1, cause: "stopped"),
      cut_off("EVE", from: "ANN", on: 2, call: 1, after: 1, cause: "stopped"),
    ]
  })
}

test "holds that race their call's release don't outlast it" {
  with_hub(() => {
    var ann = log_in("ANN"), cat = log_in("CAT")
    listeners = [scanning("BOB", "1 2"), scanning("EVE", "1 2")]
    ann.start(2, call: 1)
    for radio in listeners { expect radio.heard() == ["AUDIO 1 ordinary ANN 2 1 1 a"] }
    askers: List<(Radio, Text)> = [
      (ann, "RELEASE 1 1"),
      (listeners[0], "HOLD 1"),
      (listeners[1], "HOLD 1"),
    ]
    replies =
      simulate(only: [], () => tasks.map(askers, ((radio, command)) => radio.send("3 {command}")))
    expect replies[0] == "3 OK\n"
    for reply in replies[1..] {
      expect reply == "3 OK\n" or reply == "3 ERROR no-such-call\n"
    }

    cat.start(1, call: 2)
    for radio in listeners { expect radio.heard() == ["AUDIO 2 ordinary CAT 1 2 1 a"] }
  })
}
