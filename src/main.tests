// These tests run the real main on a simulated network and clock.
import server/scenarios { checkpoint, main_host, send_sigterm, wait }
import ./lines { cut_off, one_miss }
import ./scenes/radios { exchange, greet, instructor, log_in, scanning, with_hub }

with scenarios

test "the hub stops at once when it's told to" {
  with_hub(() => {
    _ = greet("ann")
    since = checkpoint()
    send_sigterm()
    expect since.exit_codes() == [0] and checkpoint().at - since.at < 1000
  })
}

test "a silent speaker is cut off on time, even if the hub is never idle" {
  with_hub(() => {
    var ann = log_in("ANN"), bob = log_in("BOB"), number = 0
    expect ann.ask("PRESS 1") == "OK 1"
    deadline = Clock.monotonic() + 3s + 2 * sweep_interval
    expect bob.ask("PRESS 2") == "OK 2"
    while Clock.monotonic() < deadline {
      number += 1
      bob.say_all(2, [number])
    }

    expect ann.heard() == ["CUT 1 silence\n"]
  })
}

test "a datagram of 1,200 bytes is taken, and a longer one is dropped whole" {
  with_hub(() => {
    ann = log_in("ANN")
    expect exchange(ann.socket, "{ann.ticket} 2 BYE".pad_end(1201)) == ""
    expect exchange(ann.socket, "{ann.ticket} 2 PING".pad_end(1200)) == "2 OK\n"
  })
}

test "a listener lingers on the hub's own clock" {
  with_hub(() => {
    var ann = log_in("ANN"), bob = log_in("BOB")
    cat = scanning("CAT", "1 2")
    expect ann.ask("PRESS 1") == "OK 1" and bob.ask("PRESS 2") == "OK 2"
    expect ann.say(1, 1, "over") == "" and ann.ask("RELEASE 1 1") == "OK"
    wait(1.5s)
    expect bob.say(2, 1, "too soon") == ""
    wait(600ms)
    expect bob.say(2, 2, "now") == ""
    expect cat.heard() == ["AUDIO 1 ordinary ANN 1 1 1 over", "AUDIO 2 ordinary BOB 2 2 2 now"]
  })
}

test "an emergency with no frames is in the debrief, at the time that it was cut off" {
  with_hub(() => {
    var ann = log_in("ANN"), bob = scanning("BOB", "1")
    asked = Clock.now()
    expect ann.ask("EMERGENCY 1") == "OK 1"
    answered = Clock.now()
    wait(4s)
    expect bob.debrief("BOB")
      == [cut_off("BOB", from: "ANN", on: 1, call: 1, after: 0, cause: "silence", kind: :emergency)]

    expect asked + 3s <= bob.first_line_time("BOB") <= answered + 3s + sweep_interval
  })
}

test "a listener lingers after a call is stopped" {
  with_hub(() => {
    var boss = instructor("BOSS"), ann = log_in("ANN"), cat = log_in("CAT")
    var bob = scanning("BOB", "1 2")
    expect ann.ask("PRESS 1") == "OK 1" and cat.ask("PRESS 2") == "OK 2"
    expect ann.say(1, 1, "a") == "" and boss.ask("STOP 1") == "OK" and cat.say(2, 1, "c") == ""
    wait(2.5s)
    expect cat.say(2, 2, "c") == ""
    expect bob.heard() == ["AUDIO 1 ordinary ANN 1 1 1 a", "AUDIO 2 ordinary CAT 2 2 2 c"]
    expect bob.debrief("BOB") == [
      cut_off("BOB", from: "ANN", on: 1, call: 1, after: 1, cause: "stopped"),
      one_miss("BOB", from: "CAT", on: 2, call: 2, frame: 1, why: "lingering on=1"),
    ]
  })
}

test "a listener doesn't linger after a call that they had left for a held one" {
  misses_a_frame = each(true, false)
  with_hub(() => {
    var bob = scanning("BOB", "1 2"), ann = log_in("ANN"), cat = log_in("CAT"), dan = log_in("DAN")
    ann.start(2, call: 1)
    cat.start(1, call: 2)
    expect bob.heard() == ["AUDIO 1 ordinary ANN 2 1 1 a", "AUDIO 2 ordinary CAT 1 2 1 a"]
    expect bob.ask("HOLD 1") == "OK"
    if misses_a_frame {
      cat.say_all(2, [2])
      expect bob.debrief("BOB")
        == [one_miss("BOB", from: "CAT", on: 1, call: 2, frame: 2, why: "hold by=ANN on=2")]
    }

    expect cat.ask("RELEASE 2 1") == "OK" and ann.ask("RELEASE 1 1") == "OK"
    dan.start(2, call: 3)
    expect bob.heard() == ["AUDIO 3 ordinary DAN 2 3 1 a"]
  })
}

test "a listener who scans away from a call only lingers if they're back before it ends" {
  is_back_in_time = each(false, true)
  with_hub(() => {
    var bob = scanning("BOB", "1 2"), ann = log_in("ANN"), dan = log_in("DAN")
    ann.start(1, call: 1)
    expect bob.heard() == ["AUDIO 1 ordinary ANN 1 1 1 a"] and bob.ask("SCAN 2") == "OK"
    if is_back_in_time {
      expect bob.ask("SCAN 1 2") == "OK" and ann.ask("RELEASE 1 1") == "OK"
      dan.start(2, call: 2)
      expect bob.debrief("BOB")
        == [one_miss("BOB", from: "DAN", on: 2, call: 2, frame: 1, why: "lingering on=1")]
    } else {
      expect ann.ask("RELEASE 1 1") == "OK" and bob.ask("SCAN 1 2") == "OK"
      dan.start(2, call: 2)
      expect bob.heard() == ["AUDIO 2 ordinary DAN 2 2 1 a"]
    }
  })
}

test "a listener doesn't linger after a call that a split took from them" {
  with_hub(() => {
    var boss = instructor("BOSS"), bob = scanning("BOB", "1 2")
    var ann = log_in("ANN"), dan = log_in("DAN")
    expect boss.ask("JOIN 1 3") == "OK"
    ann.start(3, call: 1)
    expect bob.heard() == ["AUDIO 1 ordinary ANN 3 1 1 a"] and boss.ask("SPLIT 3") == "OK"
    expect ann.ask("RELEASE 1 1") == "OK" and boss.ask("JOIN 1 3") == "OK"
    dan.start(2, call: 2)
    expect bob.heard() == ["AUDIO 2 ordinary DAN 2 2 1 a"]
  })
}

test "a listener lingers after an emergency that ends just after their own call" {
  with_hub(() => {
    var bob = scanning("BOB", "1 2 3"), ann = log_in("ANN"), cat = log_in("CAT")
    expect bob.ask("PRESS 3") == "OK 1"
    ann.start(1, call: 2, command: "EMERGENCY")
    expect bob.heard() == ["AUDIO 1 emergency ANN 1 2 1 a"]
    expect bob.ask("RELEASE 1 0") == "OK" and ann.ask("RELEASE 2 1") == "OK"
    cat.start(2, call: 3)
    expect bob.heard().is_empty()
    expect bob.debrief("BOB")
      == [one_miss("BOB", from: "CAT", on: 2, call: 3, frame: 1, why: "lingering on=1")]
    wait(2.5s)
    expect cat.say(3, 2, "a") == "" and bob.heard() == ["AUDIO 2 ordinary CAT 2 3 2 a"]
  })
}

test "a call that's released while the hub is held up is heard, and leaves no line" {
  with_hub(() => {
    var ann = log_in("ANN"), bob = scanning("BOB", "1")
    expect ann.ask("PRESS 1") == "OK 1"
    main_host().pause(4s)
    ann.say_all(1, [1])
    expect ann.send("3 RELEASE 1 1") == ""
    wait(4s)
    expect ann.heard() == ["3 OK\n"]
    expect bob.heard() == ["AUDIO 1 ordinary ANN 1 1 1 a"]
    expect bob.debrief("BOB").is_empty()
  })
}

// With these, all that's sent fits in the 256 datagrams that a simulated socket holds.
type FrameGapMs = Int where 200 <= it <= 2500
type HoldUpMs = Int where 0 <= it <= 45_000

test "however long the hub is held up, only a radio that really goes quiet is dropped" (
  gap: FrameGapMs,
  hold_up: HoldUpMs,
) {
  with_hub(() => {
    var ann = log_in("ANN"), bob = scanning("BOB", "1"), received = List<Text>()
    expect ann.ask("PRESS 1") == "OK 1"
    main_host().pause(Duration.from_ms(hold_up))
    numbers = List.filled_by(hold_up / gap + 2, i => i + 1)
    for number in numbers {
      wait(Duration.from_ms(gap))
      ann.say_all(1, [number])
      if number % 10 == 0 {
        bob.number += 1
        received.push(exchange(bob.socket, "{bob.ticket} {bob.number} PING", limit: 20ms))
      }
    }

    wait(2s)
    expect ann.heard().is_empty()
    wait(1.5s)
    expect ann.heard() == ["CUT 1 silence\n"]
    received.extend(bob.heard())
    expect received.filter(datagram => datagram.starts_with("AUDIO"))
      == numbers.map(number => "AUDIO 1 ordinary ANN 1 1 {number} a")

    expect bob.debrief("BOB")
      == [cut_off("BOB", from: "ANN", on: 1, call: 1, after: numbers.size, cause: "silence")]
  })
}
