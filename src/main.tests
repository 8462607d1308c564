// Scenes about main's own loop: how it stops, what it reads, when it sweeps, and its clock. Those
// on other subjects are in scenes/.
import server/scenarios { checkpoint, main_host, send_sigterm, wait }
import ./lines { cut_off }
import ./scenes/radios { exchange, greet, log_in, scanning, with_hub }

with scenarios

test "the hub stops at once when it's told to" {
  with_hub(() => {
    _ = greet("ann")
    since = checkpoint()
    send_sigterm()
    expect since.exit_codes() == [0] and checkpoint().at - since.at < 1000
  })
}

test "a silent speaker is cut off on time, even if the hub is never idle" {
  with_hub(() => {
    var ann = log_in("ANN"), bob = log_in("BOB"), number = 0
    expect ann.ask("PRESS 1") == "OK 1"
    deadline = Clock.monotonic() + 3s + 2 * sweep_interval
    expect bob.ask("PRESS 2") == "OK 2"
    while Clock.monotonic() < deadline {
      number += 1
      bob.say_all(2, [number])
    }

    expect ann.heard() == ["CUT 1 silence\n"]
  })
}

test "a datagram of 1,200 bytes is taken, and a longer one is dropped whole" {
  with_hub(() => {
    ann = log_in("ANN")
    expect exchange(ann.socket, "{ann.ticket} 2 BYE".pad_end(1201)) == ""
    expect exchange(ann.socket, "{ann.ticket} 2 PING".pad_end(1200)) == "2 OK\n"
  })
}

test "an emergency with no frames is in the debrief, at the time that it was cut off" {
  with_hub(() => {
    var ann = log_in("ANN"), bob = scanning("BOB", "1")
    asked = Clock.now()
    expect ann.ask("EMERGENCY 1") == "OK 1"
    granted = Clock.now()
    wait(4s)
    expect bob.debrief("BOB")
      == [cut_off("BOB", from: "ANN", on: 1, call: 1, after: 0, cause: "silence", kind: :emergency)]

    expect asked + 3s <= bob.first_line_time("BOB") <= granted + 3s + sweep_interval
  })
}

test "a call that's released while the hub is held up is heard, and leaves no line" {
  with_hub(() => {
    var ann = log_in("ANN"), bob = scanning("BOB", "1")
    expect ann.ask("PRESS 1") == "OK 1"
    main_host().pause(4s)
    ann.say_all(1, [1])
    expect ann.send("3 RELEASE 1 1") == ""
    wait(4s)
    expect ann.heard() == ["3 OK\n"]
    expect bob.heard() == ["AUDIO 1 ordinary ANN 1 1 1 a"]
    expect bob.debrief("BOB").is_empty()
  })
}

// With these, all that's sent fits in the 256 datagrams that a simulated socket holds.
type FrameGapMs = Int where 200 <= it <= 2500
type HoldUpMs = Int where 0 <= it <= 45_000

test "however long the hub is held up, only a radio that really goes quiet is dropped" (
  gap: FrameGapMs,
  hold_up: HoldUpMs,
) {
  with_hub(() => {
    var ann = log_in("ANN"), bob = scanning("BOB", "1"), received = List<Text>()
    expect ann.ask("PRESS 1") == "OK 1"
    main_host().pause(Duration.from_ms(hold_up))
    numbers = List.filled_by(hold_up / gap + 2, i => i + 1)
    for number in numbers {
      wait(Duration.from_ms(gap))
      ann.say_all(1, [number])
      if number % 10 == 0 {
        bob.number += 1
        received.push(exchange(bob.socket, "{bob.ticket} {bob.number} PING", limit: 20ms))
      }
    }

    wait(2s)
    expect ann.heard().is_empty()
    wait(1.5s)
    expect ann.heard() == ["CUT 1 silence\n"]
    received.extend(bob.heard())
    expect received.filter(datagram => datagram.starts_with("AUDIO"))
      == numbers.map(number => "AUDIO 1 ordinary ANN 1 1 {number} a")

    expect bob.debrief("BOB")
      == [cut_off("BOB", from: "ANN", on: 1, call: 1, after: numbers.size, cause: "silence")]
  })
}
