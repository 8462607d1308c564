// Who gets the floor, and which frames are relayed to whom.
import tasks
import server/scenarios { wait, write_bytes }
import ../lines { one_miss }
import ./radios { greet, log_in, scanning, with_hub }

with scenarios

test "a channel has one speaker, and a speaker has one channel" {
  with_hub(() => {
    var ann = log_in("ANN"), bob = log_in("BOB")
    expect ann.ask("PRESS 1") == "OK 1"
    expect ann.ask("PRESS 2") == "ERROR already-talking"
    expect bob.ask("PRESS 1") == "ERROR channel-busy"
    expect bob.ask("RELEASE 1 0") == "ERROR not-talking"
    expect ann.ask("RELEASE 7 0") == "ERROR not-talking"
    expect ann.ask("RELEASE 1 0") == "OK"
    expect bob.ask("PRESS 1") == "OK 2"
    expect bob.ask("BYE") == "OK"
    expect ann.ask("PRESS 1") == "OK 3"
    for channel in ["0", "256", "-1", "one"] {
      expect ann.ask("PRESS {channel}") == "ERROR bad-command"
    }
  })
}

test "of speakers who press at once, one gets the channel" {
  with_hub(() => {
    radios = ["ANN", "BOB", "CAT"].map(name => log_in(name))
    replies = simulate(only: [], () => tasks.map(radios, radio => radio.send("2 PRESS 1")))
    expect replies.sorted() == ["2 ERROR channel-busy\n", "2 ERROR channel-busy\n", "2 OK 1\n"]
  })
}

test "a speaker who sends nothing for three seconds is cut off" {
  with_hub(() => {
    var ann = log_in("ANN"), bob = log_in("BOB")
    expect ann.ask("PRESS 1") == "OK 1"
    wait(2.5s)
    expect bob.ask("PRESS 1") == "ERROR channel-busy"
    expect ann.receive() == "CUT 1 silence\n"
    expect bob.ask("PRESS 1") == "OK 2"
  })
}

test "each listener hears the channel that's highest in their own list" {
  with_hub(() => {
    var ann = scanning("ANN", "1 2"), bob = scanning("BOB", "1 2")
    cat = scanning("CAT", "1 2")
    dan = scanning("DAN", "2 1")
    eve = scanning("EVE", "3")
    expect ann.ask("PRESS 1") == "OK 1" and bob.ask("PRESS 2") == "OK 2"
    expect bob.say(2, 1, "b1") == "" and ann.say(1, 1, "a1") == ""
    expect bob.say(2, 2, "b2") == "" and ann.say(1, 2, "a2") == ""
    expect cat.heard() == [
      "AUDIO 1 ordinary BOB 2 2 1 b1",
      "AUDIO 2 ordinary ANN 1 1 1 a1",
      "AUDIO 2 ordinary ANN 1 1 2 a2",
    ]
    expect dan.heard() == ["AUDIO 1 ordinary BOB 2 2 1 b1", "AUDIO 1 ordinary BOB 2 2 2 b2"]
    expect [ann, bob, eve].all(radio => radio.heard().is_empty())
  })
}

test "a repeated or late frame is dropped, and one without the floor is refused" {
  with_hub(() => {
    var ann = log_in("ANN")
    bob = scanning("BOB", "1")
    expect ann.ask("PRESS 1") == "OK 1"
    for number in [0, 1, 1, 3, 2, 3] { expect ann.say(1, number, "a") == "" }
    expect bob.heard() == ["AUDIO 1 ordinary ANN 1 1 1 a", "AUDIO 1 ordinary ANN 1 1 3 a"]

    expect bob.say(1, 4, "b") == "CUT 1 ended\n"
    expect greet("stranger").say(1, 4, "s") == "CUT 1 ended\n"
    expect ann.ask("RELEASE 1 3") == "OK" and ann.ask("PRESS 1") == "OK 2"
    expect ann.say(1, 4, "a") == "CUT 1 ended\n"
    expect bob.heard().is_empty()
  })
}

test "frames keep a call going" {
  with_hub(() => {
    var ann = log_in("ANN")
    expect ann.ask("PRESS 1") == "OK 1"
    for number in 1..=20 {
      wait(2s)
      expect ann.say(1, number, "a") == ""
    }

    expect ann.ask("RELEASE 1 20") == "OK"
  })
}

test "audio is any 1,024 bytes, and passes through unchanged" {
  with_hub(() => {
    var ann = log_in("ANN")
    bob = scanning("BOB", "1")
    audio = List.filled_by(1024, i => u8.wrap(i + 11))
    expect ann.ask("PRESS 1") == "OK 1"
    _ = write_bytes(ann.socket, concat(["{ann.ticket} FRAME 1 1 ", audio]), 20ms)
    expect write_bytes(bob.socket, [], 20ms).bytes()
      == concat(["AUDIO 1 ordinary ANN 1 1 1 ", audio])
    expect ann.say(1, 2, "a".repeat(1025)) == "" and bob.heard().is_empty()
  })
}

test "a scan list has up to 32 channels, and a bad one changes nothing" {
  with_hub(() => {
    var ann = log_in("ANN"), bob = scanning("BOB", "2 ".repeat(31) + "1")
    expect bob.ask("SCAN {"2 ".repeat(33)}") == "ERROR bad-command"
    expect bob.ask("SCAN 2 256") == "ERROR bad-command"
    expect ann.ask("PRESS 1") == "OK 1" and ann.say(1, 1, "a") == ""
    expect bob.heard().size == 1
    expect bob.ask("SCAN") == "OK" and ann.say(1, 2, "a") == ""
    expect bob.heard().is_empty()
  })
}

test "an emergency cuts off an ordinary speaker, who then hears it" {
  with_hub(() => {
    var ann = scanning("ANN", "1"), bob = log_in("BOB")
    expect ann.ask("PRESS 1") == "OK 1" and bob.ask("EMERGENCY 1") == "OK 2"
    expect ann.receive() == "CUT 1 emergency\n"
    expect ann.say(1, 1, "chat") == "CUT 1 ended\n"
    expect bob.say(2, 1, "help") == ""
    expect ann.heard() == ["AUDIO 1 emergency BOB 1 2 1 help"]
    expect ann.ask("PRESS 1") == "ERROR channel-busy"
    expect ann.ask("EMERGENCY 1") == "ERROR channel-busy"
  })
}

test "a frame that's too long counts as lost, and one with no audio is relayed" {
  with_hub(() => {
    var ann = log_in("ANN"), bob = scanning("BOB", "1")
    expect ann.ask("PRESS 1") == "OK 1"
    expect ann.say(1, 1, "a".repeat(1025)) == "" and ann.say(1, 2, "") == ""
    expect bob.heard() == ["AUDIO 1 ordinary ANN 1 1 2 "]
    expect bob.debrief("BOB")
      == [one_miss("BOB", from: "ANN", on: 1, call: 1, frame: 1, why: "lost")]
  })
}
