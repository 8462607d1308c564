// Tickets, call signs, repeated commands, TURNs across logins, and quotas.
import sim
import tasks
import server/scenarios { udp_connect_to, wait }
import ./radios { Radio, exchange, greet, log_in, scanning, with_hub }

with scenarios

test "a ticket only works from the address that it was given to" {
  with_hub(() => {
    ann = greet("ann")
    forger = greet("forger")
    expect exchange(forger.socket, "{ann.ticket} 1 LOGIN ANN") == "BAD-TICKET\n"
    expect exchange(ann.socket, "{ann.ticket} 1 LOGIN ANN") == "1 OK\n"
  })
}

test "someone who forges a speaker's address can't talk or give commands as them" {
  with_hub(() => {
    var ann = log_in("ANN")
    bob = scanning("BOB", "1")
    expect ann.ask("PRESS 1") == "OK 1"
    forger = Radio { socket: ann.socket, ticket: bob.ticket }
    for text in ["FRAME 1 1 forged", "9 RELEASE 1 0", "9 BYE"] {
      expect forger.send(text) == "BAD-TICKET\n"
    }

    expect ann.say(1, 1, "a") == "" and bob.heard() == ["AUDIO 1 ordinary ANN 1 1 1 a"]
    expect ann.ask("RELEASE 1 1") == "OK"
  })
}

test "an unproved address is never sent more than it sent" {
  with_hub(() => {
    udp_connect_to("victim", 8090)
    for text in ["HELLO priority-scan-radio/1", "0000000000000000 "] {
      expect 0 < exchange("victim", text).size <= text.size
    }

    for text in ["HELLO", "0 1 PING", "TICKET 0123456789abcdef\n", "BAD-TICKET\n", " "] {
      expect exchange("victim", text) == ""
    }
  })
}

test "a call sign has one owner, until they say goodbye" {
  with_hub(() => {
    var ann = log_in("ANN"), other = greet("other")
    expect other.ask("PING") == "ERROR not-logged-in"
    expect other.ask("LOGIN ann") == "ERROR call-sign-taken"
    expect ann.ask("LOGIN BOB") == "ERROR already-logged-in"
    expect ann.ask("DANCE") == "ERROR bad-command"
    expect ann.ask("BYE") == "OK"
    expect other.ask("LOGIN ann") == "OK"
  })
}

test "of radios that want a call sign at once, one gets it" {
  with_hub(() => {
    radios = List.filled_by(3, i => greet("radio-{i}"))
    replies = simulate(only: [], () => tasks.map(radios, radio => radio.send("1 LOGIN ANN")))
    expect replies.sorted() == ["1 ERROR call-sign-taken\n", "1 ERROR call-sign-taken\n", "1 OK\n"]
  })
}

test "a repeated command gets the same reply, and a late one does nothing" {
  with_hub(() => {
    ann = greet("ann")
    expect ann.send("1 LOGIN ANN") == "1 OK\n"
    expect ann.send("1 LOGIN ANN") == "1 OK\n"
    expect ann.send("1 BYE") == "1 ERROR stale 1\n"
    expect ann.send("5 BYE") == "5 OK\n"
    expect ann.send("5 BYE") == "5 OK\n"
    expect ann.send("1 LOGIN ANN") == "1 ERROR stale 5\n"
    expect ann.send("6 PING") == "6 ERROR not-logged-in\n"
  })
}

test "a radio is logged out after 30 quiet seconds" {
  with_hub(() => {
    var ann = log_in("ANN"), bob = log_in("BOB")
    wait(29s)
    expect bob.ask("PING") == "OK"
    wait(2s)
    expect bob.ask("PING") == "OK"
    expect ann.ask("PING") == "ERROR not-logged-in"
    expect ann.ask("LOGIN ANN") == "OK"
  })
}

test "an emergency after a new login has a higher TURN than the calls before it" {
  (name, times_out) = each(("BOB", false), ("EVE", false), ("BOB", true))
  with_hub(() => {
    var ann = log_in("ANN"), bob = scanning("BOB", "1")
    for call in 1..=4 {
      expect ann.ask("PRESS 1") == "OK {call}" and ann.say(call, 1, "a") == ""
      expect bob.turn_of("ordinary ANN 1 {call} 1 a") == call
      expect ann.ask("RELEASE {call} 1") == "OK"
    }

    if times_out {
      for _ in 0..2 {
        wait(16s)
        expect ann.ask("PING") == "OK"
      }
    } else {
      expect bob.ask("BYE") == "OK"
    }

    expect bob.ask("LOGIN {name}") == "OK" and bob.ask("SCAN 1") == "OK"
    expect ann.ask("EMERGENCY 1") == "OK 5" and ann.say(5, 1, "help") == ""
    expect bob.turn_of("emergency ANN 1 5 1 help") > 4
  })
}

test "a call that carries on through a new login gets one higher TURN" {
  with_hub(() => {
    var ann = log_in("ANN"), bob = scanning("BOB", "1")
    expect ann.ask("PRESS 1") == "OK 1"
    for number in 1..=3 {
      expect ann.say(1, number, "a") == "" and bob.turn_of("ordinary ANN 1 1 {number} a") == 1
    }

    for command in ["BYE", "LOGIN BOB", "SCAN 1"] { expect bob.ask(command) == "OK" }
    ann.say_all(1, [4])
    turn = bob.turn_of("ordinary ANN 1 1 4 a")
    ann.say_all(1, [5])
    expect turn > 1 and bob.turn_of("ordinary ANN 1 1 5 a") == turn
  })
}

test "one address gets 64 places, and an idle one comes free" {
  with_hub(() => {
    var radios = List.filled_by(64, i => log_in("R{i}")), late = greet("late")
    expect late.ask("LOGIN LATE") == "ERROR hub-full"
    expect radios[0].ask("PING") == "OK"
    wait(31s)
    expect late.ask("LOGIN LATE") == "OK"
  })
}

test "a radio that floods the hub is held to its pace, and others aren't" {
  sim.set_max_delay(0ms)  // Otherwise the fake network is too slow to carry a flood.
  with_hub(() => {
    var flooder = log_in("FLOOD"), ann = log_in("ANN")
    began = Clock.monotonic()
    var replied = 0, dropped = 0
    for _ in 0..2000 {
      allowed = 400 + (Clock.monotonic() - began).ms() * 200 / 1000
      if exchange(flooder.socket, "{flooder.ticket} 2 PING", limit: 1ms) == "2 OK\n" {
        replied += 1
      } else {
        dropped += 1
        expect allowed - 2 <= replied <= allowed
      }
    }

    expect dropped > 0
    expect ann.ask("PING") == "OK"
    wait(1s)
    expect flooder.ask("PING") == "OK"
  })
}

test "a listener who times out during a call gets no notice, and no line for the rest of it" {
  with_hub(() => {
    var ann = log_in("ANN"), bob = scanning("BOB", "1")
    first_frame_at = Clock.monotonic() + 1s
    expect ann.ask("PRESS 1") == "OK 1"
    for number in 1..=18 {
      wait(first_frame_at + 2s * (number - 1) - Clock.monotonic())
      ann.say_all(1, [number])
    }

    expect bob.heard() == List.filled_by(15, i => "AUDIO 1 ordinary ANN 1 1 {i + 1} a")
    expect bob.ask("PING") == "ERROR not-logged-in" and bob.ask("LOGIN BOB") == "OK"
    expect bob.ask("DEBRIEF BOB 0") == "OK end complete"
  })
}

test "a radio that says BYE keeps its place for 30 seconds" {
  with_hub(() => {
    // These act together, since taking turns would use up much of the 30 seconds.
    others = tasks.map_index(63, i => log_in("R{i}"))
    var leaver = log_in("LEAVER"), late = greet("late")
    expect leaver.ask("BYE") == "OK"
    expect late.ask("LOGIN LATE") == "ERROR hub-full" and late.say(1, 1, "a") == "CUT 1 ended\n"
    wait(16s)
    expect tasks.map(others, radio => radio.send("2 PING")).all(reply => reply == "2 OK\n")
    expect late.ask("LOGIN LATE") == "ERROR hub-full"
    wait(15s)
    expect late.ask("LOGIN LATE") == "OK"
  })
}
