// How a mayday is opened, listed, answered and closed.
import tasks
import server/scenarios { main_host, move_clock, wait }
import ../lines { one_miss }
import ../replies { first_time_in, wait_in }
import ./radios { instructor, log_in, scanning, with_hub }

with scenarios

test "a granted emergency opens a mayday, which outlasts its call and its caller's login" {
  with_hub(() => {
    var ann = log_in("ANN"), bob = log_in("BOB")
    expect bob.ask("PRESS 2") == "OK 1" and bob.ask("RELEASE 1 0") == "OK"
    asked = Clock.now()
    expect ann.ask("EMERGENCY 3") == "OK 2"
    granted = Clock.now()
    expect bob.ask("EMERGENCY 3") == "ERROR channel-busy"
    wait(31s)
    expect bob.ask("MAYDAYS 0") == "ERROR not-logged-in" and bob.ask("LOGIN BOB") == "OK"
    expect bob.maydays() == ["OK end", "mayday=2 caller=ANN channel=3 answered=no"]
    expect asked.ms() <= first_time_in(bob.ask("MAYDAYS 0")).ms() <= granted.ms()
    expect bob.ask("MAYDAYS {"9".repeat(30)}") == "OK end"
  })
}

test "a channel holds 32 maydays, and a further emergency is still granted and heard" {
  with_hub(() => {
    var radios = List.filled_by(33, i => log_in("R{i + 1}")), bob = scanning("BOB", "1")
    for index in 0..32 { radios[index].open_mayday(1, call_id: index + 1) }
    expect radios[32].ask("EMERGENCY 1") == "OK 33" and radios[32].say(33, 1, "help") == ""
    expect bob.heard() == ["AUDIO 1 emergency R33 1 33 1 help"]
    expect bob.maydays(from: 31) == [
      "OK end",
      "mayday=31 caller=R31 channel=1 answered=no",
      "mayday=32 caller=R32 channel=1 answered=no",
    ]

    // A joined channel has room of its own.
    var boss = instructor("BOSS")
    expect radios[32].ask("RELEASE 33 1") == "OK" and boss.ask("JOIN 1 2") == "OK"
    radios[32].open_mayday(2, call_id: 34)
    expect bob.maydays(from: 33) == ["OK end", "mayday=34 caller=R33 channel=2 answered=no"]
  })
}

test "only an instructor's ALLCLEAR closes a mayday, and not while its caller is calling" {
  with_hub(() => {
    var boss = instructor("BOSS"), ann = log_in("ANN")
    expect ann.ask("EMERGENCY 1") == "OK 1" and boss.ask("ALLCLEAR 1") == "ERROR still-calling"
    expect boss.ask("STOP 1") == "OK" and ann.heard() == ["CUT 1 stopped\n"]
    expect boss.ask("CLEAR") == "OK" and ann.ask("BYE") == "OK"
    expect boss.maydays() == ["OK end", "mayday=1 caller=ANN channel=1 answered=no"]

    listed = boss.ask("MAYDAYS 0")
    expect ann.ask("LOGIN ANN") == "OK" and ann.ask("EMERGENCY 1") == "OK 2"
    expect boss.ask("MAYDAYS 0") == listed and boss.ask("ALLCLEAR 1") == "ERROR still-calling"
    huge = "9".repeat(30)
    for id in ["2", "0", huge] { expect boss.ask("ALLCLEAR {id}") == "ERROR no-such-mayday" }
    expect ann.ask("ALLCLEAR 1") == "ERROR not-instructor" and ann.ask("RELEASE 2 0") == "OK"
    for id in ["1", "99", huge] { expect ann.ask("ALLCLEAR {id}") == "ERROR not-instructor" }
    for command in ["ALLCLEAR", "ALLCLEAR -1", "ALLCLEAR 1 1", "MAYDAYS"] {
      expect boss.ask(command) == "ERROR bad-command"
    }

    expect boss.ask("MAYDAYS 0") == listed
    expect boss.ask("ALLCLEAR 1") == "OK" and boss.ask("ALLCLEAR 1") == "ERROR no-such-mayday"
    expect ann.ask("EMERGENCY 1") == "OK 3"
    expect boss.maydays() == ["OK end", "mayday=3 caller=ANN channel=1 answered=no"]
  })
}

test "a mayday can be closed during any call but its caller's emergency on its own channel" {
  (speaker, command) = each((0, "PRESS 1"), (0, "EMERGENCY 2"), (1, "EMERGENCY 1"))
  with_hub(() => {
    var boss = instructor("BOSS"), radios = [log_in("ANN"), log_in("BOB")]
    radios[0].open_mayday(1, call_id: 1)
    expect boss.ask("JOIN 1 2") == "OK" and radios[speaker].ask(command) == "OK 2"
    expect boss.ask("ALLCLEAR 1") == "OK" and radios[speaker].ask("RELEASE 2 0") == "OK"
  })
}

test "the maydays are listed five at a time, by number" {
  with_hub(() => {
    var boss = instructor("BOSS"), ann = log_in("ANN")
    for channel in 1..=7 { ann.open_mayday(channel, call_id: channel) }
    expect boss.ask("ALLCLEAR 2") == "OK"
    expect ann.maydays()
      == ["OK 7"] + [1, 3, 4, 5, 6].map(id => "mayday={id} caller=ANN channel={id} answered=no")
    expect ann.maydays(from: 7) == ["OK end", "mayday=7 caller=ANN channel=7 answered=no"]
    expect ann.maydays(from: 8) == ["OK end"]
  })
}

test "of two ALLCLEARs at once, one closes the mayday, and a repeat sends no second notice" {
  with_hub(() => {
    var ann = log_in("ANN")
    bob = scanning("BOB", "1 1")
    ann.open_mayday(1, call_id: 1)
    askers = [instructor("BOSS"), instructor()]
    replies = simulate(only: [], () => tasks.map(askers, radio => radio.send("2 ALLCLEAR 1")))
    expect replies.sorted() == ["2 ERROR no-such-mayday\n", "2 OK\n"]
    expect askers.map(radio => radio.send("2 ALLCLEAR 1")) == replies
    expect bob.heard() == ["ALLCLEAR 1 1\n"] and ann.heard().is_empty()
  })
}

test "a mayday is answered by the first ordinary frame that its caller is sent" {
  with_hub(() => {
    var ann = scanning("ANN", "3"), dan = log_in("DAN"), eve = log_in("EVE")
    ann.open_mayday(3, call_id: 1)
    expect ann.ask("PRESS 1") == "OK 2" and dan.ask("PRESS 3") == "OK 3"
    expect dan.say(3, 1, "d") == "" and ann.heard().is_empty()
    expect ann.debrief("ANN")
      == [one_miss("ANN", from: "DAN", on: 3, call: 3, frame: 1, why: "talking")]
    expect eve.maydays() == ["OK end", "mayday=1 caller=ANN channel=3 answered=no"]

    expect ann.ask("RELEASE 2 0") == "OK" and dan.say(3, 2, "d") == ""
    expect ann.heard() == ["AUDIO 1 ordinary DAN 3 3 2 d"]
    expect wait_in(eve.maydays()[1], "mayday=1 caller=ANN channel=3 answered=DAN") > 0

    listed = eve.ask("MAYDAYS 0")
    expect dan.ask("RELEASE 3 2") == "OK" and eve.ask("PRESS 3") == "OK 4"
    expect eve.say(4, 1, "e") == "" and ann.heard() == ["AUDIO 2 ordinary EVE 3 4 1 e"]
    expect eve.ask("MAYDAYS 0") == listed
    ann.open_mayday(3, call_id: 5)
    expect ann.ask("MAYDAYS 0").lines()[..2] == listed.lines()
    expect ann.maydays(from: 2) == ["OK end", "mayday=5 caller=ANN channel=3 answered=no"]
  })
}

test "an emergency after an answer opens a new mayday, which needs its own ALLCLEAR" {
  with_hub(() => {
    var boss = instructor("BOSS"), ann = scanning("ANN", "1")
    var cat = log_in("CAT"), dan = log_in("DAN")
    for call_id in 1..=2 { ann.open_mayday(1, call_id) }
    expect boss.maydays() == ["OK end", "mayday=1 caller=ANN channel=1 answered=no"]

    dan.start(1, call: 3)
    expect dan.ask("RELEASE 3 1") == "OK" and ann.heard() == ["AUDIO 1 ordinary DAN 1 3 1 a"]
    answered = boss.maydays()[1]
    expect wait_in(answered, "mayday=1 caller=ANN channel=1 answered=DAN") > 0
    unanswered = "mayday=4 caller=ANN channel=1 answered=no"
    expect ann.ask("EMERGENCY 1") == "OK 4" and boss.maydays() == ["OK end", answered, unanswered]

    for id in [1, 4] { expect boss.ask("ALLCLEAR {id}") == "ERROR still-calling" }
    expect ann.ask("RELEASE 4 0") == "OK" and boss.ask("ALLCLEAR 1") == "OK"
    expect boss.maydays() == ["OK end", unanswered]
    cat.start(1, call: 5)
    expect wait_in(boss.maydays()[1], "mayday=4 caller=ANN channel=1 answered=CAT") > 0
  })
}

test "one caller's answered maydays count toward the channel's 32" {
  with_hub(() => {
    var ann = scanning("ANN", "1"), dan = log_in("DAN")
    for round in 1..=32 {
      ann.open_mayday(1, call_id: 2 * round - 1)
      dan.start(1, call: 2 * round)
      expect dan.ask("RELEASE {2 * round} 1") == "OK" and ann.heard().size == 1
    }

    expect ann.ask("EMERGENCY 1") == "OK 65"
    listed = ann.maydays(from: 61)
    expect listed.size == 3 and listed[0] == "OK end"
    expect wait_in(listed[1], "mayday=61 caller=ANN channel=1 answered=DAN") > 0
    expect wait_in(listed[2], "mayday=63 caller=ANN channel=1 answered=DAN") > 0
  })
}

test "a call that began before a mayday is heard after a join, but doesn't answer it" {
  with_hub(() => {
    var boss = instructor("BOSS"), ann = scanning("ANN", "2"), cat = log_in("CAT")
    cat.start(1, call: 1)
    ann.open_mayday(2, call_id: 2)
    expect boss.ask("JOIN 1 2") == "OK" and cat.say(1, 2, "a") == ""
    expect ann.heard() == ["AUDIO 1 ordinary CAT 1 1 2 a"]
    expect boss.maydays() == ["OK end", "mayday=2 caller=ANN channel=2 answered=no"]

    expect cat.ask("RELEASE 1 2") == "OK"
    cat.start(1, call: 3)
    expect wait_in(boss.maydays()[1], "mayday=2 caller=ANN channel=2 answered=CAT") > 0
  })
}

test "a mayday's wait includes a hold-up, and not a change of the date" {
  with_hub(() => {
    var ann = scanning("ANN", "3"), dan = log_in("DAN")
    began = Clock.monotonic()
    ann.open_mayday(3, call_id: 1)
    main_host().pause(4s)
    wait(5s)
    move_clock(-1h)
    expect dan.ask("PRESS 3") == "OK 2" and dan.say(2, 1, "d") == ""
    waited = wait_in(dan.maydays()[1], "mayday=1 caller=ANN channel=3 answered=DAN")
    expect 5000 <= waited <= (Clock.monotonic() - began).ms()
  })
}

test "a caller who doesn't scan their mayday's channel has no answer until they do" {
  with_hub(() => {
    var ann = scanning("ANN", "2"), dan = log_in("DAN")
    ann.open_mayday(1, call_id: 1)
    dan.start(1, call: 2)
    expect ann.heard().is_empty() and ann.debrief("ANN").is_empty()
    expect dan.maydays() == ["OK end", "mayday=1 caller=ANN channel=1 answered=no"]

    expect ann.ask("SCAN 2 1") == "OK" and dan.say(2, 2, "a") == ""
    expect ann.heard() == ["AUDIO 1 ordinary DAN 1 2 2 a"]
    expect wait_in(dan.maydays()[1], "mayday=1 caller=ANN channel=1 answered=DAN") > 0
  })
}
