// What listeners hear while a mayday raises a channel.
import server/scenarios { wait }
import ../lines { cut_off, one_miss }
import ../replies { wait_in }
import ./radios { instructor, log_in, scanning, with_hub }

with scenarios

test "a mayday's answer is heard over a higher channel, until the all-clear" {
  with_hub(() => {
    var ann = scanning("ANN", "1 3"), bob = scanning("BOB", "1 3")
    var boss = instructor("BOSS"), cat = log_in("CAT"), dan = log_in("DAN")
    expect cat.ask("PRESS 1") == "OK 1" and cat.say(1, 1, "c") == ""
    began = Clock.monotonic()
    expect ann.heard() == ["AUDIO 1 ordinary CAT 1 1 1 c"] and ann.ask("EMERGENCY 3") == "OK 2"
    expect ann.say(2, 1, "a") == "" and ann.ask("RELEASE 2 1") == "OK"
    expect bob.heard() == ["AUDIO 1 ordinary CAT 1 1 1 c", "AUDIO 2 emergency ANN 3 2 1 a"]
    expect bob.maydays() == ["OK end", "mayday=2 caller=ANN channel=3 answered=no"]

    cat.say_all(1, [2])
    wait(2.5s)
    expect cat.say(1, 3, "c") == "" and dan.ask("PRESS 3") == "OK 3"
    expect dan.say(3, 1, "d") + cat.say(1, 4, "c") == ""
    waited = wait_in(boss.maydays()[1], "mayday=2 caller=ANN channel=3 answered=DAN")
    expect 2500 <= waited <= (Clock.monotonic() - began).ms()

    expect boss.ask("ALLCLEAR 2") == "OK" and dan.say(3, 2, "d") + cat.say(1, 5, "c") == ""
    for (radio, turn) in [(ann, 1), (bob, 3)] {
      expect radio.heard() == [
        "AUDIO {turn} ordinary CAT 1 1 3 c",
        "AUDIO {turn + 1} ordinary DAN 3 3 1 d",
        "ALLCLEAR 2 3\n",
        "AUDIO {turn + 2} ordinary CAT 1 1 5 c",
      ]
    }

    expect [boss, cat, dan].all(radio => radio.heard().is_empty())
    for name in ["ANN", "BOB"] {
      expect boss.debrief(name) == [
        one_miss(name, from: "CAT", on: 1, call: 1, frame: 2, why: "lingering on=3"),
        one_miss(name, from: "CAT", on: 1, call: 1, frame: 4, why: "mayday by=DAN on=3"),
        one_miss(name, from: "DAN", on: 3, call: 3, frame: 2, why: "priority by=CAT on=1"),
      ]
    }

    expect bob.maydays() == ["OK end"]
  })
}

test "a listener's own order holds between raised channels, and an emergency comes first" {
  with_hub(() => {
    var boss = instructor("BOSS"), ann = log_in("ANN"), bob = scanning("BOB", "1 2 3 4")
    var cat = log_in("CAT"), dan = log_in("DAN"), eve = log_in("EVE")
    ann.open_mayday(3, call_id: 1)
    cat.open_mayday(2, call_id: 2)
    expect dan.ask("PRESS 3") == "OK 3" and eve.ask("PRESS 2") == "OK 4"
    expect dan.say(3, 1, "d") + eve.say(4, 1, "e") + dan.say(3, 2, "d") == ""
    expect boss.ask("EMERGENCY 4") == "OK 5" and boss.say(5, 1, "b") + eve.say(4, 2, "e") == ""
    expect bob.heard() == [
      "AUDIO 1 ordinary DAN 3 3 1 d",
      "AUDIO 2 ordinary EVE 2 4 1 e",
      "AUDIO 3 emergency BOSS 4 5 1 b",
    ]
    expect bob.debrief("BOB") == [
      one_miss("BOB", from: "DAN", on: 3, call: 3, frame: 2, why: "priority by=EVE on=2"),
      one_miss("BOB", from: "EVE", on: 2, call: 4, frame: 2, why: "emergency by=BOSS on=4"),
    ]
    expect bob.maydays() == [
      "OK end",
      "mayday=1 caller=ANN channel=3 answered=no",
      "mayday=2 caller=CAT channel=2 answered=no",
      "mayday=5 caller=BOSS channel=4 answered=no",
    ]
  })
}

test "a join raises a channel, and a split lowers it, at once" {
  with_hub(() => {
    var boss = instructor("BOSS"), ann = log_in("ANN"), bob = scanning("BOB", "1 2")
    var cat = log_in("CAT"), dan = log_in("DAN")
    eve = scanning("EVE", "2 3")
    ann.open_mayday(3, call_id: 1)
    expect cat.ask("PRESS 1") == "OK 2" and dan.ask("PRESS 2") == "OK 3"
    expect cat.say(2, 1, "c") + dan.say(3, 1, "d") == ""
    expect boss.ask("JOIN 2 3") == "OK" and dan.say(3, 2, "d") + cat.say(2, 2, "c") == ""
    expect boss.ask("SPLIT 3") == "OK" and cat.say(2, 3, "c") == ""
    expect boss.ask("JOIN 2 3") == "OK" and boss.ask("ALLCLEAR 1") == "OK"
    expect bob.heard() == [
      "AUDIO 1 ordinary CAT 1 2 1 c",
      "AUDIO 2 ordinary DAN 2 3 2 d",
      "AUDIO 3 ordinary CAT 1 2 3 c",
      "ALLCLEAR 1 3\n",
    ]
    expect eve.heard()
      == ["AUDIO 1 ordinary DAN 2 3 1 d", "AUDIO 1 ordinary DAN 2 3 2 d", "ALLCLEAR 1 3\n"]
    expect [boss, ann, cat, dan].all(radio => radio.heard().is_empty())
    expect bob.debrief("BOB") == [
      one_miss("BOB", from: "DAN", on: 2, call: 3, frame: 1, why: "priority by=CAT on=1"),
      one_miss("BOB", from: "CAT", on: 1, call: 2, frame: 2, why: "mayday by=DAN on=2"),
    ]
  })
}

test "neither an emergency nor its own caller answers a mayday, and each keeps its channel raised" {
  with_hub(() => {
    var ann = scanning("ANN", "3"), bob = scanning("BOB", "1 3"), cat = scanning("CAT", "3")
    var boss = instructor("BOSS"), dan = log_in("DAN")
    expect ann.ask("EMERGENCY 3") == "OK 1" and ann.say(1, 1, "a") == ""
    expect ann.ask("RELEASE 1 1") == "OK" and cat.heard() == ["AUDIO 1 emergency ANN 3 1 1 a"]
    expect cat.ask("EMERGENCY 3") == "OK 2" and cat.say(2, 1, "c") == ""
    expect cat.ask("RELEASE 2 1") == "OK" and ann.heard() == ["AUDIO 1 emergency CAT 3 2 1 c"]
    of_ann = "mayday=1 caller=ANN channel=3 answered=no"
    expect boss.maydays() == ["OK end", of_ann, "mayday=2 caller=CAT channel=3 answered=no"]

    expect ann.ask("PRESS 3") == "OK 3" and ann.say(3, 1, "a") == ""
    listed = boss.maydays()
    expect listed[1] == of_ann
    expect wait_in(listed[2], "mayday=2 caller=CAT channel=3 answered=ANN") > 0

    expect boss.ask("ALLCLEAR 2") == "OK" and dan.ask("PRESS 1") == "OK 4"
    expect dan.say(4, 1, "d") == "" and bob.heard().last() == "ALLCLEAR 2 3\n"
    expect bob.debrief("BOB")
      == [one_miss("BOB", from: "DAN", on: 1, call: 4, frame: 1, why: "mayday by=ANN on=3")]
  })
}

test "a caller hears their own mayday's answer over a higher raised channel, until the all-clear" {
  with_hub(() => {
    var ann = scanning("ANN", "1 2"), bob = scanning("BOB", "1 2")
    var boss = instructor("BOSS"), cat = log_in("CAT"), dan = log_in("DAN"), eve = log_in("EVE")
    eve.open_mayday(1, call_id: 1)
    ann.open_mayday(2, call_id: 2)
    cat.start(1, call: 3)
    dan.start(2, call: 4)
    cat.say_all(3, [2])
    expect ann.heard() == ["AUDIO 1 ordinary DAN 2 4 1 a"]
    expect bob.heard() == ["AUDIO 1 ordinary CAT 1 3 1 a", "AUDIO 1 ordinary CAT 1 3 2 a"]
    expect wait_in(boss.maydays()[2], "mayday=2 caller=ANN channel=2 answered=DAN") > 0

    expect boss.ask("ALLCLEAR 2") == "OK" and cat.say(3, 3, "a") == ""
    expect ann.heard() == ["ALLCLEAR 2 2\n", "AUDIO 2 ordinary CAT 1 3 3 a"]
    expect bob.heard() == ["ALLCLEAR 2 2\n", "AUDIO 1 ordinary CAT 1 3 3 a"]
    expect boss.debrief("*") == [
      one_miss("ANN", from: "CAT", on: 1, call: 3, frame: 1, why: "lingering on=2"),
      one_miss("BOB", from: "DAN", on: 2, call: 4, frame: 1, why: "priority by=CAT on=1"),
      one_miss("ANN", from: "CAT", on: 1, call: 3, frame: 2, why: "mayday by=DAN on=2"),
    ]
  })
}

test "a join makes a channel a caller's own, but their hold and an emergency still come first" {
  with_hub(() => {
    var ann = scanning("ANN", "1 2")
    var boss = instructor("BOSS"), cat = log_in("CAT"), dan = log_in("DAN"), eve = log_in("EVE")
    eve.open_mayday(1, call_id: 1)
    ann.open_mayday(3, call_id: 2)
    cat.start(1, call: 3)
    dan.start(2, call: 4)
    expect ann.heard() == ["AUDIO 1 ordinary CAT 1 3 1 a"]
    expect boss.ask("JOIN 2 3") == "OK" and dan.say(4, 2, "a") == ""
    expect ann.heard() == ["AUDIO 2 ordinary DAN 2 4 2 a"]
    expect wait_in(boss.maydays()[2], "mayday=2 caller=ANN channel=3 answered=DAN") > 0

    expect ann.ask("HOLD 3") == "OK" and dan.say(4, 3, "a") == "" and ann.ask("HOLD") == "OK"
    boss.start(1, call: 5, command: "EMERGENCY")
    expect dan.say(4, 4, "a") == "" and ann.heard() == ["AUDIO 3 emergency BOSS 1 5 1 a"]
    expect ann.debrief("ANN") == [
      one_miss("ANN", from: "DAN", on: 2, call: 4, frame: 1, why: "mayday by=CAT on=1"),
      one_miss("ANN", from: "DAN", on: 2, call: 4, frame: 3, why: "hold by=CAT on=1"),
      cut_off("ANN", from: "CAT", on: 1, call: 3, after: 1, cause: "emergency"),
      one_miss("ANN", from: "DAN", on: 2, call: 4, frame: 4, why: "emergency by=BOSS on=1"),
    ]
  })
}
