// Who waits for a reply after a call, and for how long.
import server/scenarios { wait }
import ../lines { cut_off, one_miss }
import ./radios { instructor, log_in, scanning, with_hub }

with scenarios

test "a listener lingers on the hub's own clock" {
  with_hub(() => {
    var ann = log_in("ANN"), bob = log_in("BOB")
    cat = scanning("CAT", "1 2")
    expect ann.ask("PRESS 1") == "OK 1" and bob.ask("PRESS 2") == "OK 2"
    expect ann.say(1, 1, "over") == "" and ann.ask("RELEASE 1 1") == "OK"
    wait(1.5s)
    expect bob.say(2, 1, "too soon") == ""
    wait(600ms)
    expect bob.say(2, 2, "now") == ""
    expect cat.heard() == ["AUDIO 1 ordinary ANN 1 1 1 over", "AUDIO 2 ordinary BOB 2 2 2 now"]
  })
}

test "a listener lingers after a call is stopped" {
  with_hub(() => {
    var boss = instructor("BOSS"), ann = log_in("ANN"), cat = log_in("CAT")
    var bob = scanning("BOB", "1 2")
    expect ann.ask("PRESS 1") == "OK 1" and cat.ask("PRESS 2") == "OK 2"
    expect ann.say(1, 1, "a") == "" and boss.ask("STOP 1") == "OK" and cat.say(2, 1, "c") == ""
    wait(2.5s)
    expect cat.say(2, 2, "c") == ""
    expect bob.heard() == ["AUDIO 1 ordinary ANN 1 1 1 a", "AUDIO 2 ordinary CAT 2 2 2 c"]
    expect bob.debrief("BOB") == [
      cut_off("BOB", from: "ANN", on: 1, call: 1, after: 1, cause: "stopped"),
      one_miss("BOB", from: "CAT", on: 2, call: 2, frame: 1, why: "lingering on=1"),
    ]
  })
}

test "a listener doesn't linger after a call that they had left for a held one" {
  misses_a_frame = each(true, false)
  with_hub(() => {
    var bob = scanning("BOB", "1 2"), ann = log_in("ANN"), cat = log_in("CAT"), dan = log_in("DAN")
    ann.start(2, call: 1)
    cat.start(1, call: 2)
    expect bob.heard() == ["AUDIO 1 ordinary ANN 2 1 1 a", "AUDIO 2 ordinary CAT 1 2 1 a"]
    expect bob.ask("HOLD 1") == "OK"
    if misses_a_frame {
      cat.say_all(2, [2])
      expect bob.debrief("BOB")
        == [one_miss("BOB", from: "CAT", on: 1, call: 2, frame: 2, why: "hold by=ANN on=2")]
    }

    expect cat.ask("RELEASE 2 1") == "OK" and ann.ask("RELEASE 1 1") == "OK"
    dan.start(2, call: 3)
    expect bob.heard() == ["AUDIO 3 ordinary DAN 2 3 1 a"]
  })
}

test "a listener who scans away from a call only lingers if they're back before it ends" {
  is_back_in_time = each(false, true)
  with_hub(() => {
    var bob = scanning("BOB", "1 2"), ann = log_in("ANN"), dan = log_in("DAN")
    ann.start(1, call: 1)
    expect bob.heard() == ["AUDIO 1 ordinary ANN 1 1 1 a"] and bob.ask("SCAN 2") == "OK"
    if is_back_in_time {
      expect bob.ask("SCAN 1 2") == "OK" and ann.ask("RELEASE 1 1") == "OK"
      dan.start(2, call: 2)
      expect bob.debrief("BOB")
        == [one_miss("BOB", from: "DAN", on: 2, call: 2, frame: 1, why: "lingering on=1")]
    } else {
      expect ann.ask("RELEASE 1 1") == "OK" and bob.ask("SCAN 1 2") == "OK"
      dan.start(2, call: 2)
      expect bob.heard() == ["AUDIO 2 ordinary DAN 2 2 1 a"]
    }
  })
}

test "a listener doesn't linger after a call that a split took from them" {
  with_hub(() => {
    var boss = instructor("BOSS"), bob = scanning("BOB", "1 2")
    var ann = log_in("ANN"), dan = log_in("DAN")
    expect boss.ask("JOIN 1 3") == "OK"
    ann.start(3, call: 1)
    expect bob.heard() == ["AUDIO 1 ordinary ANN 3 1 1 a"] and boss.ask("SPLIT 3") == "OK"
    expect ann.ask("RELEASE 1 1") == "OK" and boss.ask("JOIN 1 3") == "OK"
    dan.start(2, call: 2)
    expect bob.heard() == ["AUDIO 2 ordinary DAN 2 2 1 a"]
  })
}

test "a listener lingers after an emergency that ends just after their own call" {
  with_hub(() => {
    var bob = scanning("BOB", "1 2 3"), ann = log_in("ANN"), cat = log_in("CAT")
    expect bob.ask("PRESS 3") == "OK 1"
    ann.start(1, call: 2, command: "EMERGENCY")
    expect bob.heard() == ["AUDIO 1 emergency ANN 1 2 1 a"]
    expect bob.ask("RELEASE 1 0") == "OK" and ann.ask("RELEASE 2 1") == "OK"
    cat.start(2, call: 3)
    expect bob.heard().is_empty()
    expect bob.debrief("BOB")
      == [one_miss("BOB", from: "CAT", on: 2, call: 3, frame: 1, why: "lingering on=1")]
    wait(2.5s)
    expect cat.say(3, 2, "a") == "" and bob.heard() == ["AUDIO 2 ordinary CAT 2 3 2 a"]
  })
}

test "a listener doesn't linger after a call that they last heard in an earlier login" {
  with_hub(() => {
    var ann = log_in("ANN"), bob = scanning("BOB", "1 2"), dan = log_in("DAN")
    ann.start(1, call: 1)
    expect bob.heard() == ["AUDIO 1 ordinary ANN 1 1 1 a"]
    for command in ["BYE", "LOGIN BOB", "SCAN 1 2"] { expect bob.ask(command) == "OK" }
    expect ann.ask("RELEASE 1 1") == "OK"
    dan.start(2, call: 2)
    expect bob.heard() == ["AUDIO 2 ordinary DAN 2 2 1 a"]
  })
}
