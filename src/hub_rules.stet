// What the hub's methods do to its listeners, and what they report, for the claims. It uses none of
// the hub's code.
import ./call_signs { CallSign }
import ./fairness { linger_after, scans }
import ./floors { Call, Cause, Floors }
import ./hub { Hub }
import ./reports { Cut, Loss }
import ./scanners { Given }

pub spec fn is_past(floors: Floors, frame: Given) -> Bool {
  frame.call_id <= floors.last_id and every _, call in floors.calls {
    call.id != frame.call_id or frame.number <= call.last_frame
  }
}

// Whoever stays keeps their turn, and whoever comes later starts no lower than anyone who has left.
pub spec fn keeps_turns(before: Hub, after: Hub) -> Bool {
  after.login_turn >= before.login_turn
    and (every name, was in before.scanners {
      after.scanners.has(name) or was.turn <= after.login_turn
    })
    and every name, scanner in after.scanners {
      if before.scanners.get(name) is some(was) {
        scanner.turn == was.turn and scanner.last_call_id == was.last_call_id
      } else {
        scanner.turn >= before.login_turn and scanner.last_call_id is none
      }
    }
}

pub spec fn has_call(floors: Floors, id: Int) -> Bool {
  any _, call in floors.calls { call.id == id }
}

// Whoever stays keeps their hold for as long as its call lasts, and whoever comes has none.
pub spec fn keeps_holds(before: Hub, after: Hub) -> Bool {
  every name, scanner in after.scanners {
    scanner.held_id
      == if before.scanners.get(name)?.held_id is some(id) and has_call(after.floors, id) {
        id
      } else {
        none
      }
  }
}

pub spec fn starts_lingers(before: Hub, after: Hub, now: MonotonicTime) -> Bool {
  every name, scanner in after.scanners {
    before.scanners.get(name) is some(was)
      and scanner.linger == linger_after(
        was,
        name,
        before.floors,
        before.raised,
        now,
        call => not after.floors.has(call),
      )
  }
}

pub spec fn is_listener(hub: Hub, name: CallSign, call: Call) -> Bool {
  name != call.speaker
    and hub.scanners.get(name) is some(scanner)
    and scans(scanner.channels, hub.floors.joins, call)
}

pub spec fn has_no_repeats(names: [CallSign]) -> Bool {
  every i in 0..names.size {
    every j in 0..i { names[i] != names[j] }
  }
}

// Each call that's gone is among the cuts once, as it last was and with those who were scanning it.
// No other call is.
pub spec fn reports_cuts(before: Hub, after: Floors, cuts: [Cut], cause: Cause) -> Bool {
  (every _, call in before.floors.calls {
    cuts.count(cut => cut.call == call) == if after.has(call) { 0 } else { 1 }
  })
    and every cut in cuts {
      cut.cause == cause and before.floors.has(cut.call) and every name: CallSign {
        cut.listeners.has(name) == is_listener(before, name, cut.call)
      }
    }
}

// Every frame after the call's last, up to `last_sent`, is lost to each of its listeners.
pub spec fn reports_loss(before: Hub, call: Call, last_sent: Int, report: Loss?) -> Bool {
  loss = report else return last_sent <= call.last_frame
  loss.call == call
    and loss.frames.first == call.last_frame + 1
    and loss.frames.last == last_sent
    and has_no_repeats(loss.listeners)
    and every name: CallSign { loss.listeners.has(name) == is_listener(before, name, call) }
}
