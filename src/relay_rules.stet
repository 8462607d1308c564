// What relaying one frame does, for the claims. It uses none of the code that relays it.
import ./call_signs { CallSign }
import ./fairness { is_fair }
import ./floors { Call, Floors }
import ./hub { Hub }
import ./hub_rules { is_listener, reports_loss }
import ./mayday_rules { has_mayday, has_own_mayday }
import ./maydays { Maydays }
import ./reports { Relay }
import ./scanners { has_heard }

// Whether the speaker has this call, and the frame is later than its last.
pub spec fn is_new_frame(floors: Floors, speaker: CallSign, call_id: Int, number: u32) -> Bool {
  floors.call_by(speaker) is some(current) and current.id == call_id and number > current.last_frame
}

// The frame becomes its call's last and keeps it from going silent, and any that it skipped are
// reported as lost. No other call changes.
pub spec fn advances_call(
  before: Hub,
  after: Floors,
  speaker: CallSign,
  number: u32,
  relay: Relay,
  now: MonotonicTime,
) -> Bool {
  was = before.floors.call_by(speaker) else return false
  relay.call == Call { ..was, last_frame: number, last_active: now }
    and after.call_by(speaker) == relay.call
    and reports_loss(before, was, number - 1, relay.loss)
    and (every _, call in before.floors.calls { call.speaker == speaker or after.has(call) })
    and every _, call in after.calls { call.speaker == speaker or before.floors.has(call) }
}

// Each of the call's listeners either hears the frame or has a true reason, and nobody else does.
pub spec fn gives_fair_outcomes(before: Hub, after: Hub, relay: Relay, now: MonotonicTime) -> Bool {
  (every name: CallSign {
    relay.outcomes.has(name) == is_listener(before, name, relay.call)
  })
    and every name, outcome in relay.outcomes {
      before.scanners.get(name) is some(scanner)
        and is_fair(outcome, scanner, name, after.floors, after.raised, relay.call, now)
    }
}

// Hearing a frame ends a linger, and goes in the listener's record with the turn that they're told.
// Missing one changes nothing.
pub spec fn records_hearing(before: Hub, after: Hub, relay: Relay) -> Bool {
  every name, scanner in after.scanners {
    before.scanners.get(name) is some(was)
      and if relay.outcomes.get(name) is some(:heard(turn)) {
        has_heard(was, scanner, relay.call) and scanner.turn == turn
      } else {
        scanner == was
      }
  }
}

// While a mayday is open, no call or linger on a channel without one gets in the way of a frame
// there, unless it's an emergency or the listener's own call.
pub spec fn puts_maydays_first(maydays: Maydays, floors: Floors, relay: Relay) -> Bool {
  if has_mayday(maydays, floors.joins, relay.call.channel) {
    every _, outcome in relay.outcomes {
      if outcome is :missed(:outranked(_, on, :ordinary) | :mayday(_, on) | :lingering(on)) {
        has_mayday(maydays, floors.joins, on)
      } else if outcome is :missed(:hold(_, on)) {
        floors.call_on(on)?.kind == :emergency or has_mayday(maydays, floors.joins, on)
      }
    }
  }
}

// A mayday's caller doesn't miss a frame on its channel for an ordinary call or a linger on one
// that isn't their own, unless they hold that call.
pub spec fn puts_own_maydays_first(before: Hub, after: Floors, relay: Relay) -> Bool {
  every name, outcome in relay.outcomes {
    if has_own_mayday(before.maydays, name, after.joins, relay.call.channel) {
      if outcome is :missed(:outranked(_, on, :ordinary) | :mayday(_, on) | :lingering(on)) {
        has_own_mayday(before.maydays, name, after.joins, on)
      } else if outcome is :missed(:hold(_, on)) {
        after.call_on(on) is some(held) and before.scanners.get(name)?.held_id == held.id
      }
    }
  }
}
