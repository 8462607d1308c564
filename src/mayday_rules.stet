// What may happen to the open maydays, for the claims. It uses none of the code that changes them.
import ./call_signs { CallSign }
import ./channels { Channel, Joins }
import ./fairness { is_own, is_raised }
import ./floors { Call }
import ./maydays { Mayday, Maydays, Raised, RealTime }
import ./scanners { Outcome }

// Whether a mayday is open on this channel, or on one that's joined to it.
pub spec fn has_mayday(maydays: Maydays, joins: Joins, channel: Channel) -> Bool {
  any mayday in maydays.open { joins.are_joined(mayday.channel, channel) }
}

// Whether one of those is this caller's, answered or not.
pub spec fn has_own_mayday(
  maydays: Maydays,
  caller: CallSign,
  joins: Joins,
  channel: Channel,
) -> Bool {
  any mayday in maydays.open {
    mayday.caller == caller and joins.are_joined(mayday.channel, channel)
  }
}

// A channel is raised just while it, or one joined to it, has an open mayday. It's a listener's own
// just while one of those is theirs.
pub spec fn matches_maydays(raised: Raised, maydays: Maydays, joins: Joins) -> Bool {
  (every channel: Channel {
    is_raised(raised, joins, channel) == has_mayday(maydays, joins, channel)
  })
    and every name: CallSign, channel: Channel {
      is_own(raised, name, joins, channel) == has_own_mayday(maydays, name, joins, channel)
    }
}

pub spec fn is_waiting(maydays: Maydays, caller: CallSign, channel: Channel) -> Bool {
  any mayday in maydays.open {
    mayday.caller == caller and mayday.channel == channel and mayday.answered is none
  }
}

pub spec fn is_full(maydays: Maydays, channel: Channel) -> Bool {
  maydays.open.count(mayday => mayday.channel == channel) >= 32
}

// The caller gets a new, unanswered mayday, unless they have an unanswered one there or the channel
// has 32. No other changes.
pub spec fn opens_mayday(
  before: Maydays,
  after: Maydays,
  id: Int,
  caller: CallSign,
  channel: Channel,
) -> Bool {
  if is_waiting(before, caller, channel) or is_full(before, channel) {
    return after.open == before.open
  }

  after.open.last() is some(added)
    and after.open == before.open + [added]
    and added.id == id
    and added.caller == caller
    and added.channel == channel
    and added.answered is none
}

pub spec fn closes_just_that(before: Maydays, after: Maydays, id: Int) -> Bool {
  after.open == before.open.filter(mayday => mayday.id != id)
}

// Whether these differ in nothing but their answers.
pub spec fn is_same_mayday(was: Mayday, mayday: Mayday) -> Bool {
  mayday == Mayday { ..was, answered: mayday.answered }
}

// Whether this call's next frame is the mayday's answer, if its caller is sent it. Calls are
// numbered in the order that they're pressed.
pub spec fn awaits(mayday: Mayday, joins: Joins, call: Call) -> Bool {
  mayday.answered is none
    and call.kind is :ordinary
    and call.id > mayday.id
    and joins.are_joined(mayday.channel, call.channel)
}

// Each mayday that awaits this call is answered by it if its caller is sent the frame, and nothing
// else changes.
pub spec fn records_answers(
  before: Maydays,
  after: Maydays,
  call: Call,
  outcomes: Map<CallSign, Outcome>,
  joins: Joins,
  sent: RealTime,
) -> Bool {
  after.open.size == before.open.size and every at, was in before.open {
    is_same_mayday(was, after.open[at])
      and if awaits(was, joins, call) and outcomes.get(was.caller) is some(:heard(_)) {
        after.open[at].answered is some(answer)
          and answer.by == call.speaker
          and answer.wait == sent.monotonic - was.opened.monotonic
      } else {
        after.open[at].answered == was.answered
      }
  }
}
