// What a listener is promised, for the claims. It uses none of the code that makes the choice.
import ./call_signs { CallSign }
import ./channels { Channel, Joins }
import ./floors { Call, Floors }
import ./scanners { Outcome }

// Where a call first comes in a scan list, or the list's size if it isn't there.
pub spec fn rank(channels: [Channel], joins: Joins, call: Call) -> Int {
  channels.find_where(channel => joins.are_joined(channel, call.channel)) else channels.size
}

pub spec fn scans(channels: [Channel], joins: Joins, call: Call) -> Bool {
  rank(channels, joins, call) < channels.size
}

// An emergency outranks ordinary traffic, and otherwise the listener's own order decides.
pub spec fn outranks(channels: [Channel], joins: Joins, a: Call, b: Call) -> Bool {
  if a.kind == b.kind {
    rank(channels, joins, a) < rank(channels, joins, b)
  } else {
    a.kind is :emergency
  }
}

// Whether this is someone else's call, which has begun, on a channel in the scan list.
pub spec fn competes(channels: [Channel], name: CallSign, joins: Joins, call: Call) -> Bool {
  call.speaker != name and call.last_frame > 0 and scans(channels, joins, call)
}

// A call is only heard if it outranks all the others, and only missed for a reason that's true.
pub spec fn is_fair(
  outcome: Outcome,
  channels: [Channel],
  name: CallSign,
  floors: Floors,
  call: Call,
) -> Bool {
  match outcome {
    :heard(_) => every _, other in floors.calls {
      if other.speaker != call.speaker and competes(channels, name, floors.joins, other) {
        outranks(channels, floors.joins, call, other)
      }
    }
    :missed(:outranked(by, on, kind)) => floors.call_on(on) is some(other)
      and other.speaker == by
      and other.kind == kind
      and competes(channels, name, floors.joins, other)
      and outranks(channels, floors.joins, other, call)
    :missed(:talking) => call.kind is :ordinary and floors.call_by(name) is not none
    :missed(:lingering(on)) =>
      call.kind is :ordinary and channels[..rank(channels, floors.joins, call)].has(on)
    :missed(:lost | :cut(_)) => false
  }
}

// With the same calls on the air, a listener who is given one speaker can't be given another. So
// frames of two calls never alternate, in whatever order they arrive.
pub proof fn calls_are_never_mixed(
  channels: [Channel],
  name: CallSign,
  floors: Floors,
  a: Call,
  b: Call,
  turn: Int,
  other: Outcome,
) {
  require floors.call_on(a.channel) == a, competes(channels, name, floors.joins, a)
  require floors.call_on(b.channel) == b, competes(channels, name, floors.joins, b)
  require is_fair(:heard(turn), channels, name, floors, a),
    is_fair(other, channels, name, floors, b)

  claim a == b or other is :missed(_)
}

// Nothing but another emergency keeps a listener from an emergency, and no ordinary frame gets
// through while there's one to hear.
pub proof fn emergencies_take_over(
  channels: [Channel],
  name: CallSign,
  floors: Floors,
  mayday: Call,
  call: Call,
  outcome: Outcome,
) {
  require mayday.kind is :emergency
  require floors.call_on(mayday.channel) == mayday, competes(channels, name, floors.joins, mayday)
  require floors.call_on(call.channel) == call, is_fair(outcome, channels, name, floors, call)

  claim if call.kind is :emergency {
    outcome is :heard(_) | :missed(:outranked(_, _, :emergency))
  } else {
    outcome is :missed(_)
  }
}
