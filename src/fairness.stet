// What a listener is promised, for the claims. It uses none of the code that makes the choice.
import ./call_signs { CallSign }
import ./channels { Channel, Joins }
import ./floors { Call, Floors }
import ./maydays { Raised }
import ./scanners { Linger, Outcome, Scanner }

// Where a call first comes in a scan list, or the list's size if it isn't there.
pub spec fn rank(channels: [Channel], joins: Joins, call: Call) -> Int {
  channels.find_where(channel => joins.are_joined(channel, call.channel)) else channels.size
}

pub spec fn scans(channels: [Channel], joins: Joins, call: Call) -> Bool {
  rank(channels, joins, call) < channels.size
}

pub spec fn is_raised(raised: Raised, joins: Joins, channel: Channel) -> Bool {
  raised.nets.has(joins.net_of(channel))
}

pub spec fn is_own(raised: Raised, name: CallSign, joins: Joins, channel: Channel) -> Bool {
  raised.own.get(name) is some(nets) and nets.has(joins.net_of(channel))
}

// Whether a mayday puts channel `a` above `b` for this listener, whatever their list says. Their
// own channels come first, and then the other raised ones.
spec fn is_lifted_over(
  raised: Raised,
  name: CallSign,
  joins: Joins,
  a: Channel,
  b: Channel,
) -> Bool {
  (is_own(raised, name, joins, a) and not is_own(raised, name, joins, b))
    or (is_raised(raised, joins, a) and not is_raised(raised, joins, b))
}

// Emergencies come first, and then the ordinary calls that a mayday lifts. Otherwise the listener's
// own order decides.
pub spec fn outranks(
  channels: [Channel],
  name: CallSign,
  joins: Joins,
  raised: Raised,
  a: Call,
  b: Call,
) -> Bool {
  if a.kind != b.kind { return a.kind is :emergency }
  if a.kind is :ordinary {
    if is_lifted_over(raised, name, joins, a.channel, b.channel) { return true }
    if is_lifted_over(raised, name, joins, b.channel, a.channel) { return false }
  }

  rank(channels, joins, a) < rank(channels, joins, b)
}

// Whether this is someone else's call, which has begun, on a channel in the scan list.
pub spec fn competes(channels: [Channel], name: CallSign, joins: Joins, call: Call) -> Bool {
  call.speaker != name and call.last_frame > 0 and scans(channels, joins, call)
}

// Whether the listener is still waiting for a reply on this channel, or on one that's joined to it.
spec fn waits_on(scanner: Scanner, joins: Joins, channel: Channel, now: MonotonicTime) -> Bool {
  scanner.linger is some(linger)
    and now < linger.until
    and joins.are_joined(linger.channel, channel)
}

// Whether the listener scans this channel, and it ranks above an ordinary call's.
spec fn is_above(
  scanner: Scanner,
  name: CallSign,
  joins: Joins,
  raised: Raised,
  channel: Channel,
  call: Call,
) -> Bool {
  if is_lifted_over(raised, name, joins, channel, call.channel) {
    scanner.channels.has(channel)
  } else {
    not is_lifted_over(raised, name, joins, call.channel, channel)
      and scanner.channels[..rank(scanner.channels, joins, call)].has(channel)
  }
}

// Whether the listener holds this call and scans it, and it needn't give way. An ordinary one gives
// way to their talk key and to an emergency, and if it isn't raised, to a call that is.
spec fn hold_applies(
  scanner: Scanner,
  name: CallSign,
  floors: Floors,
  raised: Raised,
  held: Call,
) -> Bool {
  scanner.held_id == held.id
    and competes(scanner.channels, name, floors.joins, held)
    and (held.kind is :emergency
      or (floors.call_by(name) is none and every _, other in floors.calls {
        if competes(scanner.channels, name, floors.joins, other) {
          other.kind is :ordinary
            and (is_raised(raised, floors.joins, held.channel)
              or not is_raised(raised, floors.joins, other.channel))
        }
      }))
}

// The call whose hold applies, if there is one.
pub spec fn hold_in_force(
  scanner: Scanner,
  name: CallSign,
  floors: Floors,
  raised: Raised,
) -> Call? {
  held = try floors.call_with_id(try scanner.held_id)
  if hold_applies(scanner, name, floors, raised, held) { held } else { none }
}

// Whether nothing keeps the listener from this call. If a hold applies, it's the held one.
// Otherwise it outranks all the others, and if it's ordinary, they aren't talking or lingering on a
// higher channel.
pub spec fn is_due(
  scanner: Scanner,
  name: CallSign,
  floors: Floors,
  raised: Raised,
  call: Call,
  now: MonotonicTime,
) -> Bool {
  if hold_in_force(scanner, name, floors, raised) is some(held) { return call == held }
  (every _, other in floors.calls {
    if other.speaker != call.speaker and competes(scanner.channels, name, floors.joins, other) {
      outranks(scanner.channels, name, floors.joins, raised, call, other)
    }
  })
    and if call.kind is :ordinary {
      floors.call_by(name) is none and every channel in scanner.channels {
        if waits_on(scanner, floors.joins, channel, now) {
          not is_above(scanner, name, floors.joins, raised, channel, call)
        }
      }
    } else {
      true
    }
}

// A call is only heard if it's due, and only missed for a reason that's true.
pub spec fn is_fair(
  outcome: Outcome,
  scanner: Scanner,
  name: CallSign,
  floors: Floors,
  raised: Raised,
  call: Call,
  now: MonotonicTime,
) -> Bool {
  if hold_in_force(scanner, name, floors, raised) is some(held) {
    return if call == held {
      outcome is :heard(_)
    } else {
      outcome == :missed(:hold(held.speaker, held.channel))
    }
  }

  match outcome {
    :heard(_) => is_due(scanner, name, floors, raised, call, now)
    :missed(:outranked(by, on, kind)) => floors.call_on(on) is some(other)
      and other.speaker == by
      and other.channel == on
      and other.kind == kind
      and competes(scanner.channels, name, floors.joins, other)
      and outranks(scanner.channels, name, floors.joins, raised, other, call)
      and if kind is :ordinary {
        not is_lifted_over(raised, name, floors.joins, on, call.channel)
      }
    :missed(:mayday(by, on)) => floors.call_on(on) is some(other)
      and other.speaker == by
      and other.channel == on
      and other.kind is :ordinary
      and call.kind is :ordinary
      and competes(scanner.channels, name, floors.joins, other)
      and is_lifted_over(raised, name, floors.joins, on, call.channel)
    :missed(:talking) => call.kind is :ordinary and floors.call_by(name) is not none
    :missed(:lingering(on)) => call.kind is :ordinary
      and is_above(scanner, name, floors.joins, raised, on, call)
      and waits_on(scanner, floors.joins, on, now)
    :missed(:lost | :cut(_) | :hold(_, _)) => false
  }
}

// No reason is true of a call that's due, so it's heard.
pub proof fn due_calls_are_heard(
  scanner: Scanner,
  name: CallSign,
  floors: Floors,
  raised: Raised,
  call: Call,
  now: MonotonicTime,
  outcome: Outcome,
) {
  require floors.has(call), is_fair(outcome, scanner, name, floors, raised, call, now)

  claim (outcome is :heard(_)) == is_due(scanner, name, floors, raised, call, now)
}

// With the same calls on the air, the same channels raised and the same hold, a listener who is
// given one speaker can't be given another. So frames of two calls never alternate, in whatever
// order they arrive.
pub proof fn calls_are_never_mixed(
  scanner: Scanner,
  later: Scanner,
  name: CallSign,
  floors: Floors,
  raised: Raised,
  a: Call,
  b: Call,
  now: MonotonicTime,
  then: MonotonicTime,
  turn: Int,
  other: Outcome,
) {
  require later.channels == scanner.channels, later.held_id == scanner.held_id
  require floors.has(a), competes(scanner.channels, name, floors.joins, a)
  require floors.has(b), competes(scanner.channels, name, floors.joins, b)
  require is_fair(:heard(turn), scanner, name, floors, raised, a, now),
    is_fair(other, later, name, floors, raised, b, then)

  claim a == b or other is :missed(_)
}

// Nothing but another emergency keeps a listener from an emergency, and no ordinary frame gets
// through while there's one to hear.
pub proof fn emergencies_take_over(
  scanner: Scanner,
  name: CallSign,
  floors: Floors,
  raised: Raised,
  emergency: Call,
  call: Call,
  now: MonotonicTime,
  outcome: Outcome,
) {
  require emergency.kind is :emergency
  require floors.has(emergency), competes(scanner.channels, name, floors.joins, emergency)
  require floors.has(call), is_fair(outcome, scanner, name, floors, raised, call, now)

  claim if call.kind is :emergency {
    outcome is :heard(_) | :missed(:outranked(_, _, :emergency))
      or (outcome is :missed(:hold(_, on)) and floors.call_on(on)?.kind == :emergency)
  } else {
    outcome is :missed(_)
  }
}

// Someone who holds a call that they scan only misses its frames while they talk, or can hear an
// emergency or a call on a raised channel. A held emergency is never missed.
pub proof fn held_calls_are_heard(
  scanner: Scanner,
  name: CallSign,
  floors: Floors,
  raised: Raised,
  call: Call,
  now: MonotonicTime,
  outcome: Outcome,
) {
  require floors.has(call), competes(scanner.channels, name, floors.joins, call)
  require scanner.held_id == call.id, is_fair(outcome, scanner, name, floors, raised, call, now)

  claim outcome is :heard(_)
    or (call.kind is :ordinary and any _, other in floors.calls {
      other.speaker == name
        or (other != call
          and competes(scanner.channels, name, floors.joins, other)
          and (other.kind is :emergency or is_raised(raised, floors.joins, other.channel)))
    })
}

// Whether the listener's latest frame was this call's, and they'd be sent another if it came now.
pub spec fn is_hearing(
  scanner: Scanner,
  name: CallSign,
  floors: Floors,
  raised: Raised,
  call: Call,
  now: MonotonicTime,
) -> Bool {
  scanner.last_call_id == call.id
    and competes(scanner.channels, name, floors.joins, call)
    and is_due(scanner, name, floors, raised, call, now)
}

// When calls end, a listener lingers for two seconds after their own, or else after the one that
// they were hearing just before. Nobody else's linger changes.
pub spec fn linger_after(
  was: Scanner,
  name: CallSign,
  before: Floors,
  raised: Raised,
  now: MonotonicTime,
  has_ended: fn(Call) -> Bool,
) -> Linger? {
  if before.call_by(name) is some(own) and has_ended(own) {
    Linger { channel: own.channel, until: now + 2s }
  } else if was.last_call_id is some(id)
      and before.call_with_id(id) is some(heard)
      and has_ended(heard)
      and is_hearing(was, name, before, raised, heard, now) {
    Linger { channel: heard.channel, until: now + 2s }
  } else {
    was.linger
  }
}
