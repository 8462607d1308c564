// Which calls may end, and which have to, for the claims. It uses none of the code that ends them.
import ./call_signs { CallSign }
import ./channels { Channel, Joins }
import ./floors { Call, Floors }

pub spec fn starts_no_call(before: Floors, after: Floors) -> Bool {
  every _, call in after.calls { before.has(call) }
}

pub spec fn ends_no_call(before: Floors, after: Floors) -> Bool {
  every _, call in before.calls { after.has(call) }
}

// Whether this call has to end before the speaker can talk on the channel.
pub spec fn is_in_the_way(floors: Floors, call: Call, speaker: CallSign, channel: Channel) -> Bool {
  call.speaker == speaker or floors.joins.are_joined(call.channel, channel)
}

pub spec fn is_silent(call: Call, now: MonotonicTime) -> Bool { now - call.last_active >= 3s }

// Whether the call is on one side of the join, and the other has an emergency or an earlier call.
pub spec fn yields_to_join(floors: Floors, call: Call, a: Channel, b: Channel) -> Bool {
  (floors.joins.are_joined(call.channel, a) and yields(call, floors.call_on(b)))
    or (floors.joins.are_joined(call.channel, b) and yields(call, floors.call_on(a)))
}

spec fn yields(call: Call, rival: Call?) -> Bool {
  call.kind is :ordinary
    and rival is some(other)
    and (other.kind is :emergency or other.id < call.id)
}

// Everything that was joined to either channel is now joined together, and nothing else changes.
pub spec fn is_join_of(before: Joins, after: Joins, a: Channel, b: Channel) -> Bool {
  every x: Channel, y: Channel {
    after.are_joined(x, y)
      == (before.are_joined(x, y)
        or (before.are_joined(x, a) and before.are_joined(y, b))
        or (before.are_joined(x, b) and before.are_joined(y, a)))
  }
}

pub spec fn ends_just_that(before: Floors, after: Floors, call_id: Int) -> Bool {
  every _, call in before.calls { after.has(call) == (call.id != call_id) }
}

pub spec fn ends_just_theirs(before: Floors, after: Floors, name: CallSign) -> Bool {
  every _, call in before.calls { after.has(call) == (call.speaker != name) }
}

// These calls are gone, and every other floor is as it was.
pub spec fn ends_just_these(before: Floors, after: Floors, calls: [Call]) -> Bool {
  every channel: Channel {
    after.call_on(channel)
      == if before.call_on(channel) is some(call) and not calls.has(call) { call } else { none }
  }
}
