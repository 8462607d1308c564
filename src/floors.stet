// Who has the floor on each channel. Joined channels share one floor.
import ./call_signs { CallSign }
import ./channels { Channel, Joins, Net }
import ./endings { ends_just_these, is_silent }
import ./refusals { Refusal }

// A speaker whose laptop dies, or whose RELEASE is lost, mustn't keep the channel.
const silence_limit = 3s

pub type Kind = ordinary | emergency

// One transmission, from the press of the talk key to its release.
pub data Call {
  id: Int,
  speaker: CallSign,
  channel: Channel,
  kind: Kind,
  last_active: MonotonicTime,
  last_frame: u32 = 0,  // Frames are numbered from 1.
}

// Why a call ended, if its speaker didn't release it.
pub type Cause = silence | emergency | joined | left | stopped

pub type Floors {
  pub readonly joins: Joins = Joins.new(),
  pub readonly calls: Map<Net, Call> = Map(),
  pub readonly last_id: Int = 0,
}
  // Joined channels have one speaker between them, since a call can only be kept under its net.
  claim every net, call in @calls { net == @joins.net_of(call.channel) }
  // Nobody talks on two channels at once.
  claim every net, call in @calls {
    every other_net, other in @calls { net == other_net or call.speaker != other.speaker }
  }
  // No two calls have the same id.
  claim every net, call in @calls {
    every other_net, other in @calls { net == other_net or call.id != other.id }
  }
  // An id is never used again, and a call's frame number never goes back, not even at a join.
  claim every method {
    @last_id >= old @last_id and every _, call in @calls {
      call.id > old @last_id
        or (old self).call_on(call.channel) is some(was)
          and was.id == call.id
          and was.last_frame <= call.last_frame
    }
  }
  claim every _, call in @calls { call.id <= @last_id }

pub fn Floors.new() -> Floors { Floors {} }

// Finds the call on this channel, or on one that's joined to it.
pub fn Floors.call_on(self, channel: Channel) -> read Call? { @calls.get(@joins.net_of(channel)) }

// Whether this call has its floor, just as it's given.
pub spec fn Floors.has(self, call: Call) -> Bool { @call_on(call.channel) == call }

// A call only takes listeners from other channels once it has something for them to hear.
pub fn Floors.on_air(self, channel: Channel) -> read Call? {
  call = try @call_on(channel)
  if call.last_frame > 0 { call } else { none }
}

pub fn Floors.call_by(self, speaker: CallSign) -> read Call? {
  claim if result is some(call) { call.speaker == speaker and @call_on(call.channel) == call }
  claim if result is none {
    every _, call in @calls { call.speaker != speaker }
  }

  for _, call in @calls {
    if call.speaker == speaker { return call }
  }

  none
}

pub fn Floors.call_with_id(self, id: Int) -> read Call? {
  claim if result is some(call) { call.id == id and @has(call) }
  claim if result is none {
    every _, call in @calls { call.id != id }
  }

  for _, call in @calls {
    if call.id == id { return call }
  }

  none
}

// The speaker's own call comes first, and then anyone else's on the channel.
pub fn Floors.calls_in_the_way(self, speaker: CallSign, channel: Channel) -> List<Call> {
  var calls = List<Call>()
  if @call_by(speaker) is some(own) { calls.push(own) }
  if @call_on(channel) is some(other) and other.speaker != speaker { calls.push(other) }
  calls
}

// Returns the new call's id.
pub fn Floors.grant(
  edit self,
  speaker: CallSign,
  channel: Channel,
  kind: Kind,
  now: MonotonicTime,
) -> Int fails Refusal {
  claim succeeds == ((old self).call_by(speaker) is none and (old self).call_on(channel) is none)
  claim if fails { identical(self, old self) }

  if @call_by(speaker) is not none { fail :already_talking }
  if @call_on(channel) is not none { fail :channel_busy }
  @last_id += 1
  @calls[@joins.net_of(channel)] = Call { id: @last_id, speaker, channel, kind, last_active: now }
  @last_id
}

// Returns the call as it now is.
pub fn Floors.record_frame(edit self, channel: Channel, number: u32, now: MonotonicTime) -> Call {
  proved require @call_on(channel) is some(call) and number > call.last_frame

  edit call = @calls[@joins.net_of(channel)]
  call.last_frame = number
  call.last_active = now
  call
}

pub fn Floors.free(edit self, calls: [Call]) {
  proved require every call in calls { @has(call) }
  claim ends_just_these(old self, self, calls)

  for call in calls { @calls.swap_remove(@joins.net_of(call.channel)) }
}

pub fn Floors.join(edit self, a: Channel, b: Channel) {
  proved require @call_on(a) is none or @call_on(b) is none or @joins.are_joined(a, b)

  moved = @calls.swap_remove(@joins.net_of(b))
  @joins.join(a, b)
  if moved is some(call) { @calls[@joins.net_of(call.channel)] = call }
}

// A call in progress stays with the channel that its speaker pressed.
pub fn Floors.split(edit self, channel: Channel) {
  moved = @calls.swap_remove(@joins.net_of(channel))
  @joins.split(channel)
  if moved is some(call) { @calls[@joins.net_of(call.channel)] = call }
}

pub fn Floors.silent_calls(self, now: MonotonicTime) -> List<Call> {
  claim every call in result { @has(call) and is_silent(call, now) }
  claim every _, call in @calls { result.has(call) or not is_silent(call, now) }
  claim every i in 0..result.size {
    every j in 0..i { not @joins.are_joined(result[i].channel, result[j].channel) }
  }

  @calls.filter_map((_, call) => if now - call.last_active >= silence_limit { call } else { none })
}
