// Picks the one transmission that a listener hears.
import ./call_signs { CallSign }
import ./channels { Channel, Net }
import ./fairness { hold_in_force, is_fair, is_hearing, linger_after, scans }
import ./floors { Call, Cause, Floors, Kind }
import ./maydays { Raised, Tier }

const max_scanned = 32
const linger_time = 2s

// The highest priority comes first.
pub type ScanList = List<Channel> where it.size <= max_scanned

// A wait for the reply to a call that has ended.
pub data Linger { channel: Channel, until: MonotonicTime }

// A frame that a listener was given, as their radio sees it.
pub data Given { turn: Int, call_id: Int, number: u32 }

pub type Scanner {
  pub readonly channels: ScanList = [],
  // The latest to begin, unless the listener has been given a frame since. It may have run out.
  pub readonly linger: Linger? = none,
  // The call that the listener has asked to hear to its end.
  pub readonly held_id: Int? = none,
  // This goes up whenever the listener is given a different call. Frames carry it, so that a radio
  // can drop the old call's frames if the network delivers them after the new one's.
  pub readonly turn: Size,
  // The call of the listener's latest frame, which has this turn.
  pub readonly last_call_id: Int? = none,
  // Every frame since the listener logged in. Only proofs have it.
  pub readonly given: ProofOnly<List<Given>> = proof_only([]),
}
  // Turns never go back, and each has the frames of just one call. So a radio that plays only
  // what's later than its last frame never goes back to a call that the hub has switched it from.
  claim every later in 0..@given.size {
    every earlier in 0..later { follows(@given[earlier], @given[later]) }
  }
  // The turn only changes when the call does.
  claim every at in 1..@given.size {
    if @given[at].call_id == @given[at - 1].call_id { @given[at].turn == @given[at - 1].turn }
  }
  claim every frame in @given {
    frame.turn <= @turn and if frame.turn == @turn { frame.call_id == @last_call_id }
  }
  claim if @given.last() is some(frame) { frame.turn == @turn }

// A call's frames come in order, so none comes twice, and another call's come in a later turn.
spec fn follows(earlier: Given, later: Given) -> Bool {
  if earlier.call_id == later.call_id {
    earlier.number < later.number and earlier.turn <= later.turn
  } else {
    earlier.turn < later.turn
  }
}

// Why a listener missed a frame, or the rest of a call that was `cut`. A frame that's `lost` never
// reached the hub, or came too late.
pub type Reason =
  | lost
  | talking
  | outranked(by: CallSign, on: Channel, Kind)
  // They were hearing an ordinary call on a raised channel, and this frame's wasn't raised. Or it
  // was on their own, and this frame's wasn't.
  | mayday(by: CallSign, on: Channel)
  // They were hearing the call that they hold.
  | hold(by: CallSign, on: Channel)
  | lingering(on: Channel)
  | cut(Cause)

pub type Outcome = heard(turn: Int) | missed(Reason)

// The listener's first frame has the turn after this one.
pub fn Scanner.new(turn: Size) -> Scanner { Scanner { turn } }

pub fn Scanner.scan(edit self, take channels: ScanList) { @channels = channels }

pub fn Scanner.hold(edit self, call_id: Int?) { @held_id = call_id }

// Finds the call with this id, if it's someone else's, is on the air and is scanned.
pub fn Scanner.audible_call(self, name: CallSign, floors: Floors, id: Int) -> read Call? {
  call = try floors.call_with_id(id)
  if call.last_frame > 0 and @wants(name, floors, call) { call } else { none }
}

// Returns the held call, unless the listener doesn't scan it now or it has to give way. An ordinary
// one gives way to their own talk key and to an emergency, and if its channel isn't raised, to a
// call on one that is.
fn Scanner.held_call(self, name: CallSign, floors: Floors, raised: Raised) -> read Call? {
  claim result == hold_in_force(self, name, floors, raised)

  held = try @audible_call(name, floors, try @held_id)
  if held.kind is :emergency { return held }
  if floors.call_by(name) is not none { return none }
  if @channels.any(channel => has_emergency(floors, channel, name)) { return none }
  if raised.nets.has(floors.joins.net_of(held.channel)) { return held }
  if @channels.any(channel => has_raised_call(floors, raised, channel)) { return none }
  held
}

// Returns the one channel that the listener is tuned to, if any, when no hold applies. It doesn't
// depend on whose frame has just arrived, which is what keeps two calls from being mixed.
fn Scanner.tuned_channel(
  self,
  name: CallSign,
  floors: Floors,
  raised: Raised,
  now: MonotonicTime,
) -> Channel? {
  if @channels.first_where(channel => has_emergency(floors, channel, name)) is some(channel) {
    return channel
  }

  if floors.call_by(name) is not none { return none }
  for at, tier in Tier.all {
    invariant every higher in Tier.all[..at] {
      if raised.nets_in(higher, name) is some(passed) {
        @first_stop_in(passed, floors, now) is none
      }
    }

    nets = raised.nets_in(tier, name) else continue
    if @first_stop_in(nets, floors, now) is some(channel) { return channel }
  }

  @channels.first_where(channel => @stops_at(floors, channel, now))
}

fn Scanner.first_stop_in(self, nets: Set<Net>, floors: Floors, now: MonotonicTime) -> Channel? {
  @channels.first_where(
    channel => nets.has(floors.joins.net_of(channel)) and @stops_at(floors, channel, now)
  )
}

fn Scanner.stops_at(self, floors: Floors, channel: Channel, now: MonotonicTime) -> Bool {
  floors.on_air(channel) is not none or @lingers_on(floors, channel, now)
}

fn has_emergency(floors: Floors, channel: Channel, listener: CallSign) -> Bool {
  floors.on_air(channel) is some(call) and call.kind is :emergency and call.speaker != listener
}

fn has_raised_call(floors: Floors, raised: Raised, channel: Channel) -> Bool {
  raised.nets.has(floors.joins.net_of(channel)) and floors.on_air(channel) is not none
}

fn Scanner.lingers_on(self, floors: Floors, channel: Channel, now: MonotonicTime) -> Bool {
  @linger is some(linger)
    and floors.joins.are_joined(linger.channel, channel)
    and now < linger.until
}

// Whether the listener scans this channel, or one that's joined to it.
pub fn Scanner.covers(self, floors: Floors, channel: Channel) -> Bool {
  @channels.any(scanned => floors.joins.are_joined(scanned, channel))
}

// Whether this listener is owed the call's frames, or else a reason for missing them.
pub fn Scanner.wants(self, name: CallSign, floors: Floors, call: Call) -> Bool {
  claim result == (name != call.speaker and scans(@channels, floors.joins, call))

  name != call.speaker and @covers(floors, call.channel)
}

// Decides whether the listener hears the latest frame of a call that they want.
pub fn Scanner.outcome(
  self,
  name: CallSign,
  floors: Floors,
  raised: Raised,
  call: Call,
  now: MonotonicTime,
) -> Outcome {
  proved require floors.on_air(call.channel) == call, name != call.speaker
  proved require scans(@channels, floors.joins, call)
  claim is_fair(result, self, name, floors, raised, call, now)

  if @held_call(name, floors, raised) is some(held) {
    if held.id == call.id { return :heard(@turn_for(call.id)) }
    return :missed(:hold(held.speaker, held.channel))
  }

  // This call is on the air and scanned, so the scan has a channel to stop at. Only the listener's
  // own talk key can leave them tuned to none.
  tuned = @tuned_channel(name, floors, raised, now) else return :missed(:talking)
  if floors.joins.are_joined(tuned, call.channel) { return :heard(@turn_for(call.id)) }
  other = floors.on_air(tuned) else return :missed(:lingering(tuned))
  if other.kind is :ordinary
      and raised.lifts_over(name, floors.joins.net_of(tuned), floors.joins.net_of(call.channel)) {
    return :missed(:mayday(other.speaker, other.channel))
  }

  :missed(:outranked(other.speaker, other.channel, other.kind))
}

pub fn Scanner.turn_for(self, call_id: Int) -> Int {
  if @last_call_id == call_id { @turn } else { @turn + 1 }
}

pub spec fn Scanner.has_yet_to_hear(self, call: Call) -> Bool {
  every frame in @given { frame.call_id != call.id or frame.number < call.last_frame }
}

pub spec fn has_heard(was: Scanner, scanner: Scanner, call: Call) -> Bool {
  scanner.channels == was.channels
    and scanner.held_id == was.held_id
    and scanner.linger is none
    and scanner.last_call_id == call.id
    and scanner.turn == if was.last_call_id == call.id { was.turn } else { was.turn + 1 }
    and scanner.given
      == was.given + [Given { turn: scanner.turn, call_id: call.id, number: call.last_frame }]
}

// Notes that the listener was given the call's latest frame.
pub fn Scanner.hear(edit self, call: Call) {
  proved require @has_yet_to_hear(call)
  claim has_heard(old self, self, call)

  if @last_call_id != call.id { @turn += 1 }
  @last_call_id = call.id
  @linger = none
  @given = proof_only(@given + [Given { turn: @turn, call_id: call.id, number: call.last_frame }])
}

// Returns the call of the listener's latest frame, if they'd be sent another now.
fn Scanner.heard_call(
  self,
  name: CallSign,
  floors: Floors,
  raised: Raised,
  now: MonotonicTime,
) -> read Call? {
  claim if result is some(call) { floors.has(call) }
  claim every _, call in floors.calls {
    (result == call) == is_hearing(self, name, floors, raised, call, now)
  }

  call = try @audible_call(name, floors, try @last_call_id)
  if @outcome(name, floors, raised, call, now) is :heard(_) { call } else { none }
}

pub spec fn has_seen_end(
  was: Scanner,
  scanner: Scanner,
  name: CallSign,
  floors: Floors,
  raised: Raised,
  calls: [Call],
  now: MonotonicTime,
) -> Bool {
  scanner.channels == was.channels
    and scanner.turn == was.turn
    and scanner.last_call_id == was.last_call_id
    and scanner.given == was.given
    and scanner.linger == linger_after(was, name, floors, raised, now, call => calls.has(call))
    and scanner.held_id
      == if calls.any(call => call.id == was.held_id) { none } else { was.held_id }
}

// The listener waits for the reply to their own call, or else to the one that they're hearing. A
// hold on any of the calls ends. `floors` still has them all.
pub fn Scanner.calls_end(
  edit self,
  name: CallSign,
  floors: Floors,
  raised: Raised,
  calls: [Call],
  now: MonotonicTime,
) {
  proved require every call in calls { floors.has(call) }
  claim has_seen_end(old self, self, name, floors, raised, calls, now)

  if calls.first_where(call => call.speaker == name) is some(own) {
    @linger = Linger { channel: own.channel, until: now + linger_time }
  } else if calls.any(call => call.id == @last_call_id)
      and @heard_call(name, floors, raised, now) is some(heard) {
    @linger = Linger { channel: heard.channel, until: now + linger_time }
  }

  if calls.any(call => call.id == @held_id) { @held_id = none }
}
