// Picks the one transmission that a listener hears.
import ./call_signs { CallSign }
import ./channels { Channel }
import ./fairness { is_fair, scans }
import ./floors { Call, Cause, Floors, Kind }

const max_scanned = 32
const linger_time = 2s

// The highest priority comes first.
pub type ScanList = List<Channel> where it.size <= max_scanned

pub type Focus = searching | hearing(call_id: Int) | lingering(Channel, until: MonotonicTime)

pub type Scanner {
  pub readonly channels: ScanList = [],
  pub readonly focus: Focus = :searching,
  // This goes up whenever the listener is given a different call. Frames carry it, so that a radio
  // can drop the old call's frames if the network delivers them after the new one's.
  pub readonly turn: Size = 0,
}

// Why a listener missed a frame, or the rest of a call that was `cut`. A frame that's `lost` never
// reached the hub, or came too late.
pub type Reason =
  | lost
  | talking
  | outranked(by: CallSign, on: Channel, Kind)
  | lingering(on: Channel)
  | cut(Cause)

pub type Outcome = heard(turn: Int) | missed(Reason)

pub fn Scanner.new() -> Scanner { Scanner {} }

pub fn Scanner.scan(edit self, take channels: ScanList) { @channels = channels }

// Returns the one channel that the listener is tuned to, if any. It doesn't depend on whose frame
// has just arrived, which is what keeps two calls from being mixed.
fn Scanner.tuned_channel(self, name: CallSign, floors: Floors, now: MonotonicTime) -> Channel? {
  if @channels.first_where(channel => has_emergency(floors, channel, name)) is some(channel) {
    return channel
  }

  if floors.call_by(name) is not none { return none }
  @channels.first_where(
    channel => floors.on_air(channel) is not none or @lingers_on(floors, channel, now)
  )
}

fn has_emergency(floors: Floors, channel: Channel, listener: CallSign) -> Bool {
  floors.on_air(channel) is some(call) and call.kind is :emergency and call.speaker != listener
}

fn Scanner.lingers_on(self, floors: Floors, channel: Channel, now: MonotonicTime) -> Bool {
  @focus is :lingering(held, until) and floors.joins.are_joined(held, channel) and now < until
}

// Whether this listener is owed the call's frames, or else a reason for missing them.
pub fn Scanner.wants(self, name: CallSign, floors: Floors, call: Call) -> Bool {
  claim result == (name != call.speaker and scans(@channels, floors.joins, call))

  name != call.speaker and @channels.any(channel => floors.joins.are_joined(channel, call.channel))
}

// Decides whether the listener hears the latest frame of a call that they want.
pub fn Scanner.outcome(
  self,
  name: CallSign,
  floors: Floors,
  call: Call,
  now: MonotonicTime,
) -> Outcome {
  proved require floors.on_air(call.channel) == call, name != call.speaker
  proved require scans(@channels, floors.joins, call)
  claim is_fair(result, self, name, floors, call, now)

  tuned = @tuned_channel(name, floors, now) else return :missed(:talking)
  if floors.joins.are_joined(tuned, call.channel) { return :heard(@turn_for(call.id)) }
  other = floors.on_air(tuned) else return :missed(:lingering(tuned))
  :missed(:outranked(other.speaker, other.channel, other.kind))
}

fn Scanner.turn_for(self, call_id: Int) -> Int {
  if @focus == :hearing(call_id) { @turn } else { @turn + 1 }
}

pub fn Scanner.hear(edit self, call_id: Int) {
  if @focus != :hearing(call_id) { @turn += 1 }
  @focus = :hearing(call_id)
}

// Whoever was hearing the call waits for the reply, and so does its speaker.
pub fn Scanner.call_ended(edit self, name: CallSign, call: Call, now: MonotonicTime) {
  if name == call.speaker or @focus == :hearing(call.id) {
    @focus = :lingering(call.channel, now + linger_time)
  }
}
