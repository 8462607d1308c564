// The radio network: who is on it, and who is talking. It knows nothing of sockets or the clock.
import ./call_signs { CallSign }
import ./channels { Channel }
import ./floors { Floors }
import ./refusals { Refusal }

pub type Hub { stations: Set<CallSign> = Set(), floors: Floors = Floors.new() }

pub type CutReason = silence

// A call that the hub has ended, although its speaker may still be holding the key.
pub data Cut { speaker: CallSign, call_id: Int, reason: CutReason }

pub fn Hub.new() -> Hub { Hub {} }

pub fn Hub.enter(edit self, name: CallSign) fails Refusal {
  if not @stations.add(name) { fail :call_sign_taken }
}

pub fn Hub.leave(edit self, name: CallSign) {
  if @floors.call_by(name) is some(call) { @floors.free(call.channel) }
  @stations.swap_remove(name)
}

// Returns the new call's id.
pub fn Hub.press(edit self, speaker: CallSign, channel: Channel, now: MonotonicTime) -> Int
    fails Refusal {
  @floors.grant(speaker, channel, now)
}

pub fn Hub.release(edit self, speaker: CallSign, call_id: Int) fails Refusal {
  call = @floors.call_by(speaker) else fail :not_talking
  if call.id != call_id { fail :not_talking }
  @floors.free(call.channel)
}

pub fn Hub.cut_silent_calls(edit self, now: MonotonicTime) -> List<Cut> {
  silent = @floors.silent_calls(now)
  for call in silent { @floors.free(call.channel) }
  silent.map(call => Cut { speaker: call.speaker, call_id: call.id, reason: :silence })
}
