// What the hub reports about a call, for the debrief to record.
import ./call_signs { CallSign }
import ./floors { Call, Cause }
import ./scanners { Outcome }

pub data Frames { first: u32, last: u32 } where first <= last

pub fn Frames.count(self) -> Int { Int(@last) - Int(@first) + 1 }

// Frames that a speaker sent but the hub didn't get in time, and the listeners who wanted them.
pub data Loss { call: Call, frames: Frames, listeners: List<CallSign> }

// What became of a call's latest frame. Each listener has one outcome at most, so nobody
// is sent it twice.
pub data Relay { call: Call, outcomes: Map<CallSign, Outcome>, loss: Loss? }

// A call that ended without its speaker's release, and the listeners who were scanning it.
pub data Cut { call: Call, cause: Cause, listeners: List<CallSign> }
