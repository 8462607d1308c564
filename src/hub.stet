// The radio network: who is on it. It knows nothing of sockets or the clock.
import ./call_signs { CallSign }
import ./refusals { Refusal }

pub type Hub { stations: Set<CallSign> = Set() }

pub fn Hub.new() -> Hub { Hub {} }

pub fn Hub.enter(edit self, name: CallSign) fails Refusal {
  if not @stations.add(name) { fail :call_sign_taken }
}

pub fn Hub.leave(edit self, name: CallSign) { @stations.swap_remove(name) }
