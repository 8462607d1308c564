// Relays one frame: decides who hears it, and tunes them to its call.
part of hub

pub type FrameRefusal = no_such_call | not_new

// A frame that the network has repeated or delayed is refused, since it's too late to play it.
pub fn Hub.relay(
  edit self,
  speaker: CallSign,
  call_id: Int,
  number: u32,
  now: MonotonicTime,
  real_time: RealTime,
) -> Relay fails FrameRefusal {
  // Only a new frame goes out, and it then becomes its call's last. So none goes out twice.
  claim succeeds == is_new_frame(old @floors, speaker, call_id, number)
  claim if fails { identical(self, old self) }
  claim if succeeds {
    advances_call(old self, @floors, speaker, number, result, now)
  }

  claim if succeeds { gives_fair_outcomes(old self, self, result, now) }
  claim if succeeds { records_hearing(old self, self, result) }
  claim if succeeds {
    records_answers(old @maydays, @maydays, result.call, result.outcomes, @floors.joins, real_time)
  }

  // Speakers never hear themselves.
  claim if succeeds { not result.outcomes.has(speaker) }

  // Nobody misses a frame on a mayday's channel for lesser traffic, least of all its caller.
  claim if succeeds { puts_maydays_first(old @maydays, @floors, result) }
  claim if succeeds { puts_own_maydays_first(old self, @floors, result) }

  // No call that began before a mayday answers it.
  claim every at, was in old @maydays.open {
    if call_id <= was.id { @maydays.open.get(at) == was }
  }

  before = @floors.call_by(speaker) else fail :no_such_call
  if before.id != call_id { fail :no_such_call }
  if number <= before.last_frame { fail :not_new }
  loss = @loss(before, number - 1)
  call = @floors.record_frame(before.channel, number, now)
  outcomes = outcomes_for(@scanners, @floors, @raised, call, now)
  tune_in(edit @scanners, outcomes, call)
  @maydays.record_answers(call, outcomes, @floors.joins, real_time)
  Relay { call, outcomes, loss }
}

fn outcomes_for(
  scanners: Map<CallSign, Scanner>,
  floors: Floors,
  raised: Raised,
  call: Call,
  now: MonotonicTime,
) -> Map<CallSign, Outcome> {
  proved require floors.on_air(call.channel) == call
  claim every name: CallSign {
    result.has(name)
      == (name != call.speaker
        and scanners.get(name) is some(scanner)
        and scans(scanner.channels, floors.joins, call))
  }

  claim every name, outcome in result {
    scanners.get(name) is some(scanner)
      and is_fair(outcome, scanner, name, floors, raised, call, now)
      and if outcome is :heard(turn) { turn == scanner.turn_for(call.id) }
  }

  var outcomes = Map<CallSign, Outcome>()
  for name, scanner in scanners {
    if scanner.wants(name, floors, call) {
      outcomes[name] = scanner.outcome(name, floors, raised, call, now)
    }
  }

  outcomes
}

// Tunes to the call those listeners who were picked to hear it.
fn tune_in(edit scanners: Map<CallSign, Scanner>, outcomes: Map<CallSign, Outcome>, call: Call) {
  proved require every _, scanner in scanners { scanner.has_yet_to_hear(call) }
  claim every name: CallSign { scanners.has(name) == (old scanners).has(name) }
  claim every name, scanner in scanners {
    (old scanners).get(name) is some(was)
      and if outcomes.get(name) is some(:heard(_)) {
        has_heard(was, scanner, call)
      } else {
        scanner == was
      }
  }

  for name, edit scanner in scanners {
    invariant every other, visited in scanners {
      (old scanners).get(other) is some(was)
        and if not _rest.has(other) and outcomes.get(other) is some(:heard(_)) {
          has_heard(was, visited, call)
        } else {
          visited == was
        }
    }

    if outcomes.get(name) is some(:heard(_)) { scanner.hear(call) }
  }
}
