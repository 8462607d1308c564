// What a command may do, for the claims. It uses none of the code that carries one out.
import ./call_signs { CallSign }
import ./debriefs { Debrief, counts_lost_frames, only_counts_misses }
import ./endings { ends_just_that, ends_just_theirs, ends_no_call, is_in_the_way, yields_to_join }
import ./floors { Cause, Floors }
import ./hub { Hub }
import ./hub_rules { reports_cuts }
import ./mayday_rules { closes_just_that, opens_mayday }
import ./protocol { Command }
import ./reports { Cut }
import ./sessions { Login, Session }

// A radio only takes a call sign that's free, and only gives up its own.
pub spec fn respects_call_signs(before: Hub, after: Hub, was: Session, session: Session) -> Bool {
  (if session.login is some(login) {
    was.login == login or (was.login is none and not before.scanners.has(login.call_sign))
  })
    and every name: CallSign {
      after.scanners.has(name)
        == (session.is_of(name) or (before.scanners.has(name) and not was.is_of(name)))
    }
}

// Only an emergency opens a mayday, and only an instructor closes one. No command answers one.
pub spec fn respects_maydays(before: Hub, after: Hub, login: Login?, command: Command?) -> Bool {
  identical(after.maydays, before.maydays) or match (login, command) {
    (some(asker), some(:press(channel, :emergency))) =>
      opens_mayday(before.maydays, after.maydays, after.floors.last_id, asker.call_sign, channel)
    (some(asker), some(:all_clear(id))) =>
      asker.role is :instructor and closes_just_that(before.maydays, after.maydays, id)
    else => false
  }
}

// Why the calls that this command ends were cut off. A release isn't a cut.
pub spec fn cause_of(command: Command) -> Cause? {
  match command {
    :bye => :left
    :press(_, :emergency) => :emergency
    :stop(_) => :stopped
    :join(_, _) => :joined
    else => none
  }
}

// Whether the command has a right to end calls or change the debrief, and ended just those calls
// that it should. `hub` and `debrief` are as they were before it.
pub spec fn obeys(
  hub: Hub,
  floors: Floors,
  debrief: Debrief,
  after: Debrief,
  asker: Login,
  command: Command,
) -> Bool {
  name = asker.call_sign
  match command {
    :release(call_id, last_sent) => hub.floors.call_by(name) is some(own)
      and own.id == call_id
      and ends_just_theirs(hub.floors, floors, name)
      and counts_lost_frames(hub, debrief, after, own, last_sent)
      and only_counts_misses(hub, debrief, after, own)
    :bye => ends_just_theirs(hub.floors, floors, name)
    :press(channel, :emergency) => floors.call_on(channel) is some(granted)
      and granted.speaker == name
      and granted.kind is :emergency
      and every _, call in hub.floors.calls {
        floors.has(call) == not is_in_the_way(hub.floors, call, name, channel)
      }
    :stop(call_id) => asker.role is :instructor and ends_just_that(hub.floors, floors, call_id)
    :join(a, b) => asker.role is :instructor
      and floors.joins.are_joined(a, b)
      and every _, call in hub.floors.calls {
        floors.has(call) == not yields_to_join(hub.floors, call, a, b)
      }
    :clear => asker.role is :instructor and ends_no_call(hub.floors, floors)
    else => false
  }
}

// The command was obeyed, and the cuts that it made are still to be recorded.
pub spec fn leaves_cuts(
  hub: Hub,
  floors: Floors,
  debrief: Debrief,
  after: Debrief,
  cuts: [Cut],
  asker: Login,
  command: Command,
) -> Bool {
  obeys(hub, floors, debrief, after, asker, command)
    and if cause_of(command) is some(cause) {
      reports_cuts(hub, floors, cuts, cause) and identical(after, debrief)
    } else {
      cuts.is_empty()
    }
}
