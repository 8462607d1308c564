// What a command may do, for the claims. It uses none of the code that carries one out.
import ./call_signs { CallSign }
import ./debriefs { Debrief, counts_lost_frames, only_counts_misses }
import ./endings { ends_just_that, ends_just_theirs, ends_no_call, is_in_the_way, yields_to_join }
import ./floors { Cause, Floors }
import ./hub { Hub }
import ./hub_rules { reports_cuts }
import ./mayday_rules { closes_just_that, opens_mayday }
import ./protocol { Command }
import ./reports { Cut }
import ./sessions { Login, Session }

// A radio only takes a call sign that's free, and only gives up its own.
pub spec fn respects_call_signs(before: Hub, after: Hub, was: Session, session: Session) -> Bool {
  (if session.login is some(login) {
    was.login == login or (was.login is none and not before.scanners.has(login.call_sign))
  })
    and every name: CallSign {
      after.scanners.has(name)
        == (session.is_of(name) or (before.scanners.has(name) and not was.is_of(name)))
    }
}

// Only an emergency opens a mayday, and only an instructor closes one. No command answers one.
pub spec fn respects_maydays(before: Hub, after: Hub, login: Login?, command: Command?) -> Bool {
  identical(after.maydays, before.maydays) or match (login, command) {
    (some(asker), some(:press(channel, :emergency))) =>
      opens_mayday(before.maydays, after.maydays, after.floors.last_id, asker.call_sign, channel)
    (some(asker), some(:all_clear(id))) =>
      asker.role is :instructor and closes_just_that(before.maydays, after.maydays, id)
    else => false
  }
}

// Why the calls that this command ends were cut off. A release isn't a cut.
pub spec fn cause_of(command: Command) -> Cause? {
  match command {
    :bye => :left
    :press(_, :emergency) => :emergency
    :stop(_) => :stopped
    :join(_, _) => :joined
    else => none
  }
}

// Whether the command has a right to end calls or change the debrief, and ended just those calls
// that it should.
pub spec fn obeys(
  hub_before: Hub,
  floors_after: Floors,
  debrief_before: Debrief,
  debrief_after: Debrief,
  asker: Login,
  command: Command,
) -> Bool {
  name = asker.call_sign
  match command {
    :release(call_id, last_sent) => hub_before.floors.call_by(name) is some(released)
      and released.id == call_id
      and ends_just_theirs(hub_before.floors, floors_after, name)
      and counts_lost_frames(hub_before, debrief_before, debrief_after, released, last_sent)
      and only_counts_misses(hub_before, debrief_before, debrief_after, released)
    :bye => ends_just_theirs(hub_before.floors, floors_after, name)
    :press(channel, :emergency) => floors_after.call_on(channel) is some(granted)
      and granted.speaker == name
      and granted.kind is :emergency
      and every _, call in hub_before.floors.calls {
        floors_after.has(call) == not is_in_the_way(hub_before.floors, call, name, channel)
      }
    :stop(call_id) =>
      asker.role is :instructor and ends_just_that(hub_before.floors, floors_after, call_id)
    :join(a, b) => asker.role is :instructor
      and floors_after.joins.are_joined(a, b)
      and every _, call in hub_before.floors.calls {
        floors_after.has(call) == not yields_to_join(hub_before.floors, call, a, b)
      }
    :clear => asker.role is :instructor and ends_no_call(hub_before.floors, floors_after)
    else => false
  }
}

// The command was obeyed, and the cuts that it made are still to be recorded.
pub spec fn leaves_cuts(
  hub_before: Hub,
  floors_after: Floors,
  debrief_before: Debrief,
  debrief_after: Debrief,
  cuts: [Cut],
  asker: Login,
  command: Command,
) -> Bool {
  obeys(hub_before, floors_after, debrief_before, debrief_after, asker, command)
    and if cause_of(command) is some(cause) {
      reports_cuts(hub_before, floors_after, cuts, cause)
        and identical(debrief_after, debrief_before)
    } else {
      cuts.is_empty()
    }
}
