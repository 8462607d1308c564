// Carries out a radio's commands.
import ./call_signs { CallSign }
import ./debriefs { Debrief, counts_lost_frames, only_counts_misses }
import ./endings { ends_just_that, ends_just_theirs, ends_no_call, is_in_the_way, yields_to_join }
import ./floors { Cause, Floors }
import ./hub { AllClear, Hub }
import ./hub_rules { keeps_turns, reports_cuts }
import ./instructors
import ./mayday_rules { closes_just_that, opens_mayday }
import ./maydays { RealTime }
import ./protocol { Answer, Command }
import ./refusals { Refusal }
import ./reports { Cut }
import ./sessions { Login, Session }

// Adds any calls that the command cuts off to `cuts`, and sets `all_clear` if it closes a mayday.
pub fn run(
  edit hub: Hub,
  edit debrief: Debrief,
  edit session: Session,
  edit cuts: List<Cut>,
  edit all_clear: AllClear?,
  command: Command,
  now: MonotonicTime,
) -> Answer fails Refusal {
  proved require if session.login is some(login) { hub.scanners.has(login.call_sign) }
  proved require cuts.is_empty()

  claim (ends_no_call(old hub.floors, hub.floors)
      and identical(debrief, old debrief)
      and cuts.is_empty())
    or ((old session).login is some(asker)
      and leaves_cuts(old hub, hub.floors, old debrief, debrief, cuts, asker, command))

  claim every cut in cuts { cut.cause is :left or hub.scanners.has(cut.call.speaker) }

  // A call only starts for the radio that asked.
  claim every _, call in hub.floors.calls {
    (old hub).floors.has(call) or (session.is_of(call.speaker) and call.last_active == now)
  }

  // A radio only changes its own hold, and only as it asked.
  claim before Hub.hold(_, holder, call_id) {
    (old session).is_of(holder) and command == :hold(call_id)
  }

  claim respects_maydays(old hub, hub, (old session).login, command)
  claim respects_call_signs(old hub, hub, old session, session)
  claim keeps_turns(old hub, hub)
  claim if (old session).login?.role != :instructor {
    Hub.stop never called
      and Hub.join never called
      and Hub.split never called
      and Hub.all_clear never called
      and Debrief.clear never called
  }

  // No call outlasts an instructor's STOP, and one that's refused changes nothing.
  claim if command is :stop(call_id) {
    if (old session).login?.role == :instructor {
      every _, call in hub.floors.calls { call.id != call_id }
    }
  }

  claim if command is :stop(_) and fails {
    identical(hub, old hub) and identical(debrief, old debrief) and cuts.is_empty()
  }

  claim if succeeds and result is :page(page) {
    (old session).login is some(asker) and every (subject, _) in page.lines {
      asker.role is :instructor or subject.listener == asker.call_sign
    }
  }

  login = session.login else {
    :log_in(call_sign, key) = command else fail :not_logged_in
    role = instructors.role_for(session.peer, key)
    hub.enter(call_sign)
    session.login = Login { call_sign, role }
    return :done
  }

  if login.role is :volunteer and needs_instructor(command, login.call_sign) {
    fail :not_instructor
  }

  name = login.call_sign
  match command {
    :log_in(_, _) => fail :already_logged_in
    :ping => {}
    :bye => {
      cuts.extend(hub.leave(name, now))
      session.login = none
    }
    :scan(channels) => hub.scan(name, channels)
    :hold(call_id) => hub.hold(name, call_id)
    :press(channel, kind) => {
      grant = hub.press(name, channel, kind, now, RealTime.now())
      cuts.extend(grant.cuts)
      return :granted(grant.call_id)
    }
    :release(call_id, last_frame) => {
      if hub.release(name, call_id, last_frame, now) is some(loss) {
        debrief.record_loss(loss, Clock.now())
      }
    }
    :stop(call_id) => cuts.push(hub.stop(call_id, now))
    :join(a, b) => cuts.extend(hub.join(a, b, now))
    :split(channel) => hub.split(channel)
    :list_joined(channel) => return :joined(hub.joined_with(channel))
    :debrief(whose, from) => return :page(debrief.page(whose, from))
    :clear => debrief.clear()
    :list_maydays(from) => return :maydays(hub.maydays.page(from))
    :all_clear(id) => all_clear = hub.all_clear(id)
  }

  :done
}

fn needs_instructor(command: Command, asker: CallSign) -> Bool {
  match command {
    :stop(_) | :join(_, _) | :split(_) | :clear | :all_clear(_) => true
    :debrief(whose, _) => whose != :only(asker)
    :log_in(_, _) | :ping | :bye | :scan(_) | :hold(_) | :press(_, _) | :release(_, _) => false
    :list_joined(_) | :list_maydays(_) => false
  }
}

// A radio only takes a call sign that's free, and only gives up its own.
pub spec fn respects_call_signs(before: Hub, after: Hub, was: Session, session: Session) -> Bool {
  (if session.login is some(login) {
    was.login == login or (was.login is none and not before.scanners.has(login.call_sign))
  })
    and every name: CallSign {
      after.scanners.has(name)
        == (session.is_of(name) or (before.scanners.has(name) and not was.is_of(name)))
    }
}

// Only an emergency opens a mayday, and only an instructor closes one. No command answers one.
pub spec fn respects_maydays(before: Hub, after: Hub, login: Login?, command: Command?) -> Bool {
  identical(after.maydays, before.maydays) or match (login, command) {
    (some(asker), some(:press(channel, :emergency))) =>
      opens_mayday(before.maydays, after.maydays, after.floors.last_id, asker.call_sign, channel)
    (some(asker), some(:all_clear(id))) =>
      asker.role is :instructor and closes_just_that(before.maydays, after.maydays, id)
    else => false
  }
}

// Why the calls that this command ends were cut off. A release isn't a cut.
pub spec fn cause_of(command: Command) -> Cause? {
  match command {
    :bye => :left
    :press(_, :emergency) => :emergency
    :stop(_) => :stopped
    :join(_, _) => :joined
    else => none
  }
}

// Whether the command has a right to end calls or change the debrief, and ended just those calls
// that it should. `hub` and `debrief` are as they were before it.
pub spec fn obeys(
  hub: Hub,
  floors: Floors,
  debrief: Debrief,
  after: Debrief,
  asker: Login,
  command: Command,
) -> Bool {
  name = asker.call_sign
  match command {
    :release(call_id, last_sent) => hub.floors.call_by(name) is some(own)
      and own.id == call_id
      and ends_just_theirs(hub.floors, floors, name)
      and counts_lost_frames(hub, debrief, after, own, last_sent)
      and only_counts_misses(hub, debrief, after, own)
    :bye => ends_just_theirs(hub.floors, floors, name)
    :press(channel, :emergency) => floors.call_on(channel) is some(granted)
      and granted.speaker == name
      and granted.kind is :emergency
      and every _, call in hub.floors.calls {
        floors.has(call) == not is_in_the_way(hub.floors, call, name, channel)
      }
    :stop(call_id) => asker.role is :instructor and ends_just_that(hub.floors, floors, call_id)
    :join(a, b) => asker.role is :instructor
      and floors.joins.are_joined(a, b)
      and every _, call in hub.floors.calls {
        floors.has(call) == not yields_to_join(hub.floors, call, a, b)
      }
    :clear => asker.role is :instructor and ends_no_call(hub.floors, floors)
    else => false
  }
}

// The command was obeyed, and the cuts that it made are still to be recorded.
pub spec fn leaves_cuts(
  hub: Hub,
  floors: Floors,
  debrief: Debrief,
  after: Debrief,
  cuts: [Cut],
  asker: Login,
  command: Command,
) -> Bool {
  obeys(hub, floors, debrief, after, asker, command)
    and if cause_of(command) is some(cause) {
      reports_cuts(hub, floors, cuts, cause) and identical(after, debrief)
    } else {
      cuts.is_empty()
    }
}
