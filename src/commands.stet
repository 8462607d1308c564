// Carries out a radio's commands.
import ./call_signs { CallSign }
import ./command_rules { leaves_cuts, respects_call_signs, respects_maydays }
import ./debriefs { Debrief }
import ./endings { ends_no_call }
import ./hub { AllClear, Hub }
import ./hub_rules { keeps_turns }
import ./instructors
import ./maydays { RealTime }
import ./protocol { Command, Reply }
import ./refusals { Refusal }
import ./reports { Cut }
import ./sessions { Login, Session }

// The reply to a command, any calls that it cut off, and the mayday if it closed one.
pub data Results { reply: Reply = :done, cuts: List<Cut> = [], all_clear: AllClear? = none }

pub fn run(
  edit hub: Hub,
  edit debrief: Debrief,
  edit session: Session,
  command: Command,
  now: MonotonicTime,
) -> Results fails Refusal {
  proved require if session.login is some(login) { hub.scanners.has(login.call_sign) }

  claim if fails {
    ends_no_call(old hub.floors, hub.floors) and identical(debrief, old debrief)
  }

  claim if succeeds {
    (ends_no_call(old hub.floors, hub.floors)
        and identical(debrief, old debrief)
        and result.cuts.is_empty())
      or ((old session).login is some(asker)
        and leaves_cuts(old hub, hub.floors, old debrief, debrief, result.cuts, asker, command))
  }

  claim if succeeds {
    every cut in result.cuts { cut.cause is :left or hub.scanners.has(cut.call.speaker) }
  }

  // A call only starts for the radio that asked.
  claim every _, call in hub.floors.calls {
    (old hub).floors.has(call) or (session.is_of(call.speaker) and call.last_active == now)
  }

  // A radio only changes its own hold, and only as it asked.
  claim before Hub.hold(_, holder, call_id) {
    (old session).is_of(holder) and command == :hold(call_id)
  }

  claim respects_maydays(old hub, hub, (old session).login, command)
  claim respects_call_signs(old hub, hub, old session, session)
  claim keeps_turns(old hub, hub)
  claim session.last_heard == old session.last_heard
  claim if (old session).login?.role != :instructor {
    Hub.stop never called
      and Hub.join never called
      and Hub.split never called
      and Hub.all_clear never called
      and Debrief.clear never called
  }

  // No call outlasts an instructor's STOP, and one that's refused changes nothing.
  claim if command is :stop(call_id) {
    if (old session).login?.role == :instructor {
      every _, call in hub.floors.calls { call.id != call_id }
    }
  }

  claim if command is :stop(_) and fails {
    identical(hub, old hub) and identical(debrief, old debrief)
  }

  claim if succeeds and result.reply is :page(page) {
    (old session).login is some(asker) and every (subject, _) in page.lines {
      asker.role is :instructor or subject.listener == asker.call_sign
    }
  }

  login = session.login else {
    :log_in(call_sign, key) = command else fail :not_logged_in
    role = instructors.role_for(session.peer, key)
    hub.enter(call_sign)
    session.login = Login { call_sign, role }
    return Results {}
  }

  if login.role is :volunteer and needs_instructor(command, login.call_sign) {
    fail :not_instructor
  }

  name = login.call_sign
  match command {
    :log_in(_, _) => fail :already_logged_in
    :ping => {}
    :bye => {
      cuts = hub.leave(name, now)
      session.login = none
      return Results { cuts }
    }
    :scan(channels) => hub.scan(name, channels)
    :hold(call_id) => hub.hold(name, call_id)
    :press(channel, kind) => {
      grant = hub.press(name, channel, kind, now, RealTime.now())
      return Results { reply: :granted(grant.call_id), cuts: grant.cuts }
    }
    :release(call_id, last_frame) => {
      if hub.release(name, call_id, last_frame, now) is some(loss) {
        debrief.record_loss(loss, Clock.now())
      }
    }
    :stop(call_id) => return Results { cuts: [hub.stop(call_id, now)] }
    :join(a, b) => return Results { cuts: hub.join(a, b, now) }
    :split(channel) => hub.split(channel)
    :list_joined(channel) => return Results { reply: :joined(hub.joined_with(channel)) }
    :debrief(whose, from) => return Results { reply: :page(debrief.page(whose, from)) }
    :clear => debrief.clear()
    :list_maydays(from) => return Results { reply: :maydays(hub.maydays.page(from)) }
    :all_clear(id) => return Results { all_clear: hub.all_clear(id) }
  }

  Results {}
}

fn needs_instructor(command: Command, asker: CallSign) -> Bool {
  match command {
    :stop(_) | :join(_, _) | :split(_) | :clear | :all_clear(_) => true
    :debrief(whose, _) => whose != :only(asker)
    :log_in(_, _) | :ping | :bye | :scan(_) | :hold(_) | :press(_, _) | :release(_, _) => false
    :list_joined(_) | :list_maydays(_) => false
  }
}
