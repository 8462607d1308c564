// Carries out a radio's commands.
import ./call_signs { CallSign }
import ./debriefs { Debrief }
import ./hub { Cut, Hub }
import ./instructors
import ./protocol { Answer, Command }
import ./refusals { Refusal }
import ./sessions { Login, Session }

// Adds any calls that the command cuts off to `cuts`.
pub fn run(
  edit hub: Hub,
  edit debrief: Debrief,
  edit session: Session,
  edit cuts: List<Cut>,
  command: Command,
  now: MonotonicTime,
) -> Answer fails Refusal {
  proved require if session.login is some(login) { hub.scanners.has(login.call_sign) }

  // A radio only takes a call sign that's free, and only gives up its own.
  claim if session.login is some(login) {
    (old session).login == login
      or ((old session).login is none and not (old hub).scanners.has(login.call_sign))
  }

  claim every name: CallSign {
    hub.scanners.has(name)
      == (session.is_of(name) or ((old hub).scanners.has(name) and not (old session).is_of(name)))
  }

  claim if (old session).login?.role != :instructor {
    Hub.join never called and Hub.split never called and Debrief.clear never called
  }

  claim if succeeds and result is :page(page) {
    (old session).login is some(asker) and every (subject, _) in page.lines {
      asker.role is :instructor or subject.listener == asker.call_sign
    }
  }

  login = session.login else {
    :log_in(call_sign, key) = command else fail :not_logged_in
    role = instructors.role_for(session.peer, key)
    hub.enter(call_sign)
    session.login = Login { call_sign, role }
    return :done
  }

  if login.role is :volunteer and needs_instructor(command, login.call_sign) {
    fail :not_instructor
  }

  name = login.call_sign
  match command {
    :log_in(_, _) => fail :already_logged_in
    :ping => {}
    :bye => {
      cuts.extend(hub.leave(name, now))
      session.login = none
    }
    :scan(channels) => hub.scan(name, channels)
    :press(channel, kind) => {
      grant = hub.press(name, channel, kind, now)
      cuts.extend(grant.cuts)
      return :granted(grant.call_id)
    }
    :release(call_id, last_frame) => {
      if hub.release(name, call_id, last_frame, now) is some(loss) {
        debrief.record_loss(loss, Clock.now())
      }
    }
    :join(a, b) => cuts.extend(hub.join(a, b, now))
    :split(channel) => hub.split(channel)
    :list_joined(channel) => return :joined(hub.joined_with(channel))
    :debrief(whose, from) => return :page(debrief.page(whose, from))
    :clear => debrief.clear()
  }

  :done
}

fn needs_instructor(command: Command, asker: CallSign) -> Bool {
  match command {
    :join(_, _) | :split(_) | :clear => true
    :debrief(whose, _) => whose != :only(asker)
    :log_in(_, _) | :ping | :bye | :scan(_) | :press(_, _) | :release(_, _) | :list_joined(_) =>
      false
  }
}
