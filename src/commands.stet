// Carries out a radio's commands.
import ./hub { Hub }
import ./protocol { Answer, Command }
import ./refusals { Refusal }
import ./sessions { Session }

pub fn run(edit hub: Hub, edit session: Session, command: Command, now: MonotonicTime) -> Answer
    fails Refusal {
  name = session.call_sign else {
    :log_in(wanted) = command else fail :not_logged_in
    hub.enter(wanted)
    session.call_sign = wanted
    return :done
  }

  match command {
    :log_in(_) => fail :already_logged_in
    :ping => {}
    :bye => {
      hub.leave(name, now)
      session.call_sign = none
    }
    :scan(channels) => hub.scan(name, channels)
    :press(channel) => return :granted(hub.press(name, channel, now))
    :release(call_id) => hub.release(name, call_id, now)
  }

  :done
}
