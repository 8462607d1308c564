// Carries out a radio's commands.
import ./hub { Cut, Hub }
import ./protocol { Answer, Command }
import ./refusals { Refusal }
import ./sessions { Session }

// Adds any calls that the command cuts off to `cuts`.
pub fn run(
  edit hub: Hub,
  edit session: Session,
  edit cuts: List<Cut>,
  command: Command,
  now: MonotonicTime,
) -> Answer fails Refusal {
  name = session.call_sign else {
    :log_in(wanted) = command else fail :not_logged_in
    hub.enter(wanted)
    session.call_sign = wanted
    return :done
  }

  match command {
    :log_in(_) => fail :already_logged_in
    :ping => {}
    :bye => {
      hub.leave(name, now)
      session.call_sign = none
    }
    :scan(channels) => hub.scan(name, channels)
    :press(channel, kind) => {
      grant = hub.press(name, channel, kind, now)
      cuts.extend(grant.cuts)
      return :granted(grant.call_id)
    }
    :release(call_id) => hub.release(name, call_id, now)
  }

  :done
}
