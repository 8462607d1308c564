// Decides what to send in reply to each datagram.
part promises

import net
import ./call_signs { CallSign }
import ./command_rules { cause_of, obeys, respects_maydays }
import ./commands { Results }
import ./debriefs {
  Debrief, Subject, counts_lost_frames, counts_miss, is_about_cut, keeps_line, only_counts_misses,
  shows_cut,
}
import ./endings { ends_no_call, is_silent, starts_no_call }
import ./fairness { is_due, is_fair }
import ./floors { Call, Cause, Floors }
import ./hub { AllClear, Hub }
import ./hub_rules { is_listener, keeps_turns, reports_cuts }
import ./instructors { was_matched }
import ./mayday_rules { awaits, is_same_mayday }
import ./maydays { Maydays, RealTime }
import ./protocol { Command, Frame, Message }
import ./reports { Cut, Relay }
import ./scanners { Reason, Scanner, has_heard }
import ./sessions { Login, Session, Sessions }
import ./tickets

pub data Outgoing { to: net.Peer, bytes: List<u8> }

pub type Server { issuer: tickets.Issuer, sessions: Sessions, hub: Hub, debrief: Debrief }
  // A call sign is one radio's alone, so what's kept from a name is kept from that radio.
  claim every peer, session in @sessions.by_peer {
    every other_peer, other in @sessions.by_peer {
      if session.login is some(login) and other.is_of(login.call_sign) { peer == other_peer }
    }
  }
  // The hub's listeners are just the radios that are logged in.
  claim every _, session in @sessions.by_peer {
    if session.login is some(login) { @hub.scanners.has(login.call_sign) }
  }
  claim every name, _ in @hub.scanners { @sessions.peer_of(name) is not none }
  // A call goes silent before its speaker's radio times out.
  claim every _, call in @hub.floors.calls {
    every _, session in @sessions.by_peer {
      if session.is_of(call.speaker) { call.last_active <= session.last_heard }
    }
  }
  // However late the network delivers a frame, it can't make a radio drop a newer one.
  claim every method {
    every peer: net.Peer { turn_moves_on(old self, self, peer) }
  }

pub fn Server.new() -> Server {
  Server {
    issuer: tickets.Issuer.new(),
    sessions: Sessions.new(),
    hub: Hub.new(),
    debrief: Debrief.new(),
  }
}

// Whatever isn't in the protocol gets no reply, so two hubs can't be set replying to each other.
pub fn Server.receive(
  edit self,
  sender: net.Peer,
  bytes: [u8],
  now: MonotonicTime,
) -> List<Outgoing> {
  // A datagram without its sender's ticket changes nothing, and nobody else hears of it.
  claim if not has_ticket(sender, bytes) {
    identical(self, old self) and result.size <= 1 and every reply in result { reply.to == sender }
  }

  // A frame is relayed in full, or else changes nothing, so that it's later counted as lost.
  claim if message_in(bytes) is some(:frame(frame)) {
    (identical(@hub, old @hub) and identical(@debrief, old @debrief))
      or (name_at(old @sessions, sender) is some(speaker)
        and relays(old @hub, old @debrief, self, result, speaker, frame, now))
  }

  // Whoever has the floor always has a new frame relayed, given their ticket and a fair pace.
  claim if message_in(bytes) is some(:frame(frame))
      and name_at(old @sessions, sender) is some(speaker)
      and accepts(old @hub, speaker, frame) {
    if is_let_in(sender, bytes) {
      relays(old @hub, old @debrief, self, result, speaker, frame, now)
    }
  }

  // Anything else only ends a call or changes the debrief as a logged-in radio's command may.
  claim if message_in(bytes) is not some(:frame(_)) {
    (ends_no_call(old @hub.floors, @hub.floors) and identical(@debrief, old @debrief))
      or (command_in(bytes) is some(command)
        and login_at(old @sessions, sender) is some(asker)
        and obeys(old @hub, @hub.floors, old @debrief, @debrief, asker, command)
        and if cause_of(command) is some(cause) {
          records_cuts(old @hub, @hub.floors, old @debrief, @debrief, cause)
        })
  }

  claim if message_in(bytes) is not some(:frame(_)) {
    respects_maydays(old @hub, @hub, login_at(old @sessions, sender), command_in(bytes))
  }

  // A mayday stays open until an instructor's ALLCLEAR names it.
  claim every was in old @hub.maydays.open {
    (any mayday in @hub.maydays.open { is_same_mayday(was, mayday) })
      or (command_in(bytes) == :all_clear(was.id) and is_instructor(old @sessions, sender))
  }

  // A datagram only logs its own sender in or out, and only the key makes them an instructor.
  claim every peer: net.Peer {
    peer == sender or login_at(@sessions, peer) == login_at(old @sessions, peer)
  }

  claim if is_instructor(@sessions, sender) and not is_instructor(old @sessions, sender) {
    command_in(bytes) is some(:log_in(_, some(key))) and was_matched(key)
  }

  datagram = protocol.parse_datagram(bytes) else return []
  ticket = @issuer.ticket_for(sender) else return []
  :ticketed(shown, body) = datagram else return [line_to(sender, protocol.ticket_line(ticket))]
  if shown != ticket { return [line_to(sender, protocol.bad_ticket_line)] }

  message = protocol.parse_message(body) else return []
  edit session = @sessions.admit(sender, now) catch overload {
    return match (overload, message) {
      (:hub_full, :command(number, _)) => [
        line_to(sender, protocol.reply_text(number, :refused(:hub_full))),
      ]
      (:hub_full, :frame(frame)) => [call_is_over(sender, frame)]
      (:too_fast, _) => []
    }
  }

  match message {
    :command(number, text) => {
      match session.classify(number, text) {
        :repeated(reply) => return [line_to(sender, reply)]
        :stale(latest) => return [line_to(sender, protocol.stale_line(number, latest))]
        :new => {}
      }

      results = carry_out(edit @hub, edit @debrief, edit session, text, now)
      reply = protocol.reply_text(number, results.reply)
      session.remember(number, text, reply)

      // Each call sign is now the sender's, or else still has the radio that it had.
      prove every name, _ in @hub.scanners { @sessions.peer_of(name) is not none } by {
        prove name_at(@sessions, sender) == name
          or ((old @sessions).peer_of(name) is some(peer) and name_at(@sessions, peer) == name)
      }

      var notices = report(edit @debrief, @sessions, results.cuts)
      if results.all_clear is some(given) { notices.extend(announce(@sessions, given)) }
      [line_to(sender, reply)] + notices
    }
    :frame(frame) => {
      speaker = session.login?.call_sign else return [call_is_over(sender, frame)]
      @relay(sender, speaker, frame, now)
    }
  }
}

fn carry_out(
  edit hub: Hub,
  edit debrief: Debrief,
  edit session: Session,
  text: [u8],
  now: MonotonicTime,
) -> Results {
  proved require if session.login is some(login) { hub.scanners.has(login.call_sign) }

  command = protocol.parse_command(text) else return Results { reply: :refused(:bad_command) }
  commands.run(edit hub, edit debrief, edit session, command, now) catch refusal {
    Results { reply: :refused(refusal) }
  }
}

fn Server.relay(
  edit self,
  sender: net.Peer,
  speaker: CallSign,
  frame: Frame,
  now: MonotonicTime,
) -> List<Outgoing> {
  proved require name_at(@sessions, sender) == speaker, now <= @sessions.by_peer[sender].last_heard
  claim identical(@sessions, old @sessions)
  claim if accepts(old @hub, speaker, frame) {
    relays(old @hub, old @debrief, self, result, speaker, frame, now)
  } else {
    identical(@hub, old @hub)
      and identical(@debrief, old @debrief)
      and every datagram in result { datagram == call_is_over(sender, frame) }
  }

  // The speaker's own radio is never sent the frame.
  claim if accepts(old @hub, speaker, frame) {
    every datagram in result { datagram.to != sender }
  }

  real_time = RealTime.now()
  relay = @hub.relay(speaker, frame.call_id, frame.number, now, real_time) catch refusal {
    return match refusal {
      :no_such_call => [call_is_over(sender, frame)]
      :not_new => []
    }
  }

  @debrief.record_relay(relay, real_time.utc)
  audio = audio_for(@sessions, relay, frame)

  // Each listener has a radio, so whoever was picked to hear the frame is sent it.
  prove every name: CallSign {
    reaches(audio, @sessions, name) == (relay.outcomes.get(name) is some(:heard(_)))
  } by {
    prove if relay.outcomes.get(name) is some(:heard(_)) {
      @sessions.peer_of(name) is some(peer)
        and name_at(@sessions, peer) == name
        and is_sent_to(audio, peer)
    }
  }

  // Each of the others has the frame counted, for the reason that the hub gave.
  prove every name: CallSign {
    if is_listener(old @hub, name, relay.call) and not reaches(audio, @sessions, name) {
      relay.outcomes.get(name) is some(:missed(reason))
        and is_fair(
          :missed(reason),
          (old @hub).scanners[name],
          name,
          @hub.floors,
          old @hub.raised,
          relay.call,
          now,
        )
        and counts_miss(
          old @debrief,
          @debrief,
          name,
          relay.call,
          reason,
          frame.number,
          frame.number,
        )
    }
  }

  audio
}

fn audio_for(sessions: Sessions, relay: Relay, frame: Frame) -> List<Outgoing> {
  // Audio only goes to the listeners who were picked to hear it, and to each address once.
  claim every datagram in result {
    sessions.by_peer.get(datagram.to)?.login is some(login)
      and relay.outcomes.get(login.call_sign) is some(:heard(turn))
      and datagram.bytes == protocol.audio_datagram(turn, relay.call, frame)
  }

  // Each of them is sent it.
  claim every peer, session in sessions.by_peer {
    if session.login is some(login) and relay.outcomes.get(login.call_sign) is some(:heard(_)) {
      is_sent_to(result, peer)
    }
  }

  claim goes_to_each_once(result)

  var outgoing = List<Outgoing>()
  for peer, session in sessions.by_peer {
    if session.login is some(login) and relay.outcomes.get(login.call_sign) is some(:heard(turn)) {
      outgoing.push(Outgoing { to: peer, bytes: protocol.audio_datagram(turn, relay.call, frame) })
    }
  }

  outgoing
}

// The notice that a call was cut off may be lost, so each further frame gets another.
fn call_is_over(sender: net.Peer, frame: Frame) -> Outgoing {
  line_to(sender, protocol.ended_line(frame.call_id))
}

// Drops the calls and the radios that have gone quiet. If both are due, the calls went silent
// first, while their listeners were still logged in.
pub fn Server.sweep(edit self, now: MonotonicTime) -> List<Outgoing> {
  claim starts_no_call(old @hub.floors, @hub.floors)
  claim every _, call in old @hub.floors.calls { @hub.floors.has(call) == not is_silent(call, now) }
  claim records_cuts(old @hub, @hub.floors, old @debrief, @debrief, :silence)
  claim identical(@hub.maydays, old @hub.maydays)
  claim every peer, session in old @sessions.by_peer {
    @sessions.by_peer.has(peer) == (now - session.last_heard < 30s)
  }

  notices = report(edit @debrief, @sessions, @hub.cut_silent_calls(now))
  spec floors = @hub.floors
  gone = @sessions.expire(now)
  prove every _, call in floors.calls { not gone.has(call.speaker) }
  for at, name in gone {
    invariant keeps_turns(old @hub, @hub)
    invariant identical(@hub.maydays, old @hub.maydays)
    invariant identical(@hub.floors, floors)
    invariant every listener, _ in @hub.scanners {
      @sessions.peer_of(listener) is not none or gone[at..].has(listener)
    }

    _ = @hub.leave(name, now)  // This cuts no call, since any of theirs was cut for silence.
  }

  notices
}

// Puts the cuts in the debrief, and returns a notice for each speaker who is still logged in.
fn report(edit debrief: Debrief, sessions: Sessions, cuts: [Cut]) -> List<Outgoing> {
  proved require every cut in cuts {
    every other in cuts { cut.call.id != other.call.id or cut.call == other.call }
  }

  proved require every cut in cuts {
    cut.cause is :left or sessions.peer_of(cut.call.speaker) is not none
  }

  claim if cuts.is_empty() { identical(debrief, old debrief) }
  claim records_all(cuts, old debrief, debrief)

  var notices = List<Outgoing>()
  for cut in cuts {
    debrief.record_cut(cut, Clock.now())
    if cut.cause is not :left { notices.push(notice_of(sessions, cut)) }
  }

  notices
}

fn notice_of(sessions: Sessions, cut: Cut) -> Outgoing {
  proved require sessions.peer_of(cut.call.speaker) is not none

  peer = sessions.peer_of(cut.call.speaker) else panic("a call ends when its speaker logs out")
  line_to(peer, protocol.cut_line(cut.call.id, cut.cause))
}

fn announce(sessions: Sessions, all_clear: AllClear) -> List<Outgoing> {
  var notices = List<Outgoing>()
  for peer, session in sessions.by_peer {
    if session.login is some(login) and all_clear.listeners.has(login.call_sign) {
      notices.push(line_to(peer, protocol.all_clear_line(all_clear.mayday)))
    }
  }

  notices
}

fn line_to(peer: net.Peer, line: Str) -> Outgoing { Outgoing { to: peer, bytes: copy line.bytes } }
