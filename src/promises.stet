// What one datagram or one sweep does to all the radios and the debrief, for the claims.
part of server

spec fn message_in(bytes: [u8]) -> Message? {
  :ticketed(_, body) = try protocol.parse_datagram(bytes) else return none
  protocol.parse_message(body)
}

spec fn command_in(bytes: [u8]) -> Command? {
  :command(_, text) = try message_in(bytes) else return none
  protocol.parse_command(text)
}

spec fn has_ticket(sender: net.Peer, bytes: [u8]) -> Bool {
  protocol.parse_datagram(bytes) is some(:ticketed(shown, _))
    and any tickets.Issuer.ticket_for(_, peer) returned some(ticket) {
      peer == sender and ticket == shown
    }
}

// Whether the datagram has its sender's ticket, and wasn't over their pace.
spec fn is_let_in(sender: net.Peer, bytes: [u8]) -> Bool {
  has_ticket(sender, bytes) and not Session.keeps_pace returned false
}

spec fn login_at(sessions: Sessions, peer: net.Peer) -> Login? { sessions.by_peer.get(peer)?.login }

spec fn name_at(sessions: Sessions, peer: net.Peer) -> CallSign? {
  login_at(sessions, peer)?.call_sign
}

spec fn is_instructor(sessions: Sessions, peer: net.Peer) -> Bool {
  login_at(sessions, peer)?.role == :instructor
}

spec fn scanner_at(server: Server, peer: net.Peer) -> Scanner? {
  server.hub.scanners.get(try name_at(server.sessions, peer))
}

// `relays` says that a frame carries this turn, as it is once the frame has been sent.
spec fn turn_at(server: Server, peer: net.Peer) -> Int {
  scanner_at(server, peer)?.turn else server.hub.login_turn
}

// An address's turn never goes back, whether or not anyone is logged in there. A turn is only ever
// for one call in one login, so the first frame after a login has a higher one.
spec fn turn_moves_on(before: Server, after: Server, peer: net.Peer) -> Bool {
  call_id = scanner_at(after, peer)?.last_call_id
  turn_at(after, peer) >= turn_at(before, peer)
    and if turn_at(after, peer) == turn_at(before, peer) and call_id is not none {
      call_id == scanner_at(before, peer)?.last_call_id
        and login_at(after.sessions, peer) == login_at(before.sessions, peer)
    }
}

spec fn is_sent_to(sent: [Outgoing], peer: net.Peer) -> Bool {
  any datagram in sent { datagram.to == peer }
}

spec fn goes_to_each_once(sent: [Outgoing]) -> Bool {
  every i in 0..sent.size {
    every j in 0..i { sent[i].to != sent[j].to }
  }
}

spec fn accepts(hub: Hub, speaker: CallSign, frame: Frame) -> Bool {
  hub.floors.call_by(speaker) is some(current)
    and current.id == frame.call_id
    and frame.number > current.last_frame
}

// Given the hub and the debrief as they were, each radio that scans the call is sent this frame, or
// has it counted for a true reason. Any frames that it skipped are counted as lost.
spec fn relays(
  hub: Hub,
  debrief: Debrief,
  after: Server,
  sent: [Outgoing],
  speaker: CallSign,
  frame: Frame,
  now: MonotonicTime,
) -> Bool {
  current = hub.floors.call_by(speaker) else return false
  call = Call { ..current, last_frame: frame.number, last_active: now }
  accepts(hub, speaker, frame)
    and after.hub.floors.has(call)
    and counts_lost_frames(hub, debrief, after.debrief, current, frame.number - 1)
    and (every _, other in hub.floors.calls {
      other.speaker == speaker or after.hub.floors.has(other)
    })
    and only_counts_misses(hub, debrief, after.debrief, call)
    and goes_to_each_once(sent)
    and shows_answers(hub.maydays, after, sent, call)
    and (every datagram in sent {
      name_at(after.sessions, datagram.to) is some(name)
        and is_listener(hub, name, call)
        and is_due(hub.scanners[name], name, after.hub.floors, hub.raised, call, now)
        and after.hub.scanners.get(name) is some(scanner)
        and has_heard(hub.scanners[name], scanner, call)
        and datagram.bytes == protocol.audio_datagram(scanner.turn, call, frame)
    })
    and every peer, session in after.sessions.by_peer {
      if session.login?.call_sign is some(name) and is_listener(hub, name, call) {
        is_sent_to(sent, peer) or any reason: Reason {
          is_fair(
            :missed(reason),
            hub.scanners[name],
            name,
            after.hub.floors,
            hub.raised,
            call,
            now,
          ) and counts_miss(debrief, after.debrief, name, call, reason, frame.number, frame.number)
        }
      }
    }
}

// A mayday is answered by this frame just if it was waiting for one, and its caller's radio is sent
// it. Nothing else about the maydays changes.
spec fn shows_answers(before: Maydays, after: Server, sent: [Outgoing], call: Call) -> Bool {
  open = after.hub.maydays.open
  open.size == before.open.size and every at, was in before.open {
    is_same_mayday(was, open[at])
      and if awaits(was, after.hub.floors.joins, call)
          and reaches(sent, after.sessions, was.caller) {
            open[at].answered?.by == call.speaker
          } else {
            open[at].answered == was.answered
          }
  }
}

spec fn reaches(sent: [Outgoing], sessions: Sessions, name: CallSign) -> Bool {
  any datagram in sent { name_at(sessions, datagram.to) == name }
}

// Each call that's gone has a line with this cause for each of its listeners, and no other line
// changes.
spec fn records_cuts(
  hub_before: Hub,
  floors_after: Floors,
  debrief_before: Debrief,
  debrief_after: Debrief,
  cause: Cause,
) -> Bool {
  (every _, call in hub_before.floors.calls {
    every name: CallSign {
      if not floors_after.has(call) and is_listener(hub_before, name, call) {
        shows_cut(debrief_after, name, call, cause)
      }
    }
  })
    and every subject: Subject {
      keeps_line(debrief_before, debrief_after, subject)
        or (subject.reason == :cut(cause) and any _, call in hub_before.floors.calls {
          call.id == subject.call_id
            and not floors_after.has(call)
            and is_listener(hub_before, subject.listener, call)
        })
    }
}

spec fn records_all(cuts: [Cut], before: Debrief, after: Debrief) -> Bool {
  (every cut in cuts {
    every listener in cut.listeners { shows_cut(after, listener, cut.call, cut.cause) }
  })
    and every subject: Subject {
      keeps_line(before, after, subject) or any cut in cuts { is_about_cut(subject, cut) }
    }
}

proof fn reported_cuts_are_recorded(
  hub_before: Hub,
  floors_after: Floors,
  cuts: [Cut],
  debrief_before: Debrief,
  debrief_after: Debrief,
  cause: Cause,
) {
  about reports_cuts(hub_before, floors_after, cuts, cause),
    records_all(cuts, debrief_before, debrief_after)

  require reports_cuts(hub_before, floors_after, cuts, cause),
    records_all(cuts, debrief_before, debrief_after)

  claim records_cuts(hub_before, floors_after, debrief_before, debrief_after, cause)
}
