// What the hub remembers about each address: who is there, and their latest command.
import net
import ./call_signs { CallSign }
import ./instructors { Role }

// A laptop that has gone flat or out of range doesn't say goodbye.
const idle_limit = 30s

data Answered { number: Int, command: List<u8>, reply: Text }

pub data Login { call_sign: CallSign, role: Role }

// A session outlasts its BYE, so that a late copy of its LOGIN can't bring it back.
pub type Session {
  pub readonly peer: net.Peer,
  pub login: Login? = none,
  last_heard: MonotonicTime,
  latest: Answered? = none,
}

pub type Arrival = new | repeated(reply: Text) | stale(latest_number: Int)

// The network may repeat and reorder commands, so only one with a higher number is carried out.
pub fn Session.classify(self, number: Int, command: [u8]) -> Arrival {
  claim (result is :new) == (@latest is none or @latest is some(last) and number > last.number)

  latest = @latest else return :new
  if number > latest.number { return :new }
  if number == latest.number and command == latest.command { return :repeated(latest.reply) }
  :stale(latest.number)
}

pub fn Session.remember(edit self, number: Int, command: [u8], reply: Str) {
  @latest = Answered { number, command, reply }
}

pub type Sessions { pub readonly by_peer: Map<net.Peer, Session> = Map() }

pub fn Sessions.new() -> Sessions { Sessions {} }

// Notes that the peer is still there, and opens a session for it if it has none.
pub fn Sessions.heard_from(edit self, peer: net.Peer, now: MonotonicTime) -> edit Session {
  edit session = @by_peer.get_or_insert(peer, Session { peer, last_heard: now })
  session.last_heard = now
  session
}

pub fn Sessions.peer_of(self, name: CallSign) -> net.Peer? {
  for peer, session in @by_peer {
    if session.login?.call_sign == name { return peer }
  }

  none
}

// Forgets the idle sessions, and returns the call signs that they had.
pub fn Sessions.expire(edit self, now: MonotonicTime) -> List<CallSign> {
  gone = @by_peer.filter_map((_, session) => if session.is_idle(now) {
    session.login?.call_sign
  } else {
    none
  })

  @by_peer.retain((_, session) => not session.is_idle(now))
  gone
}

fn Session.is_idle(self, now: MonotonicTime) -> Bool { now - @last_heard >= idle_limit }
