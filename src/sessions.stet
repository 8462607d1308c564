// What the hub remembers about each address: who is there, and their latest command.
import net
import rate_limit { Bucket, BucketLimit }
import ./call_signs { CallSign }
import ./instructors { Role }

// A laptop that has gone flat or out of range doesn't say goodbye.
const idle_limit = 30s

const max_sessions = 256

// This lets a brigade share a router, and keeps one laptop from taking every place.
const max_sessions_per_address = 64

// Each frame goes out to every listener, so one radio's flood would be multiplied. Frames of 20 ms
// use a quarter of this.
const pace = BucketLimit { n: 200, per: 1s, burst: 400 }

data LatestCommand { number: Int, command: List<u8>, reply: Text }

pub data Login { call_sign: CallSign, role: Role }

// A session outlasts its BYE, so that a late copy of its LOGIN can't bring it back.
pub type Session {
  pub readonly peer: net.Peer,
  pub login: Login? = none,
  pub readonly last_heard: MonotonicTime,
  latest: LatestCommand? = none,
  allowance: Bucket,
}

pub fn Session.is_of(self, name: CallSign) -> Bool { @login?.call_sign == name }

pub type Arrival = new | repeated(reply: Text) | stale(latest_number: Int)

// The network may repeat and reorder commands, so only one with a higher number is carried out.
pub fn Session.classify(self, number: Int, command: [u8]) -> Arrival {
  claim (result is :new) == (@latest is none or @latest is some(last) and number > last.number)

  latest = @latest else return :new
  if number > latest.number { return :new }
  if number == latest.number and command == latest.command { return :repeated(latest.reply) }
  :stale(latest.number)
}

pub fn Session.remember(edit self, number: Int, command: [u8], reply: Str) {
  @latest = LatestCommand { number, command, reply }
}

pub type Sessions { pub readonly by_peer: Map<net.Peer, Session> = Map() }

pub fn Sessions.new() -> Sessions { Sessions {} }

pub type Overload = hub_full | too_fast

// Notes that the peer is still there, and opens a session for it if it has none.
pub fn Sessions.admit(edit self, peer: net.Peer, now: MonotonicTime) -> edit Session
    fails Overload {
  if not @by_peer.has(peer) and not @has_room_for(peer) { fail :hub_full }
  edit session = @by_peer.get_or_insert(peer, Session {
    peer,
    last_heard: now,
    allowance: Bucket.full(pace, now),
  })

  session.last_heard = max(session.last_heard, now)
  if not session.keeps_pace(now) { fail :too_fast }
  session
}

// Counts one datagram against the radio's allowance.
fn Session.keeps_pace(edit self, now: MonotonicTime) -> Bool {
  @allowance.try_take(pace, now) is :allowed
}

fn Sessions.has_room_for(self, peer: net.Peer) -> Bool {
  address = peer.endpoint()?.address
  @by_peer.size < max_sessions
    and @by_peer.count((other, _) => other.endpoint()?.address == address)
      < max_sessions_per_address
}

pub fn Sessions.peer_of(self, name: CallSign) -> net.Peer? {
  claim if result is some(peer) { @by_peer.get(peer) is some(session) and session.is_of(name) }
  claim if result is none {
    every _, session in @by_peer { not session.is_of(name) }
  }

  for peer, session in @by_peer {
    if session.is_of(name) { return peer }
  }

  none
}

// Forgets the idle sessions, and returns the call signs that they had.
pub fn Sessions.expire(edit self, now: MonotonicTime) -> List<CallSign> {
  claim every peer, session in @by_peer {
    (old @by_peer).get(peer) == session and not session.is_idle(now)
  }

  claim every peer, session in old @by_peer {
    if session.is_idle(now) {
      if session.login is some(login) { result.has(login.call_sign) }
    } else {
      @by_peer.get(peer) == session
    }
  }

  claim every name in result {
    any _, session in old @by_peer { session.is_of(name) and session.is_idle(now) }
  }

  gone = @by_peer.filter_map((_, session) => if session.is_idle(now) {
    session.login?.call_sign
  } else {
    none
  })

  @by_peer.retain((_, session) => not session.is_idle(now))
  gone
}

pub fn Session.is_idle(self, now: MonotonicTime) -> Bool { now - @last_heard >= idle_limit }
