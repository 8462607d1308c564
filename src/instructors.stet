// Tells instructors from volunteers, by the key in INSTRUCTOR_KEY.
import error
import keys
import net
import server/auth_throttle
import ./refusals { Refusal }

pub type Role = volunteer | instructor

pub fn has_key() -> Bool { Keys.get("INSTRUCTOR_KEY") is not none }

// Someone who offers a wrong key is refused, and not let in as a volunteer, so that they find out.
pub fn role_for(peer: net.Peer, offered: Text?) -> Role fails Refusal {
  claim if succeeds and result is :instructor { offered is some(key) and was_matched(key) }

  key = offered else return :volunteer
  endpoint = peer.endpoint() else panic("a ticket is only given to an IP address")

  // Unlike a connection's, this source is limited on a private network too, where the hub runs.
  match auth_throttle.attempt(auth_throttle.from_forwarded(endpoint.address), () => unlock(key)) {
    :valid(role) => role
    :invalid => fail :wrong_key
    :try_later => fail :try_later
  }
}

// Whether the host has said that this is the instructors' key.
pub spec fn was_matched(offered: Str) -> Bool {
  any Keys.get(name) returned some(key) {
    name == "INSTRUCTOR_KEY" and any keys.equal(checked, given) returned some(_) {
      identical(checked, key) and given == offered.bytes
    }
  }
}

fn unlock(offered: Str) -> Role? {
  matched = keys.equal(try Keys.get("INSTRUCTOR_KEY"), offered) catch e {
    fail error.other("the instructors' key couldn't be checked: {e}")
  }

  if matched is none { none } else { :instructor }
}
