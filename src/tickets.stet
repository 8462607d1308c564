// A datagram's sender can be forged. So the hub gives each address a ticket, which only someone who
// receives at that address can know, and acts on nothing that comes without it. Otherwise a forger
// could talk as someone else, or aim a stream of audio at a stranger.
import keys
import net

pub type Ticket = u64

// A ticket is a signature of its address, so a flood of greetings uses no memory.
pub type Issuer { key: keys.Key }

pub fn Issuer.new() -> Issuer { Issuer { key: Keys.random() } }

// Returns none if the host couldn't sign, as happens during a shutdown.
pub fn Issuer.ticket_for(self, peer: net.Peer) -> Ticket? {
  endpoint = try peer.endpoint()
  address: Text = "{endpoint}%{peer.zone}"
  :ok(signature) = Keys.sign(@key, address) else return none
  signature.be64(0)
}
