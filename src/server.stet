// Decides what to send in answer to each datagram.
import net
import ./protocol
import ./tickets

pub data Outgoing { to: net.Peer, bytes: List<u8> }

pub type Server { issuer: tickets.Issuer }

pub fn Server.new() -> Server { Server { issuer: tickets.Issuer.new() } }

// Whatever isn't in the protocol gets no answer, so two hubs can't be set answering each other.
pub fn Server.receive(self, sender: net.Peer, bytes: [u8]) -> List<Outgoing> {
  datagram = protocol.parse_datagram(bytes) else return []
  ticket = @issuer.ticket_for(sender) else return []
  match datagram {
    :hello => [line_to(sender, protocol.ticket_line(ticket))]
    :ticketed(shown, _) if shown == ticket => []
    :ticketed(_, _) => [line_to(sender, protocol.bad_ticket_line)]
  }
}

fn line_to(peer: net.Peer, line: Str) -> Outgoing { Outgoing { to: peer, bytes: copy line.bytes } }
