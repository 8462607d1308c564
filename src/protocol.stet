// Reads the datagrams that radios send.
import codec
import ./tickets { Ticket }

// This fits in one packet on any IPv6 path, and on the usual IPv4 ones.
pub const max_datagram_size = 1200

// It's longer than its reply, so that a forged greeting can't amplify a flood.
const greeting = "HELLO priority-scan-radio/1"

const ticket_digits = 16

pub type Datagram = hello | ticketed(Ticket, body: [u8])

pub fn parse_datagram(bytes: [u8]) -> Datagram? {
  if bytes.trim_end() == greeting.bytes { return :hello }
  (digits, body) = bytes.cut(' ')
  :ticketed(try parse_ticket(digits), try body)
}

fn parse_ticket(digits: [u8]) -> Ticket? {
  if digits.size != ticket_digits { return none }
  (try codec.from_hex(digits)).be64(0)
}

pub fn ticket_line(ticket: Ticket) -> Text { "TICKET {ticket.hex(ticket_digits)}\n" }

// It's shorter than any datagram that has a ticket.
pub const bad_ticket_line = "BAD-TICKET\n"
