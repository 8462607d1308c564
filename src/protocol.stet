// Reads the datagrams that radios send, and writes the hub's.
import codec
import ./call_signs { CallSign }
import ./channels { Channel }
import ./hub { CutReason }
import ./refusals { Refusal }
import ./tickets { Ticket }

// This fits in one packet on any IPv6 path, and on the usual IPv4 ones.
pub const max_datagram_size = 1200

// It's longer than its reply, so that a forged greeting can't amplify a flood.
const greeting = "HELLO priority-scan-radio/1"

const ticket_digits = 16

pub type Datagram = hello | ticketed(Ticket, body: [u8])

pub fn parse_datagram(bytes: [u8]) -> Datagram? {
  if bytes.trim_end() == greeting.bytes { return :hello }
  (digits, body) = bytes.cut(' ')
  :ticketed(try parse_ticket(digits), try body)
}

fn parse_ticket(digits: [u8]) -> Ticket? {
  if digits.size != ticket_digits { return none }
  (try codec.from_hex(digits)).be64(0)
}

// A command is left as text, so that a repeat can be recognized, and a bad one refused by number.
pub type Message = command(number: Int, text: [u8])

pub fn parse_message(body: [u8]) -> Message? {
  (first, rest) = body.cut(' ')
  :command(try first.parse_digits(10), try rest)
}

pub type Command = log_in(CallSign) | ping | bye | press(Channel) | release(call_id: Int)

pub fn parse_command(text: [u8]) -> Command? {
  match (try text.utf8()).words().list() {
    ["LOGIN", name] => :log_in(try call_signs.parse(name))
    ["PING"] => :ping
    ["BYE"] => :bye
    ["PRESS", channel] => :press(try parse_channel(channel))
    ["RELEASE", call_id] => :release(try call_id.parse_digits(10))
    else => none
  }
}

fn parse_channel(word: Str) -> Channel? { Channel.of(try word.parse_digits(10)) }

pub type Answer = done | granted(call_id: Int)

pub fn answer_line(number: Int, answer: Answer) -> Text {
  match answer {
    :done => "{number} OK\n"
    :granted(call_id) => "{number} OK {call_id}\n"
  }
}

pub fn cut_line(call_id: Int, reason: CutReason) -> Text { "CUT {call_id} {reason.name}\n" }

pub fn error_line(number: Int, refusal: Refusal) -> Text { "{number} ERROR {refusal.word}\n" }

pub fn stale_line(number: Int, latest: Int) -> Text { "{number} ERROR stale {latest}\n" }

pub fn ticket_line(ticket: Ticket) -> Text { "TICKET {ticket.hex(ticket_digits)}\n" }

// It's shorter than any datagram that has a ticket.
pub const bad_ticket_line = "BAD-TICKET\n"
