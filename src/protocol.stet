// Reads the datagrams that radios send, and writes the hub's.
import codec
import time
import ./call_signs { CallSign }
import ./channels { Channel }
import ./debriefs { Extent, Page, Subject, Tally, Whose }
import ./floors { Call, Cause, Kind }
import ./maydays { Mayday, MaydayPage }
import ./refusals { Refusal }
import ./scanners { Reason, ScanList }
import ./tickets { Ticket }

// This fits in one packet on any IPv6 path, and on the usual IPv4 ones.
pub const max_datagram_size = 1200

// This leaves room for the longest header.
const max_audio_size = 1024

// It's longer than its reply, so that a forged greeting can't amplify a flood.
const greeting = "HELLO priority-scan-radio/1"

const ticket_digits = 16

pub type Datagram = hello | ticketed(Ticket, body: [u8])

pub fn parse_datagram(bytes: [u8]) -> Datagram? {
  if bytes.trim_end() == greeting.bytes { return :hello }
  (digits, body) = bytes.cut(' ')
  :ticketed(try parse_ticket(digits), try body)
}

fn parse_ticket(digits: [u8]) -> Ticket? {
  if digits.size != ticket_digits { return none }
  (try codec.from_hex(digits)).be64(0)
}

// A command is left as text, so that a repeat can be recognized, and a bad one refused by number.
pub type Message = command(number: Int, text: [u8]) | frame(Frame)

// The hub never looks inside the audio, so radios may use any codec.
pub data Frame { call_id: Int, number: u32, audio: [u8] }

pub fn parse_message(body: [u8]) -> Message? {
  (first, rest) = body.cut(' ')
  if first == "FRAME".bytes { return :frame(try parse_frame(try rest)) }
  :command(try first.parse_digits(10), try rest)
}

fn parse_frame(bytes: [u8]) -> Frame? {
  (call_id, rest) = bytes.cut(' ')
  (number, audio) = (try rest).cut(' ')
  if (try audio).size > max_audio_size { return none }
  Frame {
    call_id: try call_id.parse_digits(10),
    number: try parse_frame_number(number),
    audio: try audio,
  }
}

fn parse_frame_number(digits: [u8]) -> u32? { u32.of(try digits.parse_digits(10)) }

pub type Command =
  | log_in(CallSign, key: Text?)
  | ping
  | bye
  | scan(ScanList)
  | hold(call_id: Int?)
  | press(Channel, Kind)
  | release(call_id: Int, last_frame: u32)
  | stop(call_id: Int)
  | join(Channel, Channel)
  | split(Channel)
  | list_joined(Channel)
  | debrief(Whose, from: Size)
  | clear
  | list_maydays(from: Int)
  | all_clear(mayday_id: Int)

pub fn parse_command(text: [u8]) -> Command? {
  line = try text.utf8()
  words = line.words().list()
  match words {
    ["LOGIN", name] => :log_in(try call_signs.parse(name), none)
    ["LOGIN", name, ..] => :log_in(try call_signs.parse(name), key_in(line, name))
    ["PING"] => :ping
    ["BYE"] => :bye
    ["SCAN", ..] => :scan(try parse_scan_list(words[1..]))
    ["PRESS", channel] => :press(try parse_channel(channel), :ordinary)
    ["EMERGENCY", channel] => :press(try parse_channel(channel), :emergency)
    ["RELEASE", call_id, last] =>
      :release(try call_id.parse_digits(10), try parse_frame_number(last))
    // A number that's too large for any call is refused as a call that never began.
    ["STOP", call_id] => :stop(try call_id.parse_size_clamped())
    ["HOLD", call_id] => :hold(try call_id.parse_size_clamped())
    ["HOLD"] => :hold(none)
    ["JOIN", a, b] => :join(try parse_channel(a), try parse_channel(b))
    ["SPLIT", channel] => :split(try parse_channel(channel))
    ["JOINED", channel] => :list_joined(try parse_channel(channel))
    ["DEBRIEF", whose, from] =>
      :debrief(try parse_whose(whose), try Size.of(try from.parse_digits(10)))
    ["CLEAR"] => :clear
    ["MAYDAYS", from] => :list_maydays(try from.parse_size_clamped())
    ["ALLCLEAR", id] => :all_clear(try id.parse_size_clamped())
    else => none
  }
}

// The key is all the rest of a LOGIN, since it may be a phrase.
fn key_in(line: Str, name: Str) -> Str {
  line.trim_start().trim_prefix("LOGIN").trim_start().trim_prefix(name).trim()
}

fn parse_channel(word: Str) -> Channel? { Channel.of(try word.parse_digits(10)) }

fn parse_whose(word: Str) -> Whose? {
  if word == "*" { :everyone } else { :only(try call_signs.parse(word)) }
}

fn parse_scan_list(words: [Str]) -> ScanList? {
  var channels = List<Channel>()
  for word in words { channels.push(try parse_channel(word)) }
  ScanList.of(channels)
}

pub type Reply =
  | done
  | granted(call_id: Int)
  | joined(List<Channel>)
  | page(Page)
  | maydays(MaydayPage)
  | refused(Refusal)

pub fn reply_text(number: Int, reply: Reply) -> Text {
  match reply {
    :done => "{number} OK\n"
    :granted(call_id) => "{number} OK {call_id}\n"
    :joined(joined) => "{number} OK {joined.map(channel => "{channel}").join(" ")}\n"
    :page(page) => "{number} OK {page_text(page)}"
    :maydays(page) => "{number} OK {next_text(page.next)}\n{page.maydays.map(mayday_line).join("")}"
    :refused(refusal) => "{number} ERROR {refusal.word}\n"
  }
}

fn next_text(next: Int?) -> Text {
  if next is some(from) { "{from}" } else { "end" }
}

fn page_text(page: Page) -> Text {
  var text = "{next_text(page.next)} {if page.is_complete { "complete" } else { "incomplete" }}\n"
  for (subject, tally) in page.lines { text.add(debrief_line(subject, tally)) }
  text
}

fn debrief_line(subject: Subject, tally: Tally) -> Text {
  "at={time.format_ms(tally.at)} listener={subject.listener} speaker={tally.speaker}"
    + " channel={tally.channel} call={subject.call_id} kind={tally.kind.name}"
    + " {extent_text(tally.extent)} why={reason_text(subject.reason)}\n"
}

fn extent_text(extent: Extent) -> Text {
  match extent {
    :frames(first, last, count) => "frames={first}-{last} missed={count}"
    :after(frame) => "after={frame}"
  }
}

fn reason_text(reason: Reason) -> Text {
  match reason {
    :lost => "lost"
    :talking => "talking"
    :outranked(speaker, channel, :ordinary) => "priority by={speaker} on={channel}"
    :outranked(speaker, channel, :emergency) => "emergency by={speaker} on={channel}"
    :mayday(speaker, channel) => "mayday by={speaker} on={channel}"
    :hold(speaker, channel) => "hold by={speaker} on={channel}"
    :lingering(channel) => "lingering on={channel}"
    :cut(cause) => "cut cause={cause.name}"
  }
}

fn mayday_line(mayday: Mayday) -> Text {
  answered: Text = match mayday.answered {
    some(answer) => "{answer.by} wait_ms={answer.wait.ms()}"
    none => "no"
  }

  "at={time.format_ms(mayday.opened.utc)} mayday={mayday.id} caller={mayday.caller}"
    + " channel={mayday.channel} answered={answered}\n"
}

pub fn audio_datagram(turn: Int, call: Call, frame: Frame) -> List<u8> {
  header = "AUDIO {turn} {call.kind.name} {call.speaker} {call.channel} {call.id} {frame.number} "
  concat([header, frame.audio])
}

pub fn cut_line(call_id: Int, cause: Cause) -> Text { "CUT {call_id} {cause.name}\n" }

pub fn ended_line(call_id: Int) -> Text { "CUT {call_id} ended\n" }

pub fn all_clear_line(mayday: Mayday) -> Text { "ALLCLEAR {mayday.id} {mayday.channel}\n" }

pub fn stale_line(number: Int, latest: Int) -> Text { "{number} ERROR stale {latest}\n" }

pub fn ticket_line(ticket: Ticket) -> Text { "TICKET {ticket.hex(ticket_digits)}\n" }

// It's shorter than any datagram that has a ticket.
pub const bad_ticket_line = "BAD-TICKET\n"
