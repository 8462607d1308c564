// Runs the built hub on real sockets at its largest sizes: every place taken, the longest scan
// lists, the largest frames, a full debrief, every mayday open and every listener holding a call.
import exec
import net
import random
import settings
import tasks

const key = "correct-horse-battery"
const radio_count = 256
const channel_count = 32
const rounds = 250
const debrief_lines = 250_000
const maydays_per_channel = 32
const mayday_count = 255 * maydays_per_channel

// One address only gets 64 places.
const hosts: List<Host> = ["127.0.0.2", "127.0.0.3", "127.0.0.4", "127.0.0.5", "127.0.0.6"]

type Radio { socket: net.Socket, hub: net.Port, ticket: Text = "", number: Int = 0 }

fn check(actual: Str, expected: Str) {
  if actual != expected { panic("expected {expected}, but got {actual}") }
}

fn Radio.send(self, bytes: [u8]) {
  if Udp.send(@socket, "127.0.0.1", @hub, bytes) is not :sent { panic("couldn't send") }
}

fn Radio.receive(self) -> Text {
  var bytes = List<u8>()
  if tasks.limit_waits(10s, () => Udp.receive(@socket, edit bytes, 1200)) is not :ok(_, _) {
    panic("nothing arrived")
  }

  bytes.utf8_lossy()
}

// Returns the reply without its number.
fn Radio.ask(edit self, command: Str) -> Text {
  @number += 1
  @send("{@ticket} {@number} {command}")
  reply = @receive()
  reply.trim_end().strip_prefix("{@number} ") else panic("{command} got {reply}")
}

fn greet(index: Int, hub: net.Port) -> Radio {
  var radio = Radio { socket: net.listen_udp(hosts[index / 64], 0), hub }
  radio.send("HELLO priority-scan-radio/1")
  radio.ticket = radio.receive().trim_end().strip_prefix("TICKET ") else panic("no ticket")
  radio
}

// Each radio scans every channel, starting from a different one.
fn Radio.log_in(edit self, index: Int) {
  channels = List.filled_by(channel_count, rank => "{(index + rank) % channel_count + 1}")
  check(@ask("LOGIN R{index} {key}"), "OK")
  check(@ask("SCAN {channels.join(" ")}"), "OK")
}

fn fill_hub(hub: net.Port) -> List<Radio> {
  var radios = List<Radio>()
  for index in 0..radio_count {
    var radio = greet(index, hub)
    radio.log_in(index)
    radios.push(radio)
  }

  var late = greet(radio_count, hub)
  check(late.ask("LOGIN LATE"), "ERROR hub-full")
  radios
}

// Whether `open_every_mayday` has this radio call on this channel.
fn is_caller(index: Int, channel: Int) -> Bool {
  (channel - 1) % (radio_count / maydays_per_channel) == index / maydays_per_channel
}

// The calls begin in order, so a listener hears each speaker who outranks those before, and stays
// with the last of them.
fn speakers_heard(index: Int, has_maydays: Bool) -> List<Int> {
  listed = List.filled_by(channel_count, rank => (index + rank) % channel_count)
  ranked = listed.sorted_by(speaker => not (has_maydays and is_caller(index, speaker + 1)))
  listed.sorted().filter(speaker => ranked.first_where(other => other <= speaker) == speaker)
}

// The first radios talk on all the channels at once, and each of the rest hears their first choice.
// `last_call` is the hub's latest call so far, and `turn` is the listeners' latest TURN. Returns
// the highest TURN afterward.
fn talk_on_every_channel(
  edit radios: List<Radio>,
  last_call: Int = 0,
  turn: Int = 0,
  has_maydays: Bool = false,
) -> Int {
  audio = "x".repeat(1024)
  heard = List.filled_by(radio_count, index => speakers_heard(index, has_maydays))
  var highest_turn = turn
  for index in 0..channel_count {
    check(radios[index].ask("PRESS {index + 1}"), "OK {last_call + index + 1}")
  }

  for number in 1..=rounds {
    for index, radio in radios[..channel_count] {
      radio.send("{radio.ticket} FRAME {last_call + index + 1} {number} {audio}")
    }

    for index in channel_count..radio_count {
      for at, speaker in heard[index] {
        if number > 1 and speaker != heard[index].last() { continue }
        expected = "ordinary R{speaker} {speaker + 1} {last_call + speaker + 1} {number} {audio}"
        check(radios[index].receive(), "AUDIO {turn + at + 1} {expected}")
        highest_turn = max(highest_turn, turn + at + 1)
      }
    }
  }

  for index in 0..channel_count {
    // A stray frame would arrive in place of this reply.
    check(radios[index].ask("RELEASE {last_call + index + 1} {rounds}"), "OK")
  }

  highest_turn
}

// The highest TURN so far is 2, and everyone carries on from there.
fn log_everyone_in_again(edit radios: List<Radio>) {
  for edit radio in radios { check(radio.ask("BYE"), "OK") }
  for index, edit radio in radios { radio.log_in(index) }
  call = radios[0].ask("EMERGENCY 1").trim_prefix("OK ")
  radios[0].send("{radios[0].ticket} FRAME {call} 1 help")
  for radio in radios[1..] {
    check(radio.receive(), "AUDIO 3 emergency R0 1 {call} 1 help")
  }

  check(radios[0].ask("RELEASE {call} 1"), "OK")
}

// Every channel's call goes silent at once, and each leaves a line for every other radio.
fn drop_every_call(edit radios: List<Radio>) {
  check(radios[0].ask("CLEAR"), "OK")
  var calls = List<Text>()
  for index in 0..channel_count {
    calls.push(radios[index].ask("PRESS {index + 1}").trim_prefix("OK "))
  }

  for index, call in calls { check(radios[index].receive(), "CUT {call} silence\n") }
  read_debrief(edit radios, channel_count * (radio_count - 1), "complete", "why=cut cause=silence")
}

// An instructor stops an emergency on every channel, starting with their own.
fn stop_every_call(edit radios: List<Radio>) {
  check(radios[0].ask("CLEAR"), "OK")
  var calls = List<Text>()
  for index in 0..channel_count {
    calls.push(radios[index].ask("EMERGENCY {index + 1}").trim_prefix("OK "))
  }

  for index, call in calls {
    check(radios[0].ask("STOP {call}"), "OK")
    check(radios[index].receive(), "CUT {call} stopped\n")
  }

  read_debrief(edit radios, channel_count * (radio_count - 1), "complete", "why=cut cause=stopped")
}

// Each call loses its only frame, which adds a line for every other radio.
fn overfill_debrief(edit radios: List<Radio>) {
  check(radios[0].ask("CLEAR"), "OK")
  for index in 0..debrief_lines.ceil_div(radio_count - 1) {
    edit radio = radios[index % radio_count]
    granted = radio.ask("PRESS 1")
    check(radio.ask("RELEASE {granted.trim_prefix("OK ")} 1"), "OK")
  }
}

// The radios take turns, so that none of them goes over its pace.
fn read_debrief(edit radios: List<Radio>, line_count: Int, completeness: Str, ending: Str) {
  var from: Text = "0", pages = 0, lines = 0
  while from != "end" {
    page = radios[pages % radio_count].ask("DEBRIEF * {from}")
    ["OK", next, state] = page.lines()[0].words().list() else panic("not a page: {page}")
    check(state, completeness)
    for line in page.lines()[1..] { check(line.last_bytes(ending.size), ending) }
    from = next
    pages += 1
    lines += page.lines().size - 1
  }

  check("{lines}", "{line_count}")
}

fn send_noise(edit radio: Radio) {
  var rng = random.new(1)
  for _ in 0..100 {
    radio.send(List.filled_by(rng.below(3000), _ => u8(rng.below(256))))
    radio.send(concat(["{radio.ticket} FRAME ", List.filled_by(9, _ => u8(rng.below(256)))]))
    check(radio.ask("PING"), "OK")
  }
}

// Returns the last call. Each radio ends on a channel that it doesn't scan, so no linger matters.
fn open_every_mayday(edit radios: List<Radio>) -> Int {
  var call = 0
  for index in 0..mayday_count {
    edit radio = radios[index % radio_count]
    granted = radio.ask("EMERGENCY {index / maydays_per_channel + 1}")
    call = granted.trim_prefix("OK ").to_int() else panic("not a call: {granted}")
    check(radio.ask("RELEASE {call} 0"), "OK")
  }

  call
}

// Closes the first in the list until there's none. Every radio scans the lowest channels.
fn close_every_mayday(edit radios: List<Radio>, count: Int) {
  for index in 0..count {
    page = radios[index % radio_count].ask("MAYDAYS 0")
    ["OK", _, _, id_field, _, channel_field, ..] = page.words().list() else panic("no line: {page}")
    id = id_field.trim_prefix("mayday=")
    channel = channel_field.trim_prefix("channel=").to_int() else panic("no channel: {page}")
    check(radios[index % radio_count].ask("ALLCLEAR {id}"), "OK")
    if channel <= channel_count {
      for radio in radios { check(radio.receive(), "ALLCLEAR {id} {channel}\n") }
    }
  }

  check(radios[0].ask("MAYDAYS 0"), "OK end")
}

// Returns the highest TURN afterward.
fn talk_with_every_mayday_open(edit radios: List<Radio>) -> Int {
  _ = tasks.sleep(2s)  // This gives each radio its full burst again.
  check(radios[0].ask("CLEAR"), "OK")
  close_every_mayday(edit radios, channel_count)  // The emergencies so far left these.
  var last_call = 0, turn = 3
  timed("opening every mayday", () => { last_call = open_every_mayday(edit radios) })
  timed("{rounds} frames with them open", () => {
    turn = talk_on_every_channel(edit radios, last_call, turn, has_maydays: true)
  })

  timed("closing every mayday", () => close_every_mayday(edit radios, mayday_count))
  turn
}

// Each listener holds the call that's last in their list, and then hears just that one. A new login
// has everyone carry on from `turn`, which is the highest so far.
fn talk_with_every_listener_holding(edit radios: List<Radio>, turn: Int) {
  for edit radio in radios { check(radio.ask("BYE"), "OK") }
  for index, edit radio in radios { radio.log_in(index) }
  var calls = List<Text>()
  for index in 0..channel_count {
    calls.push(radios[index].ask("PRESS {index + 1}").trim_prefix("OK "))
  }

  for index, call in calls {
    radios[index].send("{radios[index].ticket} FRAME {call} 1 a")
  }

  for index in channel_count..radio_count {
    first = index % channel_count
    check(radios[index].receive(), "AUDIO {turn + 1} ordinary R0 1 {calls[0]} 1 a")
    if first != 0 {
      check(
        radios[index].receive(),
        "AUDIO {turn + 2} ordinary R{first} {first + 1} {calls[first]} 1 a",
      )
    }

    check(radios[index].ask("HOLD {calls[(index - 1) % channel_count]}"), "OK")
  }

  audio = "x".repeat(1024)
  for number in 2..=rounds {
    for index, call in calls {
      radios[index].send("{radios[index].ticket} FRAME {call} {number} {audio}")
    }

    for index in channel_count..radio_count {
      held = (index - 1) % channel_count
      held_turn = turn + if index % channel_count == 0 { 2 } else { 3 }
      expected = "AUDIO {held_turn} ordinary R{held} {held + 1} {calls[held]} {number} {audio}"
      check(radios[index].receive(), expected)
    }
  }

  for index, call in calls { check(radios[index].ask("RELEASE {call} {rounds}"), "OK") }
}

fn timed(what: Str, work: fn()) {
  began = Clock.monotonic()
  work()
  Console.print("{what}: {(Clock.monotonic() - began).ms()} ms")
}

fn main() {
  program = Env.get("PROGRAM") else panic("PROGRAM isn't set")
  port = settings.port("PORT") else panic("PORT isn't set")
  options = exec.Start {
    output: :pipe,
    error: :inherit,
    settings: [exec.EnvVar { name: "INSTRUCTOR_KEY", value: key }],
  }

  :started(hub) = exec.start(exec.any_program(program, ["--listen", "127.0.0.1:{port}"]), options)
    else panic("the hub didn't start")
  if Exec.stream(hub, :output)?.next() is none { panic("the hub didn't start") }

  var radios = fill_hub(port)
  timed("{rounds} frames on each channel", () => { _ = talk_on_every_channel(edit radios) })
  timed("logging everyone in again", () => log_everyone_in_again(edit radios))
  timed("dropping every call", () => drop_every_call(edit radios))
  timed("stopping every call", () => stop_every_call(edit radios))
  timed("filling the debrief", () => overfill_debrief(edit radios))
  timed(
    "reading the debrief",
    () => read_debrief(edit radios, debrief_lines, "incomplete", "why=lost"),
  )
  send_noise(edit radios[0])
  turn = talk_with_every_mayday_open(edit radios)
  _ = tasks.sleep(2s)  // This gives each radio its full burst again.
  timed("{rounds} frames with holds", () => talk_with_every_listener_holding(edit radios, turn))
  if exec.stop(hub, :term, 10s) is not :exited(0) { panic("the hub didn't stop cleanly") }
}
