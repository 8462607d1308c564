// Runs the built hub on real sockets at its largest sizes: every place taken, the longest scan
// lists, the largest frames, a full debrief, every mayday open and every listener holding a call.
// Each stage gets a hub of its own, so none depends on what another left.
import exec
import net
import random
import settings
import tasks

const key = "correct-horse-battery"
const radio_count = 256
const channel_count = 32
const rounds = 250
const longest_audio: Text = "x".repeat(1024)
const debrief_lines = 250_000
const maydays_per_channel = 32
const mayday_count = 255 * maydays_per_channel

// One address only gets 64 places.
const hosts: List<Host> = ["127.0.0.2", "127.0.0.3", "127.0.0.4", "127.0.0.5", "127.0.0.6"]

// The radio at `speaker` in the list makes it, on channel `speaker + 1`.
type Call { id: Int, speaker: Int, kind: Kind }
type Kind = ordinary | emergency

type Radio {
  socket: net.Socket,
  hub: net.Port,
  ticket: Text = "",
  number: Int = 0,
  turn: Int = 0,          // the latest TURN, which a new login carries on from
  heard_id: Int? = none,  // the call of this login's latest frame
}

fn check(actual: Str, expected: Str) {
  if actual != expected { panic("expected {expected}, but got {actual}") }
}

fn Radio.send(self, bytes: [u8]) {
  if Udp.send(@socket, "127.0.0.1", @hub, bytes) is not :sent { panic("couldn't send") }
}

fn Radio.receive(self) -> Text {
  var bytes = List<u8>()
  if tasks.limit_waits(10s, () => Udp.receive(@socket, edit bytes, 1200)) is not :ok(_, _) {
    panic("nothing arrived")
  }

  bytes.utf8_lossy()
}

// Returns the reply without its number.
fn Radio.ask(edit self, command: Str) -> Text {
  @number += 1
  @send("{@ticket} {@number} {command}")
  reply = @receive()
  reply.trim_end().strip_prefix("{@number} ") else panic("{command} got {reply}")
}

fn Radio.say(self, call: Call, number: Int, audio: Str) {
  @send("{@ticket} FRAME {call.id} {number} {audio}")
}

// Checks that this frame is the next thing to arrive.
fn Radio.hear(edit self, call: Call, number: Int, audio: Str) {
  if @heard_id != call.id { @turn += 1 }
  @heard_id = call.id
  source = "{call.kind.name} R{call.speaker} {call.speaker + 1} {call.id}"
  check(@receive(), "AUDIO {@turn} {source} {number} {audio}")
}

fn greet(index: Int, hub: net.Port) -> Radio {
  var radio = Radio { socket: net.listen_udp(hosts[index / 64], 0), hub }
  radio.send("HELLO priority-scan-radio/1")
  radio.ticket = radio.receive().trim_end().strip_prefix("TICKET ") else panic("no ticket")
  radio
}

// Each radio scans every channel, starting from a different one.
fn Radio.log_in(edit self, index: Int) {
  channels = List.filled_by(channel_count, rank => "{(index + rank) % channel_count + 1}")
  check(@ask("LOGIN R{index} {key}"), "OK")
  check(@ask("SCAN {channels.join(" ")}"), "OK")
}

// The radios that fill a hub, and the number of its latest call.
type Drill { radios: List<Radio>, last_call_id: Int = 0 }

fn fill_hub(hub: net.Port) -> Drill {
  var radios = List<Radio>()
  for index in 0..radio_count {
    var radio = greet(index, hub)
    radio.log_in(index)
    radios.push(radio)
  }

  var late = greet(radio_count, hub)
  check(late.ask("LOGIN LATE"), "ERROR hub-full")
  Drill { radios }
}

// Everyone then carries on from the highest TURN that anyone had.
fn Drill.log_everyone_in_again(edit self) {
  highest_turn = @radios.map(radio => radio.turn).max() else panic("there are no radios")
  for edit radio in @radios { check(radio.ask("BYE"), "OK") }
  for index, edit radio in @radios {
    radio.log_in(index)
    radio.turn = highest_turn
    radio.heard_id = none
  }
}

// Returns the call's number.
fn Drill.press(edit self, speaker: Int, channel: Int, kind: Kind) -> Int {
  command = if kind is :emergency { "EMERGENCY" } else { "PRESS" }
  @last_call_id += 1
  check(@radios[speaker].ask("{command} {channel}"), "OK {@last_call_id}")
  @last_call_id
}

// A stray frame would arrive in place of the reply.
fn Drill.release(edit self, speaker: Int, call_id: Int, last_frame: Int) {
  check(@radios[speaker].ask("RELEASE {call_id} {last_frame}"), "OK")
}

// The first radios press one of the scanned channels each. The rest are the listeners.
fn Drill.press_every_channel(edit self, kind: Kind = :ordinary) -> List<Call> {
  List.filled_by(channel_count, speaker => Call {
    id: @press(speaker, speaker + 1, kind),
    speaker,
    kind,
  })
}

// Whether `open_every_mayday` has this radio call on this channel.
fn is_caller(index: Int, channel: Int) -> Bool {
  (channel - 1) % (radio_count / maydays_per_channel) == index / maydays_per_channel
}

// The calls begin in order, so a listener hears each speaker who outranks those before, and stays
// with the last of them.
fn speakers_heard(index: Int, has_maydays: Bool) -> List<Int> {
  listed = List.filled_by(channel_count, rank => (index + rank) % channel_count)
  ranked = listed.sorted_by(speaker => not (has_maydays and is_caller(index, speaker + 1)))
  listed.sorted().filter(speaker => ranked.first_where(other => other <= speaker) == speaker)
}

// Starts a call on every channel, and sends its first frame.
fn Drill.start_calls(edit self, has_maydays: Bool = false) -> List<Call> {
  calls = @press_every_channel()
  for call in calls { @radios[call.speaker].say(call, 1, longest_audio) }
  for index in channel_count..radio_count {
    for speaker in speakers_heard(index, has_maydays) {
      @radios[index].hear(calls[speaker], 1, longest_audio)
    }
  }

  calls
}

// Sends the rest of each call's frames, and releases it. `choice` gives the one speaker that a
// listener should hear.
fn Drill.finish_calls(edit self, calls: [Call], choice: fn(Int) -> Int, last_frame: Int = rounds) {
  chosen = List.filled_by(radio_count, index => choice(index))
  for number in 2..=last_frame {
    for call in calls { @radios[call.speaker].say(call, number, longest_audio) }
    for index in channel_count..radio_count {
      @radios[index].hear(calls[chosen[index]], number, longest_audio)
    }
  }

  for call in calls { @release(call.speaker, call.id, last_frame) }
}

// Each listener ends up hearing their first choice.
fn Drill.talk(edit self, last_frame: Int = rounds, has_maydays: Bool = false) {
  calls = @start_calls(has_maydays)
  @finish_calls(
    calls,
    index => speakers_heard(index, has_maydays).last() else panic("nobody is heard"),
    last_frame,
  )
}

// The radios take turns, so that none of them goes over its pace.
fn Drill.read_debrief(edit self, line_count: Int, completeness: Str, ending: Str) {
  var from: Text = "0", pages = 0, lines = 0
  while from != "end" {
    page = @radios[pages % radio_count].ask("DEBRIEF * {from}")
    ["OK", next, state] = page.lines()[0].words().list() else panic("not a page: {page}")
    check(state, completeness)
    for line in page.lines()[1..] { check(line.last_bytes(ending.size), ending) }
    from = next
    pages += 1
    lines += page.lines().size - 1
  }

  check("{lines}", "{line_count}")
}

// Each radio ends on a channel that it doesn't scan, so no linger matters.
fn Drill.open_every_mayday(edit self) {
  for index in 0..mayday_count {
    caller = index % radio_count
    call_id = @press(caller, index / maydays_per_channel + 1, :emergency)
    @release(caller, call_id, 0)
  }
}

// Closes the first in the list until there's none. Every radio scans the lowest channels.
fn Drill.close_every_mayday(edit self, count: Int) {
  for index in 0..count {
    page = @radios[index % radio_count].ask("MAYDAYS 0")
    ["OK", _, _, id_field, _, channel_field, ..] = page.words().list() else panic("no line: {page}")
    id = id_field.trim_prefix("mayday=")
    channel = channel_field.trim_prefix("channel=").to_int() else panic("no channel: {page}")
    check(@radios[index % radio_count].ask("ALLCLEAR {id}"), "OK")
    if channel <= channel_count {
      for radio in @radios { check(radio.receive(), "ALLCLEAR {id} {channel}\n") }
    }
  }

  check(@radios[0].ask("MAYDAYS 0"), "OK end")
}

// Listeners leave with different TURNs, and speakers with none of their own.
fn talk_through_new_logins(edit drill: Drill) {
  for _ in 0..2 {
    drill.talk(last_frame: 2)
    drill.log_everyone_in_again()
  }

  call = Call { id: drill.press(0, 1, :emergency), speaker: 0, kind: :emergency }
  drill.radios[0].say(call, 1, "help")
  for edit radio in drill.radios[1..] { radio.hear(call, 1, "help") }
  drill.release(0, call.id, 1)
}

// Every channel's call goes silent at once, and each leaves a line for every other radio.
fn drop_every_call(edit drill: Drill) {
  for call in drill.press_every_channel() {
    check(drill.radios[call.speaker].receive(), "CUT {call.id} silence\n")
  }

  drill.read_debrief(channel_count * (radio_count - 1), "complete", "why=cut cause=silence")
}

// An instructor stops an emergency on every channel, starting with their own, and then closes the
// maydays that those leave.
fn stop_every_call(edit drill: Drill) {
  for call in drill.press_every_channel(:emergency) {
    check(drill.radios[0].ask("STOP {call.id}"), "OK")
    check(drill.radios[call.speaker].receive(), "CUT {call.id} stopped\n")
  }

  drill.read_debrief(channel_count * (radio_count - 1), "complete", "why=cut cause=stopped")
  drill.close_every_mayday(channel_count)
}

// Each call loses its only frame, which adds a line for every other radio.
fn overfill_debrief(edit drill: Drill) {
  for index in 0..debrief_lines.ceil_div(radio_count - 1) {
    speaker = index % radio_count
    call_id = drill.press(speaker, 1, :ordinary)
    drill.release(speaker, call_id, 1)
  }

  drill.read_debrief(debrief_lines, "incomplete", "why=lost")
  check(drill.radios[0].ask("CLEAR"), "OK")
  check(drill.radios[0].ask("DEBRIEF * 0"), "OK end complete")
}

fn send_noise(edit radio: Radio) {
  var rng = random.new(1)
  for _ in 0..100 {
    radio.send(List.filled_by(rng.below(3000), _ => u8(rng.below(256))))
    radio.send(concat(["{radio.ticket} FRAME ", List.filled_by(9, _ => u8(rng.below(256)))]))
    check(radio.ask("PING"), "OK")
  }
}

fn talk_with_every_mayday_open(edit drill: Drill) {
  timed("opening every mayday", () => drill.open_every_mayday())
  timed("{rounds} frames with them open", () => drill.talk(has_maydays: true))
  timed("closing every mayday", () => drill.close_every_mayday(mayday_count))
}

// Each listener holds the call that's last in their list, and then hears just that one.
fn talk_with_every_listener_holding(edit drill: Drill) {
  calls = drill.start_calls()
  for index in channel_count..radio_count {
    check(drill.radios[index].ask("HOLD {calls[last_choice(index)].id}"), "OK")
  }

  drill.finish_calls(calls, last_choice)
}

fn last_choice(index: Int) -> Int { (index + channel_count - 1) % channel_count }

fn timed(what: Str, work: fn()) {
  began = Clock.monotonic()
  work()
  Console.print("{what}: {(Clock.monotonic() - began).ms()} ms")
}

// Starts a hub, takes all its places, runs the stage and stops the hub.
fn run_stage(what: Str, stage: fn(edit Drill)) {
  program = Env.get("PROGRAM") else panic("PROGRAM isn't set")
  port = settings.port("PORT") else panic("PORT isn't set")
  options = exec.Start {
    output: :pipe,
    error: :inherit,
    settings: [exec.EnvVar { name: "INSTRUCTOR_KEY", value: key }],
  }

  :started(hub) = exec.start(exec.any_program(program, ["--listen", "127.0.0.1:{port}"]), options)
    else panic("the hub didn't start")
  if Exec.stream(hub, :output)?.next() is none { panic("the hub didn't start") }

  var drill = fill_hub(port)
  timed(what, () => stage(edit drill))
  if exec.stop(hub, :term, 10s) is not :exited(0) { panic("the hub didn't stop cleanly") }
}

fn main() {
  run_stage("{rounds} frames on each channel", drill => drill.talk())
  run_stage("logging everyone in again", talk_through_new_logins)
  run_stage("dropping every call", drop_every_call)
  run_stage("stopping every call", stop_every_call)
  run_stage("filling and reading the debrief", overfill_debrief)
  run_stage("sending noise", drill => send_noise(edit drill.radios[0]))
  run_stage("the whole mayday drill", talk_with_every_mayday_open)
  run_stage("{rounds} frames with holds", talk_with_every_listener_holding)
}
