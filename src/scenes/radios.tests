// Radios that talk to the real main, on a simulated network and clock. The scenes in this folder
// and in main.tests share them.
import server/scenarios { udp_connect_to, write_bytes }
import ../main
import ../replies { first_time_in, read_debrief, without_time, without_times }

pub const key = "correct-horse-battery"

pub fn with_hub(scene: fn()) { with_settings(["INSTRUCTOR_KEY={key}"], scene) }

pub fn with_settings(settings: List<Text>, scene: fn()) {
  scenarios.run(main.main, settings: ["--listen", "127.0.0.1:8090"] + settings, scene)
}

// Sends a datagram from the named socket, unless it's empty, and returns the next one that arrives
// there, or "" if none comes within the limit.
pub fn exchange(socket: Str, text: Str, limit: Duration = 1s) -> Text {
  write_bytes(socket, text, limit).bytes().utf8_lossy()
}

pub data Radio { socket: Text, ticket: Text, number: Int = 0 }

pub fn greet(socket: Str) -> Radio {
  udp_connect_to(socket, 8090)
  reply = exchange(socket, "HELLO priority-scan-radio/1")
  Radio { socket, ticket: reply.trim_end().strip_prefix("TICKET ") else panic("no ticket") }
}

pub fn log_in(name: Str) -> Radio {
  var radio = greet(name)
  expect radio.ask("LOGIN {name}") == "OK"
  radio
}

pub fn scanning(name: Str, channels: Str) -> Radio {
  var radio = log_in(name)
  expect radio.ask("SCAN {channels}") == "OK"
  radio
}

pub fn instructor(name: Str = "CHIEF") -> Radio {
  var radio = greet(name)
  expect radio.ask("LOGIN {name} {key}") == "OK"
  radio
}

pub fn Radio.send(self, text: Str) -> Text { exchange(@socket, "{@ticket} {text}") }

// Sends a command with the next number, and returns its reply without that number.
pub fn Radio.ask(edit self, command: Str) -> Text {
  @number += 1
  reply = @send("{@number} {command}")
  reply.trim_end().strip_prefix("{@number} ") else panic("not a reply to {command}: {reply}")
}

pub fn Radio.receive(self) -> Text { exchange(@socket, "") }

// Returns all that has arrived. It's quick, so that calls don't run into their silence limit.
pub fn Radio.heard(self) -> List<Text> {
  var datagrams = List<Text>()
  loop {
    datagram = exchange(@socket, "", limit: 20ms)
    if datagram.is_empty() { return datagrams }
    datagrams.push(datagram)
  }
}

// Returns the TURN of the one datagram that has arrived, which has to be this frame.
pub fn Radio.turn_of(self, frame: Str) -> Int {
  [datagram] = @heard() else panic("not just {frame}")
  (turn, rest) = datagram.trim_prefix("AUDIO ").cut(' ')
  expect rest == frame
  turn.to_int() else panic("no TURN in {datagram}")
}

// Sends a frame, and returns the hub's reply, which is usually nothing.
pub fn Radio.say(self, call_id: Int, number: Int, audio: Str) -> Text {
  exchange(@socket, "{@ticket} FRAME {call_id} {number} {audio}", limit: 20ms)
}

// Sends frames that the hub accepts.
pub fn Radio.say_all(self, call_id: Int, numbers: [Int]) {
  for number in numbers { expect @say(call_id, number, "a") == "" }
}

// Presses the key and sends a first frame.
pub fn Radio.start(edit self, channel: Int, call: Int, command: Str = "PRESS") {
  expect @ask("{command} {channel}") == "OK {call}"
  @say_all(call, [1])
}

// Calls an emergency, and releases it with no frame.
pub fn Radio.open_mayday(edit self, channel: Int, call_id: Int) {
  expect @ask("EMERGENCY {channel}") == "OK {call_id}" and @ask("RELEASE {call_id} 0") == "OK"
}

// Reads every page, and returns the lines without their times.
pub fn Radio.debrief(edit self, whose: Str) -> List<Text> {
  lines = read_debrief(whose, command => @ask(command))
  for line in lines {
    (time, _) = line.cut(' ')
    expect time.starts_with("at=2027-03-01T09:") and time.size == "at=2027-03-01T09:00:00.000Z".size
  }

  lines.map(without_time)
}

// Returns the reply's lines, without their times.
pub fn Radio.maydays(edit self, from: Int = 0) -> List<Text> {
  without_times(@ask("MAYDAYS {from}"))
}

pub fn Radio.first_line_time(edit self, whose: Str) -> Moment {
  first_time_in(@ask("DEBRIEF {whose} 0"))
}
