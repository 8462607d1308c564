import keys { KeyChecks, NamedKeys }
import ./brigade { Brigade, instructor_keys }
import ./lines { cut_off }
import ./replies { without_times }

with Keys, NamedKeys, KeyChecks = instructor_keys()

test "a call ends by silence, even if the same sweep times everyone out" {
  var brigade = Brigade.new()
  for name in each(["ANN", "BOB"], ["BOB", "ANN"]) { brigade.log_in(name) }
  expect brigade.ask("BOB", "SCAN 1") == "OK" and brigade.ask("ANN", "PRESS 1") == "OK 1"
  brigade.wait(1m)
  brigade.log_in("BOB")
  expect brigade.debrief("BOB")
    == [cut_off("BOB", from: "ANN", on: 1, call: 1, after: 0, cause: "silence")]
}

// Returns what BOB can read, from any position, after seven calls that lose a frame. CAT's scan
// list decides how many lines she has among his.
fn pages_for_bob(cat_scans: Str) -> List<List<Text>> {
  var brigade = Brigade.new()
  for name in ["ANN", "CAT", "BOB"] { brigade.log_in(name) }
  expect brigade.ask("BOB", "SCAN 1") == "OK" and brigade.ask("CAT", "SCAN {cat_scans}") == "OK"
  for call in 1..=14 {
    expect brigade.ask("ANN", "PRESS {1 + call % 2}") == "OK {call}"
    expect brigade.ask("ANN", "RELEASE {call} 1") == "OK"
  }

  expect brigade.debrief("BOB").size == 7
  List.filled_by(30, from => without_times(brigade.ask("BOB", "DEBRIEF BOB {from}")))
}

test "someone's own debrief shows nothing of how many lines anyone else has" {
  expect pages_for_bob(each("1", "2", "1 2")) == pages_for_bob("3")
}

test "a radio that has logged out is still held to its pace" {
  var brigade = Brigade.new()
  brigade.log_in("ANN")
  expect brigade.ask("ANN", "BYE") == "OK"
  brigade.wait(2s)
  for _ in 0..500 { brigade.send("ANN", "9 PING") }
  expect brigade.received("ANN").size == 400
}

test "every channel carries a call, and is free again after its speaker logs out" {
  var brigade = Brigade.new()
  for name in ["ANN", "BOB"] { brigade.log_in(name) }
  for channel in 1..=255 {
    expect brigade.ask("BOB", "SCAN {channel}") == "OK"
    expect brigade.ask("ANN", "PRESS {channel}") == "OK {2 * channel - 1}"
    brigade.send("ANN", "FRAME {2 * channel - 1} 1 a")
    expect brigade.received("BOB")
      == ["AUDIO {channel} ordinary ANN {channel} {2 * channel - 1} 1 a"]
    expect brigade.ask("ANN", "BYE") == "OK"
    expect brigade.ask("BOB", "PRESS {channel}") == "OK {2 * channel}"
    expect brigade.ask("BOB", "RELEASE {2 * channel} 0") == "OK"
    brigade.log_in("ANN")
    brigade.wait(1s)
  }
}

test "a listener gets every frame of a long call, through hundreds of turns" {
  var brigade = Brigade.new()
  for name in ["ANN", "BOB", "EVE"] { brigade.log_in(name) }
  expect brigade.ask("BOB", "SCAN 1 2") == "OK" and brigade.ask("ANN", "PRESS 1") == "OK 1"
  var turn = 1
  for number in 1..=6000 {
    brigade.send("ANN", "FRAME 1 {number} a")
    expect brigade.received("BOB") == ["AUDIO {turn} ordinary ANN 1 1 {number} a"]
    if number % 30 == 0 {
      call = brigade.ask("EVE", "EMERGENCY 2").trim_prefix("OK ")
      brigade.send("EVE", "FRAME {call} 1 e")
      expect brigade.received("BOB") == ["AUDIO {turn + 1} emergency EVE 2 {call} 1 e"]
      expect brigade.ask("EVE", "RELEASE {call} 1") == "OK" and brigade.ask("BOB", "PING") == "OK"
      expect brigade.ask("EVE", "ALLCLEAR {call}") == "OK"
      expect brigade.received("BOB") == ["ALLCLEAR {call} 2\n"]
      turn += 2
    }

    brigade.wait(20ms)
  }

  expect brigade.debrief("BOB").is_empty() and brigade.received("ANN").is_empty()
}

test "a listener keeps their TURN if their own call ends while they hear an emergency" {
  var brigade = Brigade.new()
  for name in ["ANN", "BOB"] { brigade.log_in(name) }
  expect brigade.ask("BOB", "SCAN 1 2") == "OK" and brigade.ask("BOB", "PRESS 1") == "OK 1"
  expect brigade.ask("ANN", "EMERGENCY 2") == "OK 2"
  brigade.send("ANN", "FRAME 2 1 a")
  expect brigade.received("BOB") == ["AUDIO 1 emergency ANN 2 2 1 a"]

  expect brigade.ask("BOB", each("RELEASE 1 0", "STOP 1")) == "OK"
  brigade.send("ANN", "FRAME 2 2 a")
  expect brigade.received("BOB").last() == "AUDIO 1 emergency ANN 2 2 2 a"
}

// Two laptops, which are each an address and port, share three call signs.
type Laptop = left | right
type Name = bob | cat | eve
type Event = frame | next_call | log_in(Laptop, Name) | bye(Laptop) | time_out(Laptop)

// What a laptop has been sent. `call` is the one that it last heard in this login.
type Ear { name: Name? = none, turn: Int = 0, call: Int? = none }

// ANN talks on channel 1, which the laptops scan whenever they're logged in.
type Exercise { brigade: Brigade, ears: Map<Laptop, Ear>, call: Int = 0, frame: Int = 0 }

fn Exercise.next_call(edit self) {
  _ = @brigade.ask("ANN", "RELEASE {@call} {@frame}")
  @call += 1
  expect @brigade.ask("ANN", "EMERGENCY 1") == "OK {@call}"
  @frame = 0
}

fn Exercise.send_frame(edit self) {
  @frame += 1
  @brigade.send("ANN", "FRAME {@call} {@frame} a")
  for laptop, edit ear in @ears {
    received = @brigade.received(laptop.name)
    if ear.name is none {
      expect received.is_empty()
      continue
    }

    turn = received.first()?.words().get(1)?.to_int() else panic("no audio")
    expect received == ["AUDIO {turn} emergency ANN 1 {@call} {@frame} a"]
    expect if ear.call == @call { turn == ear.turn } else { turn > ear.turn }
    ear.turn = turn
    ear.call = @call
  }
}

// ANN presses again if she's cut off for silence.
fn Exercise.wait(edit self, delay: Duration, quiet: Laptop? = none) {
  for laptop in Laptop.all {
    if laptop != quiet { _ = @brigade.ask(laptop.name, "PING") }
  }

  @brigade.wait(delay)
  if @brigade.received("ANN") == ["CUT {@call} silence\n"] { @next_call() }
}

fn Exercise.log_out(edit self, laptop: Laptop) { @ears[laptop] = Ear { turn: @ears[laptop].turn } }

fn Exercise.take_step(edit self, event: Event) {
  match event {
    :frame => @send_frame()
    :next_call => {
      @next_call()
      @send_frame()
    }
    :log_in(laptop, name) => if @brigade.ask(laptop.name, "LOGIN {name.name}") == "OK" {
      expect @brigade.ask(laptop.name, "SCAN 1") == "OK"
      @ears[laptop].name = name
    }
    :bye(laptop) => {
      _ = @brigade.ask(laptop.name, "BYE")
      @log_out(laptop)
    }
    :time_out(laptop) => {
      for _ in 0..2 { @wait(15s, quiet: laptop) }
      @log_out(laptop)
    }
  }

  @wait(20ms)  // This keeps everyone within their pace.
}

test "whoever comes and goes, an address gets a higher TURN for each new call or login" (
  events: List<Event>,
) {
  var brigade = Brigade.new()
  brigade.log_in("ANN")
  for laptop in Laptop.all {
    brigade.log_in(laptop.name)
    expect brigade.ask(laptop.name, "BYE") == "OK"
  }

  var exercise = Exercise { brigade, ears: Map.of(Laptop.all, laptop => (laptop, Ear {})) }
  exercise.next_call()
  for event in [:log_in(:left, :bob), :log_in(:right, :cat)] + events { exercise.take_step(event) }

  exercise.send_frame()
}
