// Radios that hand their datagrams straight to a Server, so that a test decides when it sweeps.
import keys { FakeKeys }
import net
import tasks
import ./replies { read_debrief, without_time }
import ./server { Outgoing, Server }

const key = "correct-horse-battery"

pub fn instructor_keys() -> FakeKeys { FakeKeys.with_keys([("INSTRUCTOR_KEY", key.bytes)]) }

type Radio { peer: net.Peer, ticket: Text, inbox: List<Text> = [] }

pub type Brigade {
  server: Server,
  now: MonotonicTime,
  radios: Map<Text, Radio> = Map(),
  number: Int = 0,
}

pub fn Brigade.new() -> Brigade { Brigade { server: Server.new(), now: Clock.monotonic() } }

// Everyone is an instructor.
pub fn Brigade.log_in(edit self, name: Str) {
  if not @radios.has(name) {
    peer = net.fake_sender([127, 0, 0, 1], u16(1000 + @radios.size))
    reply = @server.receive(peer, "HELLO priority-scan-radio/1", @now)[0].bytes.utf8_lossy()
    @radios[name] = Radio { peer, ticket: reply.trim_end().trim_prefix("TICKET ") }
  }

  expect @ask(name, "LOGIN {name} {key}") == "OK"
}

fn Brigade.deliver(edit self, outgoing: [Outgoing]) {
  for datagram in outgoing {
    for _, edit radio in @radios {
      if radio.peer == datagram.to { radio.inbox.push(datagram.bytes.utf8_lossy()) }
    }
  }
}

// Returns all that this radio has been sent since it last looked, apart from `ask`'s replies.
pub fn Brigade.received(edit self, name: Str) -> List<Text> {
  replace(edit @radios[name].inbox, [])
}

pub fn Brigade.send(edit self, name: Str, text: Str) {
  radio = @radios[name]
  outgoing = @server.receive(radio.peer, "{radio.ticket} {text}", @now)
  @deliver(outgoing)
}

// Returns the reply without its number.
pub fn Brigade.ask(edit self, name: Str, command: Str) -> Text {
  @number += 1
  reply_at = @radios[name].inbox.size
  @send(name, "{@number} {command}")
  @radios[name].inbox.remove(reply_at).trim_end().trim_prefix("{@number} ")
}

// The server does nothing for this long, and then sweeps.
pub fn Brigade.wait(edit self, delay: Duration) {
  _ = tasks.sleep(delay)
  @now += delay
  notices = @server.sweep(@now)
  @deliver(notices)
}

// Reads every page of someone's own debrief, and returns the lines without their times.
pub fn Brigade.debrief(edit self, name: Str) -> List<Text> {
  read_debrief(name, command => @ask(name, command)).map(without_time)
}
