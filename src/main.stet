// INSTRUCTOR_KEY=KEY radio-hub --listen HOST:PORT
//
// A UDP hub for radio practice. README.md has the protocol.

// One task owns all the state, so a guard that failed would take everyone off the air.
must only panic explicitly

import cli
import io
import net
import serving
import tasks
import ./commands
import ./debriefs { Debrief }
import ./hub { Hub }
import ./instructors
import ./protocol
import ./server { Outgoing, Server }

// There's no way round the check that these are for instructors.
claim never uses Hub.stop except [commands.run]
claim never uses Hub.join except [commands.run]
claim never uses Hub.split except [commands.run]
claim never uses Hub.all_clear except [commands.run]
claim never uses Debrief.clear except [commands.run]
claim never uses Debrief.page except [commands.run]

// Nor round the claims on whose hold changes, and on what's sent.
claim never uses Hub.hold except [commands.run]
claim never uses Hub.relay except [Server.relay]
claim never uses protocol.audio_datagram except [server.audio_for]
claim never uses server.audio_for except [Server.relay]
claim never uses Udp.reply except [send]

// How often the hub looks for radios that have gone quiet.
const sweep_interval = 100ms

// A pass of the loop only takes longer than this if the hub was held up, as when its laptop
// freezes. What the radios sent meanwhile is still waiting, so that time isn't their silence.
const longest_pass = 200ms

data Options is cli.Cli {
  listen: net.Address,  // where the radios send their datagrams
}

// Handles datagrams one at a time. Returns true if it was canceled, and false if the socket failed.
fn serve(socket: net.Socket) -> Bool {
  var server = Server.new(), bytes = List<u8>(), pass_began = Clock.monotonic()
  var now = pass_began, next_sweep = now  // These leave out the time that the hub was held up.
  while not tasks.is_canceled() {
    bytes.clear()
    received = tasks.limit_waits(
      sweep_interval,
      () => Udp.receive(socket, edit bytes, protocol.max_datagram_size),
    )
    pass_ended = Clock.monotonic()
    now += min(pass_ended - pass_began, longest_pass)
    pass_began = pass_ended
    if now >= next_sweep {
      send(socket, server.sweep(now))
      next_sweep = now + sweep_interval
    }

    match received {
      :ok(_, sender) => send(socket, server.receive(sender, bytes, now))
      :refused | :timed_out | :canceled => {}
      :closed | :malformed => return false
    }
  }

  true
}

// A datagram that can't be sent is no different from one that the network loses.
fn send(socket: net.Socket, outgoing: [Outgoing]) {
  // Each goes to the socket once, in order.
  claim Udp.reply.calls.size == outgoing.size
  claim before Udp.reply(_, to, bytes) {
    outgoing.get(Udp.reply.calls.size) is some(next) and to == next.to and bytes == next.bytes
  }

  for datagram in outgoing { _ = Udp.reply(socket, datagram.to, datagram.bytes) }
}

fn main() -> u8 {
  Options { listen } = cli.read<Options>("radio-hub") catch e { return cli.report(e) }
  _serving = serving.begin()
  socket = net.listen_udp(listen.host, listen.port) catch e {
    return io.report(1, "radio-hub: {e}")
  }

  if not instructors.has_key() {
    Log.line("INSTRUCTOR_KEY isn't set, so there are no instructors")
  }

  Console.line("listening on {listen}")
  was_told_to_stop = tasks.cancel_when(() => serve(socket), () => { _ = Signal.wait_for_term() })
  if was_told_to_stop { 0 } else { io.report(1, "radio-hub: the socket failed") }
}
