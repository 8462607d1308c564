// These tests run the real main on a simulated network and clock.
import server/scenarios { checkpoint, send_sigterm, udp_connect_to, write_bytes }

with scenarios

fn with_hub(scene: fn()) {
  scenarios.run(main, settings: ["--listen", "127.0.0.1:8090"], scene)
}

// Sends a datagram from the named socket, unless it's empty, and returns the next one that arrives
// there, or "" if none comes at once.
fn exchange(socket: Str, text: Str) -> Text { write_bytes(socket, text, 10ms).bytes().utf8_lossy() }

type Radio { socket: Text, ticket: Text }

fn greet(socket: Str) -> Radio {
  udp_connect_to(socket, 8090)
  reply = exchange(socket, "HELLO priority-scan-radio/1")
  Radio { socket, ticket: reply.trim_end().strip_prefix("TICKET ") else panic("no ticket") }
}

test "a ticket only works from the address that it was given to" {
  with_hub(() => {
    ann = greet("ann")
    forger = greet("forger")
    expect exchange(forger.socket, "{ann.ticket} 1 LOGIN ANN") == "BAD-TICKET\n"
    expect exchange(ann.socket, "{ann.ticket} 1 LOGIN ANN") != "BAD-TICKET\n"
  })
}

test "an unproved address is never sent more than it sent" {
  with_hub(() => {
    udp_connect_to("victim", 8090)
    for text in ["HELLO priority-scan-radio/1", "0000000000000000 "] {
      expect 0 < exchange("victim", text).size <= text.size
    }

    for text in ["HELLO", "0 1 PING", "TICKET 0123456789abcdef\n", "BAD-TICKET\n", " "] {
      expect exchange("victim", text) == ""
    }
  })
}

test "the hub stops at once when it's told to" {
  with_hub(() => {
    _ = greet("ann")
    since = checkpoint()
    send_sigterm()
    expect since.exit_codes() == [0] and checkpoint().at - since.at < 1000
  })
}
