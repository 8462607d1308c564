import ./maydays { Answer, RealTime }

test "the longest replies fit in a datagram" {
  name: CallSign = "W".repeat(20)
  most = Int.max_value()
  number = u32.max_value()
  (reason, extent): (Reason, Extent) = each(
    (:outranked(name, 255, :emergency), :frames(number, number, number)),
    (:cut(:emergency), :after(number)),
  )
  subject = Subject { listener: name, call_id: most, reason }
  tally = Tally { at: Clock.now(), speaker: name, channel: 255, kind: :emergency, extent }

  page = Page { lines: List.filled(5, (subject, tally)), next: 250_000, is_complete: false }
  expect reply_text(most, :page(page)).size <= max_datagram_size
  expect reply_text(most, :joined(List.filled(255, 255))).size <= max_datagram_size

  answered = Answer { by: name, wait: Duration.from_ms(most) }
  mayday = Mayday { id: most, caller: name, channel: 255, opened: RealTime.now(), answered }
  listed = MaydayPage { maydays: List.filled(5, mayday), next: most }
  expect reply_text(most, :maydays(listed)).size <= max_datagram_size

  call = Call {
    id: most,
    speaker: name,
    channel: 255,
    kind: :emergency,
    last_active: Clock.monotonic(),
  }

  audio = [u8(0); max_audio_size]
  expect audio_datagram(most, call, Frame { call_id: most, number, audio }).size
    <= max_datagram_size
}

test "a frame reads back, whatever its audio" (call_id: Size, number: u32, audio: List<u8>) {
  body = concat(["FRAME {call_id} {number} ", audio])
  expected: Message? = if audio.size <= 1024 {
    :frame(Frame { call_id, number, audio })
  } else {
    none
  }

  expect parse_message(body) == expected
}

expect parse_message(each("FRAME 1 4294967296 a", "FRAME 1 -1 a", "FRAME 1 1", "PING", "-1 PING"))
  is none

expect parse_command(each("", "ping", "PING 1", "RELEASE 1", "JOIN 1", "DEBRIEF * -1")) is none
expect parse_command(each("MAYDAYS", "MAYDAYS -1", "MAYDAYS x", "MAYDAYS 1 2")) is none
expect parse_command("SCAN  3 1\r\n") == :scan([3, 1])

test "a login's key reads back, whatever is in it" (parts: List<Text>) {
  key = parts.join(each("", " ", "  ", "\t")).trim()
  offered: Text? = if key.is_empty() { none } else { key }
  (start, end) = each(("LOGIN chief ", ""), (" LOGIN  chief\t ", " \r\n"))
  expect parse_command("{start}{key}{end}") == :log_in("CHIEF", offered)
}
