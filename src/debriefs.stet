// The record of what each listener missed, and why. It outlasts their sessions.
import ./call_signs { CallSign }
import ./channels { Channel }
import ./floors { Call, Kind }
import ./hub { Cut, Frames, Loss, Relay }
import ./scanners { Reason }

const default_max_lines = 250_000

// Five of the longest lines fit in a datagram.
const lines_per_page = 5

// A search for one listener's lines stops this far on, so that it can't hold up the audio.
const max_searched = 10_000

// There's one line for each of these, so a patchy link doesn't bury the rest of the debrief.
pub data Subject { listener: CallSign, call_id: Int, reason: Reason }

pub type Extent =
  // `count` of the frames from `first` to `last` were missed.
  | frames(first: u32, last: u32, count: Int)
  // The call was cut off after this frame, and the hub can't know how many more were sent.
  | after(frame: u32)

pub data Tally { at: Moment, speaker: CallSign, channel: Channel, kind: Kind, extent: Extent }

pub type Debrief {
  max_lines: Size,
  lines: Map<Subject, Tally> = Map(),  // in the order that the misses began
  pub readonly is_complete: Bool = true,
}
  claim @lines.size <= @max_lines

pub fn Debrief.new(max_lines: Size = default_max_lines) -> Debrief { Debrief { max_lines } }

pub fn Debrief.clear(edit self) { self = Debrief.new(@max_lines) }

pub fn Debrief.record_relay(edit self, relay: Relay, at: Moment) {
  // Every miss has its line, or else the debrief admits that it's incomplete.
  claim every listener, outcome in relay.outcomes {
    if outcome is :missed(reason) and @is_complete {
      @lines.has(Subject { listener, call_id: relay.call.id, reason })
    }
  }

  if relay.loss is some(loss) { @record_loss(loss, at) }
  number = relay.call.last_frame
  for listener, outcome in relay.outcomes {
    if outcome is :missed(reason) {
      @record(listener, relay.call, reason, Frames { first: number, last: number }, at)
    }
  }
}

pub fn Debrief.record_loss(edit self, loss: Loss, at: Moment) {
  for listener in loss.listeners { @record(listener, loss.call, :lost, loss.frames, at) }
}

pub fn Debrief.record_cut(edit self, cut: Cut, at: Moment) {
  // Every listener has their line, or else the debrief admits that it's incomplete.
  claim every listener in cut.listeners {
    if @is_complete {
      @lines.get(Subject { listener, call_id: cut.call.id, reason: :cut(cut.cause) })?.extent
        == :after(cut.call.last_frame)
    }
  }

  for listener in cut.listeners {
    subject = Subject { listener, call_id: cut.call.id, reason: :cut(cut.cause) }
    @add_line(subject, cut.call, :after(cut.call.last_frame), at)
  }
}

fn Debrief.record(
  edit self,
  listener: CallSign,
  call: Call,
  reason: Reason,
  frames: Frames,
  at: Moment,
) {
  subject = Subject { listener, call_id: call.id, reason }
  if edit @lines.get(subject) is some(tally) and tally.extent is :frames(first, _, count) {
    total = count.checked_add(frames.count()) else panic("a frame is only counted once")
    tally.extent = :frames(first, frames.last, total)
  } else {
    @add_line(subject, call, :frames(frames.first, frames.last, frames.count()), at)
  }
}

// A full debrief keeps its old lines, so that nobody can erase them by making more.
fn Debrief.add_line(edit self, subject: Subject, call: Call, extent: Extent, at: Moment) {
  if @lines.size == @max_lines {
    @is_complete = false
    return
  }

  Call { speaker, channel, kind, .. } = call
  @lines[subject] = Tally { at, speaker, channel, kind, extent }
}

pub type Whose = everyone | only(CallSign)

// `next` is where the next page starts, or none after the last.
pub data Page { lines: List<(Subject, Tally)>, next: Int?, is_complete: Bool }

pub fn Debrief.page(self, whose: Whose, from: Size) -> Page {
  claim every (subject, _) in result.lines {
    whose is :everyone or whose == :only(subject.listener)
  }

  var lines = List<(Subject, Tally)>(), position = from
  while position < @lines.size and lines.size < lines_per_page and position - from < max_searched {
    subject = @lines.key_at(position)
    if whose is :everyone or whose == :only(subject.listener) {
      lines.push((subject, @lines.value_at(position)))
    }

    position += 1
  }

  Page {
    lines,
    next: if position < @lines.size { position } else { none },
    is_complete: @is_complete,
  }
}
