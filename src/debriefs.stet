// The record of what each listener missed, and why. It outlasts their sessions.
import ./call_signs { CallSign }
import ./channels { Channel }
import ./floors { Call, Cause, Kind }
import ./hub { Hub }
import ./hub_rules { has_no_repeats, is_listener }
import ./reports { Cut, Frames, Loss, Relay }
import ./scanners { Reason }

const default_max_lines = 250_000

// Five of the longest lines fit in a datagram.
const lines_per_page = 5

// There's one line for each of these, so a patchy link doesn't bury the rest of the debrief.
pub data Subject { listener: CallSign, call_id: Int, reason: Reason }

pub type Extent =
  // `count` of the frames from `first` to `last` were missed.
  | frames(first: u32, last: u32, count: Int)
  // The call was cut off after this frame, and the hub can't know how many more were sent.
  | after(frame: u32)

pub data Tally { at: Moment, speaker: CallSign, channel: Channel, kind: Kind, extent: Extent }

pub type Debrief {
  max_lines: Size,
  lines: Map<Subject, Tally> = Map(),           // in the order that the misses began
  positions: Map<CallSign, List<Int>> = Map(),  // where each listener's lines are among those
  pub readonly is_complete: Bool = true,
}
  claim @lines.size <= @max_lines
  claim every name: CallSign {
    (@positions.get(name) else []) == positions_in(subjects_of(@lines), name)
  }
  // It only says that it's incomplete when it's full.
  claim @is_complete or @lines.size == @max_lines
  claim every subject, tally in @lines {
    (subject.reason is :cut(_)) == (tally.extent is :after(_))
  }
  claim every method except [clear] { old @is_complete or not @is_complete }
  claim every method except [clear] {
    every subject, _ in old @lines { @lines.has(subject) }
  }

spec fn subjects_of(lines: Map<Subject, Tally>) -> [Subject] {
  lines.entry_list().map(line => line.key)
}

spec fn positions_in(subjects: [Subject], name: CallSign) -> [Int] {
  claim every at in result { 0 <= at < subjects.size and subjects[at].listener == name }

  last = subjects.last() else return []
  before = positions_in(subjects[..subjects.size - 1], name)
  if last.listener == name { before + [subjects.size - 1] } else { before }
}

pub fn Debrief.new(max_lines: Size = default_max_lines) -> Debrief { Debrief { max_lines } }

pub fn Debrief.clear(edit self) { self = Debrief.new(@max_lines) }

// Whether this line says who spoke, on which channel and how urgently.
spec fn describes(tally: Tally, call: Call) -> Bool {
  tally.speaker == call.speaker and tally.channel == call.channel and tally.kind == call.kind
}

// The frames from `first` to `last` were added to the listener's line for this call and reason. If
// there was none, they start one, or else the debrief admits that it's incomplete.
pub spec fn counts_miss(
  before: Debrief,
  after: Debrief,
  listener: CallSign,
  call: Call,
  reason: Reason,
  first: Int,
  last: Int,
) -> Bool {
  subject = Subject { listener, call_id: call.id, reason }
  tally =
    after.lines.get(subject) else return not after.is_complete and not before.lines.has(subject)
  :frames(from, to, count) = tally.extent else return false
  to == last and match before.lines.get(subject) {
    none => describes(tally, call) and from == first and count == last - first + 1
    some(was) => tally == Tally { ..was, extent: tally.extent }
      and was.extent is :frames(was_from, _, was_count)
      and from == was_from
      and count == was_count + last - first + 1
  }
}

pub spec fn counts_loss(before: Debrief, after: Debrief, loss: Loss) -> Bool {
  every listener in loss.listeners {
    counts_miss(before, after, listener, loss.call, :lost, loss.frames.first, loss.frames.last)
  }
}

// Each of the call's listeners lost every frame after its last, up to `last_sent`.
pub spec fn counts_lost_frames(
  hub: Hub,
  before: Debrief,
  after: Debrief,
  call: Call,
  last_sent: Int,
) -> Bool {
  every name: CallSign {
    if is_listener(hub, name, call) and last_sent > call.last_frame {
      counts_miss(before, after, name, call, :lost, call.last_frame + 1, last_sent)
    }
  }
}

// No line changes but those for frames of this call, and for its listeners. So none says `cut`.
pub spec fn only_counts_misses(hub: Hub, before: Debrief, after: Debrief, call: Call) -> Bool {
  every subject: Subject {
    keeps_line(before, after, subject)
      or (subject.call_id == call.id
        and subject.reason is not :cut(_)
        and is_listener(hub, subject.listener, call))
  }
}

// The listener has this call's `cut` line, or else the debrief admits that it's incomplete.
pub spec fn shows_cut(debrief: Debrief, listener: CallSign, call: Call, cause: Cause) -> Bool {
  not debrief.is_complete
    or debrief.lines.get(Subject { listener, call_id: call.id, reason: :cut(cause) }) is some(tally)
      and describes(tally, call)
      and tally.extent == :after(call.last_frame)
}

pub spec fn keeps_line(before: Debrief, after: Debrief, subject: Subject) -> Bool {
  after.lines.get(subject) == before.lines.get(subject)
}

spec fn is_about_loss(subject: Subject, loss: Loss) -> Bool {
  subject.call_id == loss.call.id
    and subject.reason is :lost
    and loss.listeners.has(subject.listener)
}

pub spec fn is_about_cut(subject: Subject, cut: Cut) -> Bool {
  subject.call_id == cut.call.id
    and subject.reason == :cut(cut.cause)
    and cut.listeners.has(subject.listener)
}

pub fn Debrief.record_relay(edit self, relay: Relay, at: Moment) {
  proved require if relay.loss is some(loss) { has_no_repeats(loss.listeners) }
  proved require every _, outcome in relay.outcomes { outcome is not :missed(:lost | :cut(_)) }

  // Every miss is counted once, and nothing else is.
  claim if relay.loss is some(loss) { counts_loss(old self, self, loss) }
  claim every listener, outcome in relay.outcomes {
    if outcome is :missed(reason) {
      counts_miss(
        old self,
        self,
        listener,
        relay.call,
        reason,
        relay.call.last_frame,
        relay.call.last_frame,
      )
    }
  }

  claim every subject: Subject {
    keeps_line(old self, self, subject)
      or (relay.loss is some(loss) and is_about_loss(subject, loss))
      or (subject.call_id == relay.call.id
        and relay.outcomes.get(subject.listener) == :missed(subject.reason))
  }

  if relay.loss is some(loss) { @record_loss(loss, at) }
  number = relay.call.last_frame
  for listener, outcome in relay.outcomes {
    invariant every other, theirs in relay.outcomes {
      if theirs is :missed(why) {
        if _rest.has(other) {
          keeps_line(old self, self, Subject {
            listener: other,
            call_id: relay.call.id,
            reason: why,
          })
        } else {
          counts_miss(old self, self, other, relay.call, why, number, number)
        }
      }
    }

    if outcome is :missed(reason) {
      @record(listener, relay.call, reason, Frames { first: number, last: number }, at)
    }
  }
}

pub fn Debrief.record_loss(edit self, loss: Loss, at: Moment) {
  proved require has_no_repeats(loss.listeners)
  claim counts_loss(old self, self, loss)
  claim every subject: Subject {
    is_about_loss(subject, loss) or keeps_line(old self, self, subject)
  }

  for done, listener in loss.listeners {
    // Nobody is listed twice, so each listener's line changes at their own turn and no other.
    invariant every counted in loss.listeners[..done] {
      counts_miss(old self, self, counted, loss.call, :lost, loss.frames.first, loss.frames.last)
    }

    invariant every waiting in loss.listeners[done..] {
      keeps_line(old self, self, Subject {
        listener: waiting,
        call_id: loss.call.id,
        reason: :lost,
      })
    }

    @record(listener, loss.call, :lost, loss.frames, at)
  }
}

pub fn Debrief.record_cut(edit self, cut: Cut, at: Moment) {
  claim every listener in cut.listeners { shows_cut(self, listener, cut.call, cut.cause) }
  claim every subject: Subject {
    is_about_cut(subject, cut) or keeps_line(old self, self, subject)
  }

  for listener in cut.listeners {
    subject = Subject { listener, call_id: cut.call.id, reason: :cut(cut.cause) }
    @add_line(subject, cut.call, :after(cut.call.last_frame), at)
  }
}

fn Debrief.record(
  edit self,
  listener: CallSign,
  call: Call,
  reason: Reason,
  frames: Frames,
  at: Moment,
) {
  proved require reason is not :cut(_)
  claim counts_miss(old self, self, listener, call, reason, frames.first, frames.last)
  claim every other: Subject {
    other == Subject { listener, call_id: call.id, reason } or keeps_line(old self, self, other)
  }

  subject = Subject { listener, call_id: call.id, reason }
  if edit @lines.get(subject) is some(tally) and tally.extent is :frames(first, _, count) {
    total = count.checked_add(frames.count()) else panic("a frame is only counted once")
    tally.extent = :frames(first, frames.last, total)
  } else {
    @add_line(subject, call, :frames(frames.first, frames.last, frames.count()), at)
  }
}

// A full debrief keeps its old lines, so that nobody can erase them by making more.
fn Debrief.add_line(edit self, subject: Subject, call: Call, extent: Extent, at: Moment) {
  proved require (subject.reason is :cut(_)) == (extent is :after(_))

  if @lines.size == @max_lines {
    @is_complete = false
    return
  }

  if not @lines.has(subject) {
    @positions.get_or_insert(subject.listener, []).push(@lines.size)
  }

  Call { speaker, channel, kind, .. } = call
  @lines[subject] = Tally { at, speaker, channel, kind, extent }
  prove subjects_of(@lines)
    == if (old @lines).has(subject) {
      subjects_of(old @lines)
    } else {
      subjects_of(old @lines) + [subject]
    }
}

pub type Whose = everyone | only(CallSign)

// `next` is where the next page starts, or none after the last.
pub data Page { lines: List<(Subject, Tally)>, next: Int?, is_complete: Bool }

// The lines that a reader asks for, in order.
spec fn Debrief.lines_of(self, whose: Whose) -> [MapEntry<Subject, Tally>] {
  all = @lines.entry_list()
  if whose is :only(name) {
    positions_in(subjects_of(@lines), name).map(at => all[at])
  } else {
    all
  }
}

// `from` and `next` count only the lines that were asked for, or they'd tell a volunteer how much
// everyone else has missed.
pub fn Debrief.page(self, whose: Whose, from: Size) -> Page {
  claim every (subject, _) in result.lines {
    whose is :everyone or whose == :only(subject.listener)
  }

  // The pages have each of those lines once, and depend on no others.
  spec asked = @lines_of(whose)
  claim result.lines.size == max(0, min(5, asked.size - from))
  claim every i, line in result.lines { line == (asked[from + i].key, asked[from + i].value) }
  claim if from + 5 < asked.size { result.next == from + 5 } else { result.next is none }
  claim result.is_complete == @is_complete

  count = if whose is :only(name) { @positions.get(name)?.size else 0 } else { @lines.size }
  end = min(count, from + lines_per_page)
  var lines = List<(Subject, Tally)>()
  for index in from..end {
    position = if whose is :only(name) { @positions[name][index] } else { index }
    lines.push((@lines.key_at(position), @lines.value_at(position)))
  }

  Page { lines, next: if end < count { end } else { none }, is_complete: @is_complete }
}
