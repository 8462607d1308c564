// Compares the hub with a slow model that's written from README.md, and shares none of its logic.
import keys { KeyChecks, NamedKeys }
import sim
import time
import ./brigade { Brigade, instructor_keys }
import ./call_signs { CallSign }
import ./channels { Channel }
import ./floors { Kind }
import ./hub { Hub }
import ./maydays { RealTime }
import ./refusals { Refusal }
import ./reports { Cut }
import ./scanners { Outcome, Reason }

// With so few people and channels, steps often collide.
const people: List<CallSign> = ["ANN", "BOB", "CAT", "DAN"]

type Talk { id: Int, who: CallSign, channel: Channel, kind: Kind, frame: u32 = 0, active_ms: Int }

type Person {
  scans: List<Channel> = [],
  holds: Int? = none,
  linger: (Channel, Int)? = none,  // where, and until when
  last_heard: Int? = none,         // the call of the last frame that they were sent
  turn: Int = 0,
}

// A line of someone's debrief. One that has no frames is for a call that was cut off.
type Line { talk: Talk, why: Text, gaps: List<(u32, u32)> }

fn Line.text(self, who: CallSign) -> Text {
  extent: Text = if @gaps.first() is some((first, _)) and @gaps.last() is some((_, last)) {
    "frames={first}-{last} missed={@gaps.sum(((from, to)) => Int(to - from) + 1)}"
  } else {
    "after={@talk.frame}"
  }

  "listener={who} speaker={@talk.who} channel={@talk.channel} call={@talk.id}"
    + " kind={@talk.kind.name} {extent} why={@why}"
}

// An open mayday, the call that opened it, and those that had already begun.
type Distress { talk: Talk, at: Moment, begun: List<Int>, answer: Text? = none }

fn Distress.text(self) -> Text {
  "at={time.format_ms(@at)} mayday={@talk.id} caller={@talk.who} channel={@talk.channel}"
    + " answered={@answer else "no"}"
}

type Model {
  channels: List<Channel>,  // the few that this run uses
  ms: Int = 0,
  links: Set<(Channel, Channel)> = Set(),  // every ordered pair of joined channels
  talks: List<Talk> = [],
  maydays: List<Distress> = [],
  last_id: Int = 0,
  past_turns: List<Int> = [],  // the last TURN of each login that's over
  people: Map<CallSign, Person> = Map.of(people, who => (who, Person {})),
  lines: Map<CallSign, List<Line>> = Map.of(people, who => (who, [])),
  inboxes: Map<CallSign, List<Text>> = Map.of(people, who => (who, [])),
}

fn Model.linked(self, a: Channel, b: Channel) -> Bool { a == b or @links.has((a, b)) }

fn Model.talk_by(self, who: CallSign) -> Talk? { @talks.first_where(talk => talk.who == who) }

fn Model.rank(self, who: CallSign, channel: Channel) -> Int? {
  @people[who].scans.find_where(scanned => @linked(scanned, channel))
}

fn Model.listeners(self, talk: Talk) -> List<CallSign> {
  people.filter(who => who != talk.who and @rank(who, talk.channel) is not none)
}

fn Model.miss(edit self, who: CallSign, talk: Talk, why: Str, first: u32, last: u32) {
  if edit @lines[who].first_where(line => line.talk.id == talk.id and line.why == why)
      is some(line) {
    line.gaps.push((first, last))
  } else {
    @lines[who].push(Line { talk, why, gaps: [(first, last)] })
  }
}

// The speaker has sent every frame up to `last`, whether or not it arrived.
fn Model.lose(edit self, talk: Talk, last: u32) {
  if last <= talk.frame { return }
  for who in @listeners(talk) { @miss(who, talk, "lost", talk.frame + 1, last) }
}

// Those whose latest frame was this call's, and who are sent the next when it's tried on a copy.
fn Model.hearers(self, talk: Talk) -> List<CallSign> {
  var trial = copy self
  outcomes = trial.frame(talk, talk.frame + 1, "")
  people.filter(who => @people[who].last_heard == talk.id and outcomes.get(who) is some(:heard(_)))
}

// The speakers' lingers come last, and so replace any other.
fn Model.end(edit self, talks: [Talk]) {
  lingers = talks.flat_map(talk => @hearers(talk).map(who => (who, talk.channel)))
    + talks.map(talk => (talk.who, talk.channel))
  for (who, channel) in lingers { @people[who].linger = (channel, @ms + 2000) }
  for talk in talks {
    @talks.retain(other => other.id != talk.id)
    for _, edit person in @people {
      if person.holds == talk.id { person.holds = none }
    }
  }
}

// Ends calls that weren't released, and returns their ids.
fn Model.cut(edit self, talks: [Talk], cause: Str) -> List<Int> {
  for talk in talks {
    for who in @listeners(talk) {
      @lines[who].push(Line { talk, why: "cut cause={cause}", gaps: [] })
    }

    if cause != "left" { @inboxes[talk.who].push("CUT {talk.id} {cause}\n") }
  }

  @end(talks)
  talks.map(talk => talk.id)
}

fn Model.press(edit self, who: CallSign, channel: Channel, kind: Kind) -> List<Int> fails Refusal {
  in_the_way = @talks.filter(talk => talk.who == who or @linked(talk.channel, channel))
  firm = in_the_way.filter(talk => kind is :ordinary or talk.kind is :emergency)
  if firm.any(talk => talk.who == who) { fail :already_talking }
  if not firm.is_empty() { fail :channel_busy }
  ended = @cut(in_the_way.sorted_by(talk => talk.who != who), "emergency")
  @last_id += 1
  granted = Talk { id: @last_id, who, channel, kind, active_ms: @ms }
  @talks.push(granted)
  here = @maydays.filter(open => open.talk.channel == channel)
  waiting = here.filter(open => open.answer is none).map(open => open.talk.who)
  if kind is :emergency and not waiting.has(who) and here.size < 32 {
    @maydays.push(Distress { talk: granted, at: Clock.now(), begun: @talks.map(talk => talk.id) })
  }

  ended
}

fn Model.join(edit self, a: Channel, b: Channel) -> List<Int> fails Refusal {
  group = @channels.filter(channel => @linked(channel, a) or @linked(channel, b))
  rivals = @talks.filter(talk => group.has(talk.channel))
  if rivals.count(talk => talk.kind is :emergency) > 1 { fail :two_emergencies }
  ranked = rivals.sorted_by(talk => (talk.kind is :ordinary, talk.id))
  ended = @cut(ranked[min(1, ranked.size)..], "joined")
  for x in group {
    for y in group { @links.add((x, y)) }
  }

  ended
}

fn Model.is_raised(self, channel: Channel) -> Bool {
  @maydays.any(open => @linked(open.talk.channel, channel))
}

fn Model.is_own(self, who: CallSign, channel: Channel) -> Bool {
  @maydays.any(open => open.talk.who == who and @linked(open.talk.channel, channel))
}

// The listener's own channels sort first, then the other raised ones, and then the rest.
fn Model.group(self, who: CallSign, channel: Channel) -> (Bool, Bool) {
  (not @is_own(who, channel), not @is_raised(channel))
}

// Where a channel comes for ordinary traffic, once the listener's list is sorted into those groups.
fn Model.ordinary_rank(self, who: CallSign, channel: Channel) -> Int? {
  reordered = @people[who].scans.sorted_by(scanned => @group(who, scanned))
  reordered.find_where(scanned => @linked(scanned, channel))
}

fn Model.talk_rank(self, who: CallSign, talk: Talk) -> Int {
  rank = if talk.kind is :emergency {
    @rank(who, talk.channel)
  } else {
    @ordinary_rank(who, talk.channel)
  }

  rank else panic("the call is scanned")
}

fn Model.audible(self, who: CallSign) -> List<Talk> {
  @talks.filter(talk => talk.frame > 0 and @listeners(talk).has(who))
}

fn Model.hold(edit self, who: CallSign, id: Int?) fails Refusal {
  if id is not none and not @audible(who).any(talk => talk.id == id) { fail :no_such_call }
  @people[who].holds = id
}

// A hold picks among the calls of one urgency, and never puts a lesser one first.
fn Model.urgency(self, talk: Talk) -> Int {
  if talk.kind is :emergency { 2 } else if @is_raised(talk.channel) { 1 } else { 0 }
}

fn Model.outcome(edit self, who: CallSign, talk: Talk) -> Outcome {
  best = @audible(who).min_by(other => (other.kind is :ordinary, @talk_rank(who, other)))
    else panic("this call is scanned")
  if best.kind is :ordinary and @talk_by(who) is not none { return :missed(:talking) }
  if @audible(who).first_where(other => other.id == @people[who].holds) is some(held)
      and @urgency(held) == @urgency(best) {
    return if held.id == talk.id {
      @hear(who, talk)
    } else {
      :missed(:hold(held.who, held.channel))
    }
  }

  if best.kind is :ordinary {
    if @people[who].linger is some((channel, until))
        and @ms < until
        and @rank(who, channel) is some(rank)
        and @ordinary_rank(who, channel) is some(linger_rank)
        and linger_rank < @talk_rank(who, best) {
      return :missed(:lingering(@people[who].scans[rank]))
    }

    if @group(who, best.channel) < @group(who, talk.channel) {
      return :missed(:mayday(best.who, best.channel))
    }
  }

  if best.id != talk.id {
    return :missed(:outranked(best.who, best.channel, best.kind))
  }

  @hear(who, talk)
}

fn Model.hear(edit self, who: CallSign, talk: Talk) -> Outcome {
  edit person = @people[who]
  if person.last_heard != talk.id { person.turn += 1 }
  person.last_heard = talk.id
  person.linger = none
  :heard(person.turn)
}

fn why_of(reason: Reason) -> Text {
  match reason {
    :talking => "talking"
    :lingering(on) => "lingering on={on}"
    :outranked(by, on, :ordinary) => "priority by={by} on={on}"
    :outranked(by, on, :emergency) => "emergency by={by} on={on}"
    :mayday(by, on) => "mayday by={by} on={on}"
    :hold(by, on) => "hold by={by} on={on}"
    :lost | :cut(_) => panic("the model gives neither for a frame that arrived")
  }
}

fn Model.answer(edit self, who: CallSign, talk: Talk) {
  for at, open in copy @maydays {
    if open.begun.has(talk.id) { continue }
    if open.talk.who == who and open.answer is none and @linked(open.talk.channel, talk.channel) {
      @maydays[at].answer = "{talk.who} wait_ms={(Clock.now() - open.at).ms()}"
    }
  }
}

fn Model.frame(edit self, talk: Talk, number: u32, audio: Str) -> Map<CallSign, Outcome> {
  @lose(talk, number - 1)
  for edit each in @talks {
    if each.id == talk.id { each = Talk { ..talk, frame: number, active_ms: @ms } }
  }

  var outcomes = Map<CallSign, Outcome>()
  for who in @listeners(talk) {
    outcome = @outcome(who, talk)
    match outcome {
      :heard(turn) => {
        @inboxes[who].push(
          "AUDIO {turn} {talk.kind.name} {talk.who} {talk.channel} {talk.id} {number} {audio}"
        )
        if talk.kind is :ordinary { @answer(who, talk) }
      }
      :missed(reason) => @miss(who, talk, why_of(reason), number, number)
    }

    outcomes[who] = outcome
  }

  outcomes
}

fn Model.list_maydays(self, from: Int) -> Text {
  asked = @maydays.filter(open => open.talk.id >= from).sorted_by(open => open.talk.id)
  head: Text = if asked.size > 5 { "OK {asked[5].talk.id}" } else { "OK end" }
  ([head] + asked.first_items(5).map(open => open.text())).join("\n")
}

fn Model.all_clear(edit self, id: Int) fails Refusal {
  opener = @maydays.first_where(open => open.talk.id == id)?.talk else fail :no_such_mayday
  if @talks.any(
    talk => (talk.who, talk.channel, talk.kind) == (opener.who, opener.channel, opener.kind)
  ) {
    fail :still_calling
  }

  @maydays.retain(open => open.talk.id != id)
  for who in people {
    if @rank(who, opener.channel) is not none {
      @inboxes[who].push("ALLCLEAR {id} {opener.channel}\n")
    }
  }
}

// Takes each step three times: in the model, in a bare Hub to check what its methods return, and in
// a whole server to check what its radios are sent and can read.
type Lockstep { hub: Hub, brigade: Brigade, model: Model, start: MonotonicTime }

fn Lockstep.now(self) -> MonotonicTime { @start + Duration.from_ms(@model.ms) }

fn Lockstep.any_channel(self) -> Channel { sim.one_of(@model.channels) }

fn ids(cuts: [Cut]) -> List<Int> { cuts.map(cut => cut.call.id) }

fn Lockstep.scan(edit self, who: CallSign, scans: [Channel]) {
  @hub.scan(who, scans)
  expect @brigade.ask(who, "SCAN {scans.map(channel => "{channel}").join(" ")}") == "OK"
  @model.people[who].scans = scans
}

fn Lockstep.press(edit self, who: CallSign, channel: Channel, kind: Kind) {
  _ = @brigade.ask(who, "{if kind is :emergency { "EMERGENCY" } else { "PRESS" }} {channel}")
  expected = @model.press(who, channel, kind) catch refusal {
    expect @hub.press(who, channel, kind, @now(), RealTime.now()) fails e and e == refusal
    return
  }

  grant = @hub.press(who, channel, kind, @now(), RealTime.now())
  expect grant.call_id == @model.last_id and ids(grant.cuts) == expected
}

fn Lockstep.join(edit self, who: CallSign, a: Channel, b: Channel) {
  _ = @brigade.ask(who, "JOIN {a} {b}")
  expected = @model.join(a, b) catch refusal {
    expect @hub.join(a, b, @now()) fails e and e == refusal
    return
  }

  expect ids(@hub.join(a, b, @now())) == expected
}

// The call is usually on the air, but may be over or still to come.
fn Lockstep.stop(edit self, who: CallSign) {
  id = sim.one_of(@model.talks.map(talk => talk.id) + [Sim.below(@model.last_id + 2)])
  ended = @model.cut(@model.talks.filter(talk => talk.id == id), "stopped")
  reply = @brigade.ask(who, "STOP {id}")
  if ended.is_empty() {
    expect reply == "ERROR no-such-call"
    expect @hub.stop(id, @now()) fails :no_such_call
  } else {
    expect reply == "OK" and @hub.stop(id, @now()).call.id == id
  }
}

// The call is usually on the air, but may be over or still to come, or the listener may let go.
fn Lockstep.hold(edit self, who: CallSign) {
  number = sim.one_of(@model.talks.map(talk => talk.id) + [Sim.below(@model.last_id + 2)])
  (id, command): (Int?, Text) = if Sim.below(8) == 0 {
    (none, "HOLD")
  } else {
    (number, "HOLD {number}")
  }

  reply = @brigade.ask(who, command)
  @model.hold(who, id) catch refusal {
    expect reply == "ERROR {refusal.word}"
    expect @hub.hold(who, id) fails e and e == refusal
    return
  }

  expect reply == "OK"
  @hub.hold(who, id)
}

// The mayday is usually open, but may be closed or never have been.
fn Lockstep.all_clear(edit self, who: CallSign) {
  id = sim.one_of(@model.maydays.map(open => open.talk.id) + [Sim.below(@model.last_id + 2)])
  reply = @brigade.ask(who, "ALLCLEAR {id}")
  @model.all_clear(id) catch refusal {
    expect reply == "ERROR {refusal.word}"
    expect @hub.all_clear(id) fails e and e == refusal
    return
  }

  expect reply == "OK" and @hub.all_clear(id).mayday.id == id
}

// Mostly no frames go missing, but sometimes a few do, or a great many.
fn any_gap() -> u32 {
  if Sim.below(6) == 0 { sim.one_of([1, 2, 4999, 70_000]) } else { 0 }
}

// The network delivers each frame twice.
fn Lockstep.frame(edit self, talk: Talk) {
  number = talk.frame + any_gap() + 1
  audio: Text = "words {Sim.below(1000)}"
  datagram: Text = "FRAME {talk.id} {number} {audio}"
  @brigade.send(talk.who, datagram)
  relay = @hub.relay(talk.who, talk.id, number, @now(), RealTime.now())
  expect relay.outcomes == @model.frame(talk, number, audio)
  @brigade.send(talk.who, datagram)
  expect @hub.relay(talk.who, talk.id, number, @now(), RealTime.now()) fails :not_new
}

// A speaker may give a last frame that never arrived, or one before the last that did.
fn Lockstep.release(edit self, talk: Talk) {
  last: u32 = sim.one_of([talk.frame, talk.frame + 1, talk.frame + any_gap(), talk.frame / 2])
  expect (@hub.release(talk.who, talk.id, last, @now()) is none) == (last <= talk.frame)
  expect @brigade.ask(talk.who, "RELEASE {talk.id} {last}") == "OK"
  @model.lose(talk, last)
  @model.end([talk])
}

fn Lockstep.clear(edit self, who: CallSign) {
  @check_debriefs()
  expect @brigade.ask(who, "CLEAR") == "OK"
  for _, edit lines in @model.lines { lines.clear() }
}

// For people who have been logged out.
fn Lockstep.come_back(edit self, gone: [CallSign]) {
  for who in gone {
    own = @model.talks.filter(talk => talk.who == who)
    expect ids(@hub.leave(who, @now())) == @model.cut(own, "left")
    @model.past_turns.push(@model.people[who].turn)
  }

  for who in gone {
    @hub.enter(who)
    @brigade.log_in(who)
    @model.people[who] = Person { turn: @model.past_turns.max() else panic("someone has left") }
  }
}

fn Lockstep.wait(edit self, ms: Int) {
  for who in people { expect @brigade.ask(who, "PING") == "OK" }
  @brigade.wait(Duration.from_ms(ms))
  @model.ms += ms
  silent = @model.talks.filter(talk => @model.ms - talk.active_ms >= 3000)
  expect ids(@hub.cut_silent_calls(@now())).sorted() == @model.cut(silent, "silence")
  if ms >= 30_000 { @come_back(people) }
}

// A frame and a release, for any call but the one that this person has now.
fn Lockstep.send_late(edit self, who: CallSign) {
  id = Sim.below(@model.last_id + 1)
  if @model.talk_by(who)?.id == id { return }
  @brigade.send(who, "FRAME {id} 999 audio")
  @model.inboxes[who].push("CUT {id} ended\n")
  expect @brigade.ask(who, "RELEASE {id} 999") == "ERROR not-talking"
}

fn Lockstep.step(edit self) {
  who = people[Sim.below(4)]
  talk = @model.talk_by(who)
  match Sim.below(36) {
    0..=2 => @scan(who, List.filled_by(Sim.below(5), _ => @any_channel()))
    3..=7 => @press(who, @any_channel(), :ordinary)
    8 => @press(who, @any_channel(), :emergency)
    9 => @join(who, @any_channel(), @any_channel())
    10..=11 => {
      channel = @any_channel()
      @hub.split(channel)
      expect @brigade.ask(who, "SPLIT {channel}") == "OK"
      @model.links.retain(((a, b)) => a != channel and b != channel)
    }
    12 => {
      expect @brigade.ask(who, "BYE") == "OK"
      @come_back([who])
    }
    13..=14 => @wait(if Sim.below(16) == 0 { 30_000 } else { sim.one_of([1, 999, 1000, 1000]) })
    15..=17 => if talk is some(own) { @release(own) }
    18 => @send_late(who)
    19 => if Sim.below(4) == 0 { @clear(who) }
    20 => @stop(who)
    21 => @all_clear(who)
    else => if talk is some(own) { @frame(own) }
  }

  from = sim.one_of([0, Sim.below(@model.last_id + 2)])
  expect @brigade.ask(who, "MAYDAYS {from}") == @model.list_maydays(from)
  for name in people {
    expect @brigade.received(name) == replace(edit @model.inboxes[name], [])
  }
}

fn Lockstep.maybe_hold(edit self) {
  if Sim.below(2) == 0 { @hold(sim.one_of(people)) }
}

// Someone with a short list now scans every channel, in any order.
fn Lockstep.scan_widely(edit self) {
  who = sim.one_of(people)
  if @model.people[who].scans.size >= @model.channels.size { return }
  var scans = List<Channel>()
  for channel in @model.channels { scans.insert(Sim.below(scans.size + 1), channel) }
  @scan(who, scans)
}

// Sometimes a call that's already going on is then joined to the mayday's channel.
fn Lockstep.maybe_open_mayday(edit self) {
  if Sim.below(20) != 0 { return }
  (who, channel) = (sim.one_of(people), @any_channel())
  @press(who, channel, :emergency)
  if @model.talk_by(who) is some(talk) { @release(talk) }
  if @model.talks.first() is some(earlier) and Sim.below(4) == 0 {
    @join(who, channel, earlier.channel)
  }
}

// Several calls send a frame and then all go silent, so that one sweep ends them. The calls and
// frames that follow show who lingers where.
fn Lockstep.maybe_end_calls_together(edit self) {
  if Sim.below(12) != 0 { return }
  @start_calls()
  @hold(sim.one_of(people))
  @wait(3000)
  @start_calls()
}

fn Lockstep.start_calls(edit self) {
  for _ in 0..3 {
    who = sim.one_of(people)
    @press(who, @any_channel(), if Sim.below(8) == 0 { :emergency } else { :ordinary })
    if @model.talk_by(who) is some(talk) { @frame(talk) }
  }
}

fn call_of(line: Str) -> Text { line.words().get(3) else panic("not a line: {line}") }

// Calls that go silent together may be cut in any order, but each call's lines have just one.
fn Lockstep.check_debriefs(edit self) {
  for who in people {
    expected = @model.lines[who].map(line => line.text(who))
    expect @brigade.debrief(who).sorted_by(call_of) == expected.sorted_by(call_of)
  }
}

// `prelude` runs before each step, to make some kind of case more common.
fn run_steps(channels: [Channel], steps: Int, prelude: fn(edit Lockstep)) {
  var lockstep = Lockstep {
    hub: Hub.new(),
    brigade: Brigade.new(),
    model: Model { channels },
    start: Clock.monotonic(),
  }

  for who in people {
    lockstep.hub.enter(who)
    lockstep.brigade.log_in(who)
  }

  for _ in 0..steps {
    prelude(edit lockstep)
    lockstep.step()
  }

  lockstep.check_debriefs()
}

with Keys, NamedKeys, KeyChecks = instructor_keys()

test "the hub agrees with the model on all audio, notices, debrief lines and maydays" (steps: u8) {
  channels: List<Channel> = List.filled_by(4, quarter => max(1, 64 * quarter + Sim.below(64)))
  run_steps(channels, 100 + Int(steps), _ => {})
}

test "the hub agrees with the model while listeners hold calls" (steps: u8) {
  run_steps([1, 2, 3, 4], 100 + Int(steps), lockstep => lockstep.maybe_hold())
}

test "the hub agrees with the model while listeners scan widely and call maydays" (steps: u8) {
  run_steps([1, 2, 3, 4], 100 + Int(steps), lockstep => {
    lockstep.scan_widely()
    lockstep.maybe_open_mayday()
    lockstep.maybe_hold()
  })
}

test "the hub agrees with the model on who lingers when calls end together" (steps: u8) {
  run_steps([1, 2, 3, 4], Int(steps), lockstep => {
    lockstep.scan_widely()
    lockstep.maybe_end_calls_together()
  })
}
