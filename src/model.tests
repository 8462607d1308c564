// Compares the hub with a slow model that's written from README.md, and shares none of its logic.
import keys { KeyChecks, NamedKeys }
import sim
import ./brigade { Brigade, instructor_keys }
import ./call_signs { CallSign }
import ./channels { Channel }
import ./debriefs { Debrief }
import ./floors { Kind }
import ./hub { Cut, Hub }
import ./refusals { Refusal }
import ./scanners { Outcome }

// With so few people and channels, steps often collide.
const people: List<CallSign> = ["ANN", "BOB", "CAT", "DAN"]

type Talk { id: Int, who: CallSign, channel: Channel, kind: Kind, frame: u32 = 0, active_ms: Int }

type Person {
  scans: List<Channel> = [],
  hearing: Int? = none,
  linger: (Channel, Int)? = none,  // where, and until when
  turn: Int = 0,
}

type Model {
  ms: Int = 0,
  links: Set<(Channel, Channel)> = Set(),  // every ordered pair of joined channels
  talks: List<Talk> = [],
  last_id: Int = 0,
  people: Map<CallSign, Person> = Map.of(people, who => (who, Person {})),
  missed: Map<CallSign, Int> = Map.of(people, who => (who, 0)),
  cut_lines: Map<CallSign, List<Text>> = Map.of(people, who => (who, [])),
}

fn Model.linked(self, a: Channel, b: Channel) -> Bool { a == b or @links.has((a, b)) }

fn Model.talk_by(self, who: CallSign) -> Talk? { @talks.first_where(talk => talk.who == who) }

fn Model.rank(self, who: CallSign, channel: Channel) -> Int? {
  @people[who].scans.find_where(scanned => @linked(scanned, channel))
}

fn Model.release(edit self, talk: Talk) {
  @talks.retain(other => other.id != talk.id)
  for who, edit person in @people {
    if who == talk.who or person.hearing == talk.id {
      person.hearing = none
      person.linger = (talk.channel, @ms + 2000)
    }
  }
}

// Ends calls that weren't released, and returns their ids.
fn Model.cut(edit self, talks: [Talk], cause: Str) -> List<Int> {
  for talk in talks {
    for who in people {
      if who == talk.who or @rank(who, talk.channel) is none { continue }
      @cut_lines[who].push(
        "listener={who} speaker={talk.who} channel={talk.channel} call={talk.id}"
          + " kind={talk.kind.name} after={talk.frame} why=cut cause={cause}"
      )
    }

    @release(talk)
  }

  talks.map(talk => talk.id)
}

fn Model.press(edit self, who: CallSign, channel: Channel, kind: Kind) -> List<Int> fails Refusal {
  in_the_way = @talks.filter(talk => talk.who == who or @linked(talk.channel, channel))
  firm = in_the_way.filter(talk => kind is :ordinary or talk.kind is :emergency)
  if firm.any(talk => talk.who == who) { fail :already_talking }
  if not firm.is_empty() { fail :channel_busy }
  ended = @cut(in_the_way.sorted_by(talk => talk.who != who), "emergency")
  @last_id += 1
  @talks.push(Talk { id: @last_id, who, channel, kind, active_ms: @ms })
  ended
}

fn Model.join(edit self, a: Channel, b: Channel) -> List<Int> fails Refusal {
  all: List<Channel> = [1, 2, 3, 4]
  group = all.filter(channel => @linked(channel, a) or @linked(channel, b))
  rivals = @talks.filter(talk => group.has(talk.channel))
  if rivals.count(talk => talk.kind is :emergency) > 1 { fail :two_emergencies }
  ranked = rivals.sorted_by(talk => (talk.kind is :ordinary, talk.id))
  ended = @cut(ranked[min(1, ranked.size)..], "joined")
  for x in group {
    for y in group { @links.add((x, y)) }
  }

  ended
}

fn Model.outcome(edit self, who: CallSign, talk: Talk) -> Outcome {
  audible = @talks.filter(other => other.frame > 0 and other.who != who)
  best = audible
      .filter(other => @rank(who, other.channel) is not none)
      .min_by(other => (other.kind is :ordinary, @rank(who, other.channel) else panic("scanned")))
    else panic("this call is scanned")
  if best.kind is :ordinary {
    if @talk_by(who) is not none { return :missed(:talking) }
    if @people[who].linger is some((channel, until))
        and @ms < until
        and @rank(who, channel) is some(rank)
        and @rank(who, best.channel) is some(best_rank)
        and rank < best_rank {
      return :missed(:lingering(@people[who].scans[rank]))
    }
  }

  if best.id != talk.id {
    return :missed(:outranked(best.who, best.channel, best.kind))
  }

  edit person = @people[who]
  if person.hearing != talk.id { person.turn += 1 }
  person.hearing = talk.id
  person.linger = none
  :heard(person.turn)
}

fn Model.frame(edit self, talk: Talk, number: u32) -> Map<CallSign, Outcome> {
  for edit each in @talks {
    if each.id == talk.id { each = Talk { ..talk, frame: number, active_ms: @ms } }
  }

  var outcomes = Map<CallSign, Outcome>()
  for who in people {
    if who == talk.who or @rank(who, talk.channel) is none { continue }
    outcome = @outcome(who, talk)
    @missed[who] += Int(number - talk.frame) - if outcome is :heard(_) { 1 } else { 0 }
    outcomes[who] = outcome
  }

  outcomes
}

// Each step is also sent to a whole server, to check what its radios can read afterward.
type Pair { hub: Hub, debrief: Debrief, brigade: Brigade, model: Model, start: MonotonicTime }

fn Pair.now(self) -> MonotonicTime { @start + Duration.from_ms(@model.ms) }

fn any_channel() -> Channel { 1 + Sim.below(4) }

fn ids(cuts: [Cut]) -> List<Int> { cuts.map(cut => cut.call.id) }

fn Pair.press(edit self, who: CallSign, channel: Channel, kind: Kind) {
  _ = @brigade.ask(who, "{if kind is :emergency { "EMERGENCY" } else { "PRESS" }} {channel}")
  expected = @model.press(who, channel, kind) catch refusal {
    expect @hub.press(who, channel, kind, @now()) fails e and e == refusal
    return
  }

  grant = @hub.press(who, channel, kind, @now())
  expect grant.call_id == @model.last_id and ids(grant.cuts) == expected
}

fn Pair.join(edit self, who: CallSign, a: Channel, b: Channel) {
  _ = @brigade.ask(who, "JOIN {a} {b}")
  expected = @model.join(a, b) catch refusal {
    expect @hub.join(a, b, @now()) fails e and e == refusal
    return
  }

  expect ids(@hub.join(a, b, @now())) == expected
}

fn Pair.frame(edit self, talk: Talk) {
  number = talk.frame + if Sim.below(8) == 0 { 3 } else { 1 }
  _ = @brigade.send(talk.who, "FRAME {talk.id} {number} audio")
  relay = @hub.relay(talk.who, talk.id, number, @now())
  expect relay.outcomes == @model.frame(talk, number)
  @debrief.record_relay(relay, Moment.epoch())
  expect @hub.relay(talk.who, talk.id, number, @now()) fails :not_new
}

// For someone who has been logged out.
fn Pair.come_back(edit self, who: CallSign) {
  own = @model.talks.filter(talk => talk.who == who)
  expect ids(@hub.leave(who, @now())) == @model.cut(own, "left")
  @hub.enter(who)
  @brigade.log_in(who)
  @model.people[who] = Person {}
}

fn Pair.wait(edit self, ms: Int) {
  for who in people { expect @brigade.ask(who, "PING") == "OK" }
  @brigade.wait(Duration.from_ms(ms))
  @model.ms += ms
  silent = @model.talks.filter(talk => @model.ms - talk.active_ms >= 3000)
  expect ids(@hub.cut_silent_calls(@now())).sorted() == @model.cut(silent, "silence")
  if ms >= 30_000 {
    for who in people { @come_back(who) }
  }
}

// A frame and a release, for any call but the one that this person has now.
fn Pair.send_late(edit self, who: CallSign) {
  id = Sim.below(@model.last_id + 1)
  if @model.talk_by(who)?.id == id { return }
  expect @brigade.send(who, "FRAME {id} 999 audio") == ["CUT {id} ended\n"]
  expect @brigade.ask(who, "RELEASE {id} 999") == "ERROR not-talking"
}

fn Pair.step(edit self) {
  who = people[Sim.below(4)]
  talk = @model.talk_by(who)
  match Sim.below(33) {
    0..=2 => {
      scans = List.filled_by(Sim.below(5), _ => any_channel())
      @hub.scan(who, scans)
      expect @brigade.ask(who, "SCAN {scans.map(channel => "{channel}").join(" ")}") == "OK"
      @model.people[who].scans = scans
    }
    3..=7 => @press(who, any_channel(), :ordinary)
    8 => @press(who, any_channel(), :emergency)
    9 => @join(who, any_channel(), any_channel())
    10..=11 => {
      channel = any_channel()
      @hub.split(channel)
      expect @brigade.ask(who, "SPLIT {channel}") == "OK"
      @model.links.retain(((a, b)) => a != channel and b != channel)
    }
    12 => {
      expect @brigade.ask(who, "BYE") == "OK"
      @come_back(who)
    }
    13..=14 => @wait(if Sim.below(16) == 0 { 30_000 } else { 1000 })
    15..=17 => if talk is some(own) {
      expect @hub.release(who, own.id, own.frame, @now()) is none
      expect @brigade.ask(who, "RELEASE {own.id} {own.frame}") == "OK"
      @model.release(own)
    }
    18 => @send_late(who)
    else => if talk is some(own) { @frame(own) }
  }
}

fn missed_frames(debrief: Debrief, who: CallSign) -> Int {
  var total = 0, from = 0
  loop {
    page = debrief.page(:only(who), from)
    total += page.lines.sum(((_, tally)) => if tally.extent is :frames(_, _, count) {
      count
    } else {
      0
    })

    from = page.next else return total
  }
}

fn is_cut(line: Str) -> Bool { line.contains(" why=cut ") }

fn call_of(line: Str) -> Text { line.words().get(3) else panic("not a line: {line}") }

test "the hub agrees with the model, and the debrief has every missed frame and cut call" (
  steps: u8,
) with Keys, NamedKeys, KeyChecks = instructor_keys() {
  var pair = Pair {
    hub: Hub.new(),
    debrief: Debrief.new(),
    brigade: Brigade.new(),
    model: Model {},
    start: Clock.monotonic(),
  }

  for who in people {
    pair.hub.enter(who)
    pair.brigade.log_in(who)
  }

  for _ in 0..100 + Int(steps) { pair.step() }
  for who in people {
    expect missed_frames(pair.debrief, who) == pair.model.missed[who]
    lines = pair.brigade.debrief(who)
    expect lines.filter(is_cut).sorted() == pair.model.cut_lines[who].sorted()
    for at, line in lines {
      if is_cut(line) {
        expect lines[at + 1..].all(later => call_of(later) != call_of(line))
      }
    }
  }
}
