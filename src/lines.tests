// Spells out the debrief lines that tests expect, without their times. In each, the listener missed
// some of a call that came `from` a speaker `on` a channel.
import ./floors { Kind }

pub fn one_miss(
  listener: Str,
  from: Str,
  on: Int,
  call: Int,
  frame: Int,
  why: Str,
  kind: Kind = :ordinary,
) -> Text {
  misses(listener, from, on, call, frames: "{frame}-{frame}", count: 1, why: why, kind: kind)
}

pub fn misses(
  listener: Str,
  from: Str,
  on: Int,
  call: Int,
  frames: Str,
  count: Int,
  why: Str,
  kind: Kind = :ordinary,
) -> Text {
  "{heading(listener, from, on, call, kind)} frames={frames} missed={count} why={why}"
}

pub fn cut_off(
  listener: Str,
  from: Str,
  on: Int,
  call: Int,
  after: Int,
  cause: Str,
  kind: Kind = :ordinary,
) -> Text {
  "{heading(listener, from, on, call, kind)} after={after} why=cut cause={cause}"
}

fn heading(listener: Str, from: Str, on: Int, call: Int, kind: Kind) -> Text {
  "listener={listener} speaker={from} channel={on} call={call} kind={kind.name}"
}
