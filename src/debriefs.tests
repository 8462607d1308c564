fn call(id: Int) -> Call {
  Call { id, speaker: "ANN", channel: 1, kind: :ordinary, last_active: Clock.monotonic() }
}

fn Debrief.miss(
  edit self,
  listener: CallSign,
  call_id: Int,
  reason: Reason,
  first: u32,
  last: u32,
) {
  @record(listener, call(call_id), reason, Frames { first, last }, Moment.epoch())
}

fn Debrief.all_pages(self, whose: Whose) -> List<(Subject, Tally)> {
  var lines = List<(Subject, Tally)>(), from = 0
  loop {
    page = @page(whose, from)
    lines.extend(page.lines)
    from = page.next else return lines
  }
}

test "a listener's misses of one call, for one reason, share a line" {
  var debrief = Debrief.new()
  debrief.miss("BOB", 1, :lost, 2, 4)
  debrief.miss("BOB", 1, :talking, 5, 5)
  debrief.miss("BOB", 1, :lost, 9, 9)
  lines = debrief.all_pages(:everyone)
  expect lines.map(((subject, tally)) => (subject.reason, tally.extent))
    == [(:lost, :frames(2, 9, 4)), (:talking, :frames(5, 5, 1))]
}

test "the pages have each line once, however far apart a listener's lines are" {
  var debrief = Debrief.new()
  rare = [0, 1, 2, 3, 4, 5, 10_004, 10_005, 30_000]
  for id in 0..=30_000 {
    debrief.miss(if rare.has(id) { "BOB" } else { "CAT" }, id, :talking, 1, 1)
  }

  expect debrief.all_pages(:only("BOB")).map(((subject, _)) => subject.call_id) == rare
  expect debrief.all_pages(:only("DAN")).is_empty()
  expect debrief.all_pages(:everyone).size == 30_001
  expect debrief.page(:everyone, 1 << 40).next is none
}

test "a full debrief keeps its lines, and says that it's incomplete until it's cleared" {
  var debrief = Debrief.new(max_lines: 2)
  debrief.miss("BOB", 1, :lost, 1, 1)
  debrief.miss("BOB", 2, :lost, 1, 1)
  debrief.miss("BOB", 2, :lost, 3, 3)
  expect debrief.page(:everyone, 0).is_complete

  debrief.miss("BOB", 3, :lost, 1, 1)
  expect not debrief.page(:everyone, 0).is_complete
  expect debrief.all_pages(:everyone).map(((_, tally)) => tally.extent)
    == [:frames(1, 1, 1), :frames(1, 3, 2)]

  debrief.clear()
  expect debrief.page(:everyone, 0) == Page { lines: [], next: none, is_complete: true }
}

test "a cut's lines count toward the limit" {
  var debrief = Debrief.new(max_lines: 2)
  debrief.miss("BOB", 1, :lost, 1, 1)
  debrief.record_cut(Cut { call: call(1), cause: :left, listeners: ["BOB", "CAT"] }, Moment.epoch())
  expect not debrief.page(:everyone, 0).is_complete
  expect debrief.all_pages(:everyone).map(((subject, tally)) => (subject.listener, tally.extent))
    == [("BOB", :frames(1, 1, 1)), ("BOB", :after(0))]
}
