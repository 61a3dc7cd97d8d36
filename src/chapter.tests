fn day(number: Int) -> time.Date { time.Date.from_day_number(20_000 + number) }

// A chapter with the queries 1 and 2, whose messages went out on these days.
fn chased_on(days: [Int]) -> Chapter {
  var sample = Chapter.new("1")
  for number in 1..=2 { _ = sample.load_query(number, "", "Why?") }
  for sent in days { sample.send_on(sent) }
  sample
}

fn Chapter.send_on(edit self, sent: Int) {
  listed = @open_queries().map(query => query.number)
  @record(Message { id: "day{sent}@x", subject: "Queries", sent_on: day(sent), listed })
}

test "a chapter that hasn't been sent isn't chased" {
  expect chased_on([]).days_until_reminder(Cadence {}, day(100)) is none
}

test "a clock that's been set back sends nothing" {
  expect not chased_on([50]).is_reminder_due(Cadence {}, day(each(0, 50, 56)))
  expect chased_on([50]).is_reminder_due(Cadence {}, day(each(57, 2_000_000)))
}

test "a query isn't chased by the message that first lists it" {
  var sample = chased_on([0, 7])
  _ = sample.load_query(3, "", "How?")
  sample.send_on(12)
  expect sample.times_chased(1) == 2 and sample.times_chased(3) == 0
}

fn yes() -> Received { Received { reply_id: "r@x", text: "Yes" } }

test "an answer counts once, in a reply to any of the chapter's messages" {
  var sample = chased_on([0, 7])
  sent: Text = each("day0@x", "day7@x")
  expect sample.take_answer(["other@x"], 1, yes()) is :not_asked
  expect sample.take_answer(["other@x", sent], 1, yes()) is :answered
  expect sample.take_answer([sent], 1, yes()) is :seen_before
  expect sample.open_queries().map(query => query.number) == [2]
}

test "the start of an earlier answer is new, unless it's known to be from the same reply" {
  (earlier_id, id) = each(("r@x", "r@x"), ("other@x", "r@x"), ("", ""))
  var sample = chased_on([0])
  _ = sample.take_answer(["day0@x"], 1, Received { reply_id: earlier_id, text: "Yes I think" })
  taken = sample.take_answer(["day0@x"], 1, Received { reply_id: id, text: "Yes" })
  expect (taken is :seen_before) == (earlier_id == "r@x")
}

test "a reply can't answer a query that was asked later" {
  var sample = chased_on([0])
  _ = sample.load_query(3, "", "How?")
  sample.send_on(7)
  expect sample.take_answer(["day0@x"], 3, yes()) is :not_asked
  expect sample.take_answer(["day7@x", "day0@x"], 3, yes()) is :answered
}

type FewDays = Int where 1 <= it <= 20

test "daily runs shorten each gap, down to the floor" (
  floor: FewDays,
  above: FewDays,
  step: FewDays,
) {
  first = floor + above - 1
  pace = Cadence { first_gap_days: first, shorten_by_days: step, floor_days: floor }
  var sample = chased_on([0]), last = 0, gap = first
  for today in 1..200 {
    expect sample.is_reminder_due(pace, day(today)) == (today == last + gap)
    if today == last + gap {
      sample.send_on(today)
      last = today
      gap = if gap - step < floor { floor } else { gap - step }
    }
  }
}
