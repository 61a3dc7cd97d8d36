fn day(number: Int) -> time.Date { time.Date.from_day_number(20_000 + number) }

// A chapter with the queries 1 and 2, whose messages went out on these days.
fn chased_on(days: [Int]) -> Chapter {
  var sample = Chapter.new("1")
  for number in 1..=2 { _ = sample.load_query(number, "", "Why?") }
  for sent in days { sample.send_on(sent) }
  sample
}

fn Chapter.send_on(edit self, sent: Int) {
  listed = @open_queries().map(query => query.number)
  @record(Message { id: "day{sent}@x", subject: "Queries", sent_on: day(sent), listed })
}

test "a chapter that hasn't been sent isn't chased" {
  expect chased_on([]).days_until_reminder(Cadence {}, day(100)) is none
}

test "a clock that's been set back sends nothing" {
  expect not chased_on([50]).is_reminder_due(Cadence {}, day(each(0, 50, 56)))
  expect chased_on([50]).is_reminder_due(Cadence {}, day(each(57, 2_000_000)))
}

test "a nudge waits only for the floor, counted from the last message of either kind" {
  days: List<Int> = each([50], [43, 50])
  (today, expected): (Int, Obstacle?) = each(
    (40, some(Obstacle.too_soon(12))),  // The clock has been set back.
    (50, some(Obstacle.too_soon(2))),
    (51, some(Obstacle.too_soon(1))),
    (52, none),
    (2_000_000, none),
  )
  expect chased_on(days).obstacle_to_nudge(Cadence {}, day(today)) == expected
}

test "a chapter that hasn't been sent can't be nudged" {
  expect chased_on([]).obstacle_to_nudge(Cadence {}, day(50)) == Obstacle.not_sent
}

test "having nothing open comes before any other obstacle to a nudge" {
  days: List<Int> = each([], [0], [50])
  var sample = chased_on(days)
  for number in 1..=2 { _ = sample.mark_by_hand(number, :close) }
  expect sample.obstacle_to_nudge(Cadence {}, day(50)) == Obstacle.nothing_open
}

test "a query isn't chased by the message that first lists it" {
  var sample = chased_on([0, 7])
  _ = sample.load_query(3, "", "How?")
  sample.send_on(12)
  expect sample.times_chased(1) == 2 and sample.times_chased(3) == 0
}

fn received(reply_id: Str, whole: Str) -> Received {
  Received { reply_id, text: whole.cut_text("\n\n").0.replace("\n", " "), whole }
}

// Takes an answer that's the only one in its reading of a reply.
fn Chapter.take_alone(edit self, refers_to: [Text], number: Number, answer: Received) -> Taken {
  var given = Given {}
  @take_answer(refers_to, number, answer, edit given)
}

fn yes() -> Received { received("r@x", "Yes") }

test "an answer counts once, in a reply to any of the chapter's messages" {
  var sample = chased_on([0, 7])
  sent: Text = each("day0@x", "day7@x")
  expect sample.take_alone(["other@x"], 1, yes()) is :not_asked
  expect sample.take_alone(["other@x", sent], 1, yes()) is :answered
  expect sample.take_alone([sent], 1, yes()) is :seen_before
  expect sample.open_queries().map(query => query.number) == [2]
}

test "the start of an earlier answer is new, unless it's known to be from the same reply" {
  (earlier_id, id) = each(("r@x", "r@x"), ("other@x", "r@x"), ("", ""))
  var sample = chased_on([0])
  _ = sample.take_alone(["day0@x"], 1, received(earlier_id, "Yes I think"))
  taken = sample.take_alone(["day0@x"], 1, received(id, "Yes"))
  expect (taken is :seen_before) == (earlier_id == "r@x")
}

// Takes these answers to Q1 from one reply, and returns the whole answers that it then has.
fn Chapter.after_reading(edit self, wholes: [Text], reply_id: Str = "r@x") -> List<Text?> {
  for whole in wholes { _ = @take_alone(["day0@x"], 1, received(reply_id, whole)) }
  @queries[0].answers.map(answer => answer.whole)
}

test "an answer that an export cut short is filled in, and is never cut short again" {
  (short, whole) = ("Use this:\n\nThe ti", "Use this:\n\nThe tide\nturned.")
  var sample = chased_on([0])
  readings: List<Text> = each([short, whole], [whole, short], [short, whole, short])
  expect sample.after_reading(readings, each("r@x", "")) == [whole]
}

test "two answers that begin alike are both kept, however often they're read" {
  reply: List<Text> = ["Use this:\n\nEbb.", "Use this:\n\nFlood.", "Use this:"]
  var sample = chased_on([0])
  for _ in 0..2 {
    expect sample.after_reading(reply) == ["Use this:\n\nEbb.\n\nUse this:\n\nFlood."]
  }
}

test "an old record's answer is filled in by a reading that has all of it" {
  (saved, reading, expected) = each(
    ("Use this:", "Use this:\n\nEbb.", some("Use this:\n\nEbb.")),
    ("Yes I think", "Yes\n\nI think so", some("Yes\n\nI think so")),
    ("Yes I think", "Yes I", none),
  )
  var sample = chased_on([0])
  sample.queries[0].answers.push(Recorded { reply_id: "r@x", text: saved })
  is_answered = each(true, false)
  sample.queries[0].is_answered = is_answered
  expect sample.after_reading([reading]) == [expected.map(whole => copy whole)]
  expect sample.queries[0].is_answered == is_answered and sample.queries[0].answers[0].text == saved
}

test "each of a reply's answers is filled in, even if one is the start of another" {
  var sample = chased_on([0])
  for text in ["Yes", "Yes I think"] {
    sample.queries[0].answers.push(Recorded { reply_id: "r@x", text })
  }

  expect sample.after_reading(["Yes\n\nI think not", "Yes I think\n\nAnn"])
    == ["Yes\n\nI think not", "Yes I think\n\nAnn"]
}

test "a reply can't answer a query that was asked later" {
  var sample = chased_on([0])
  _ = sample.load_query(3, "", "How?")
  sample.send_on(7)
  expect sample.take_alone(["day0@x"], 3, yes()) is :not_asked
  expect sample.take_alone(["day7@x", "day0@x"], 3, yes()) is :answered
}

type FewDays = Int where 1 <= it <= 20

test "daily runs shorten each gap, down to the floor" (
  floor: FewDays,
  above: FewDays,
  step: FewDays,
) {
  first = floor + above - 1
  pace = Cadence { first_gap_days: first, shorten_by_days: step, floor_days: floor }
  var sample = chased_on([0]), last = 0, gap = first
  for today in 1..200 {
    expect sample.is_reminder_due(pace, day(today)) == (today == last + gap)
    if today == last + gap {
      sample.send_on(today)
      last = today
      gap = if gap - step < floor { floor } else { gap - step }
    }
  }
}

fn Chapter.set_aside(self) -> List<Bool> { @queries[0].answers.map(answer => answer.is_set_aside) }

test "reopening sets aside the answers so far for good, and later ones stand" {
  var sample = chased_on([0])
  _ = sample.after_reading(["Soon."])
  _ = sample.mark_by_hand(1, :reopen)
  _ = sample.mark_by_hand(1, :close)
  _ = sample.after_reading(["Soon.\n\nAnn"])
  _ = sample.after_reading(["May."], "later@x")
  expect sample.set_aside() == [true, false]
}

test "an answer that was set aside when it was cut short doesn't stand once it's whole" {
  var sample = chased_on([0])
  _ = sample.after_reading(["I'll check ne"])
  _ = sample.mark_by_hand(1, :reopen)
  expect sample.after_reading(["I'll check next week."]) == ["I'll check next week."]
  _ = sample.mark_by_hand(1, :close)
  _ = sample.after_reading(["I'll check next week."])
  expect sample.set_aside() == [true]
  _ = sample.after_reading(["I'll check next week.", "Or the week after."])
  expect sample.set_aside() == [true, true]
}

test "a first paragraph that grows is news unless it's set aside, and keeps its place" {
  var sample = chased_on([0])
  whole: Text? = each(some("pp. 104-11"), none)  // An old record lacks it.
  sample.queries[0].answers.push(Recorded { reply_id: "r@x", text: "pp. 104-11", whole })
  is_set_aside = each(false, true)
  if is_set_aside { _ = sample.mark_by_hand(1, :reopen) }
  _ = sample.mark_by_hand(1, :answer("pp. 4-9."))
  expect sample.take_alone(["day0@x"], 1, received("r@x", "pp. 104-119."))
    == if is_set_aside { Taken.seen_before } else { Taken.lengthened }
  expect sample.after_reading(["pp. 104-11"]) == ["pp. 104-119.", "pp. 4-9."]
  expect sample.set_aside() == [is_set_aside, false]
}
