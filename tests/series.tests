// Rooms a1, a2 and a3 are in one building, and d1 is in another.

import ../core/campus { Campus, Meeting }
import ../core/fake_campus { FakeCampus, meeting, nanos_per_hour, pinned }
import ../core/search { Options }
import ../core/survey { Gap }
import ../makeroom { Outcome, find_series_plans }

with Campus = FakeCampus {}

const hours_per_week = 7 * 24

fn weekly(id: Str, week: Int) -> Meeting {
  start = (week - 1) * hours_per_week + 10
  meeting(id, start, start + 1)
}

const term: List<Meeting> = [weekly("class", 1), weekly("class", 2), weekly("class", 3)]
const expo = meeting("expo", 0, 15 * 24)

// Describes each plan as its room and then its moves by name, as in "a1 p>a3".
fn plans(dates: [Meeting] = term, options: Options = Options {}) -> List<Text> {
  find_series_plans(0, dates, options).plans.map(
    plan => plan.room.id
      + plan.moves.map(move => " {move.meeting.id}>{move.to.id}").sorted().join("")
  )
}

fn FakeCampus.book_three_classes(edit self) {
  @suit("class", "a1 a2")
  @book("a1", weekly("p", 1), suits: "d1 a3")
  @book("a1", weekly("q", 2), suits: "d1 a3")
  @book("a2", weekly("r", 3), suits: "d1 a3")
}

test "each room has its best plan, and they rank by moves over all dates" {
  Campus.book_three_classes()
  expect plans(each(term, term.reversed())) == ["a2 r>a3", "a1 p>a3 q>a3"]
  expect plans(term, Options { max_plans: 1 }) == ["a2 r>a3"]
  expect plans(term[..1]) == ["a2", "a1 p>a3"]
}

test "a room that doesn't suit every date isn't read" {
  Campus.book_three_classes()
  Campus.suit("exam", "a1")
  expect plans(term[..2] + [weekly("exam", 3)]) == ["a1 p>a3 q>a3"]
  expect Campus.calendar(room: "a2") never called
}

test "a booking in the way of several dates moves once, and counts once" {
  Campus.suit("class", "a2 a1")
  Campus.book("a1", expo, suits: "d1")
  for week in 1..=2 { Campus.book("a2", weekly("p", week), suits: "a3") }
  expect plans() == ["a1 expo>d1", "a2 p>a3 p>a3"]

  Campus.book("d1", pinned("exam", 9 * 24, 9 * 24 + 1))
  expect plans() == ["a2 p>a3 p>a3"]
}

test "a move that no date would choose alone is best if the dates share it" {
  Campus.suit("class", "a1")
  Campus.book("a2", expo, suits: "a3")
  for week in 1..=3 {
    Campus.book("a1", weekly("p", week), suits: "a4 a2")
    Campus.book("a4", weekly("q", week), suits: "a5")
  }

  expect plans() == ["a1 expo>a3 p>a2 p>a2 p>a2"]
}

test "a dead end in one week isn't met again for each way to free the others" {
  Campus.suit("class", "a1")
  dates = List.filled_by(20, at => weekly("class", at + 1))
  for week in 1..20 { Campus.book("a1", weekly("p", week), suits: "a2 a3 a4") }

  // This could be in the way in any week, but has nowhere to go.
  Campus.book("a4", meeting("course", 0, 20 * hours_per_week))

  // Four meetings compete for three rooms, unless one of them displaces another.
  for id in ["w", "x", "y", "z"] { Campus.book("a1", weekly(id, 20), suits: "b1 b2 b3 b4") }
  Campus.book("b4", weekly("extra", 20), suits: "b5")

  outcome = find_series_plans(0, dates, Options { max_steps: 50_000 })
  expect outcome.gaps.is_empty() and outcome.plans.map(plan => plan.moves.size) == [24]
}

test "a booking that only reaches past halfway to the next date can still move" {
  Campus.suit("class", "a1")
  Campus.book("a1", weekly("p", 1), suits: "a2")
  Campus.book("a2", meeting("course", 0, 100), suits: "a3")
  Campus.book("a3", meeting("late", 99, 100), suits: "a4")
  expect plans() == ["a1 course>a3 late>a4 p>a2"]
  expect plans(term, Options { max_depth: 2 }) == []
}

test "no booking is asked about if enough rooms are free, nor any room after those" {
  Campus.book_three_classes()
  Campus.suit("class", "a1 a2 a3 d1")
  expect plans(term, Options { max_plans: 1 }) == ["a3"]
  expect Campus.suitable_rooms.calls.size == term.size
  expect Campus.calendar(room: "d1") never called
}

test "a room in the preferred building comes first, but only among those with as many moves" {
  Campus.book_three_classes()
  Campus.suit("class", "a1 a2 a4 e1")
  Campus.book("e1", weekly("s", 2), suits: "a3")
  expect plans(term, Options { preferred_building: "e" })
    == ["a4", "e1 s>a3", "a2 r>a3", "a1 p>a3 q>a3"]
  expect plans(term, Options { preferred_building: "e", max_plans: 2 }) == ["a4", "e1 s>a3"]
}

test "no room elsewhere is read if enough are free in the preferred building" {
  Campus.suit("class", "a1 a2 d1")
  expect plans(term, Options { preferred_building: "d", max_plans: 1 }) == ["d1"]
  expect Campus.reads.all(each_read => each_read.room == "d1")
}

// Describes each room that's listed, with the hours at which its dates start, as in "a1 10 178".
fn trouble(dates: [Meeting] = term, options: Options = Options {}) -> List<Text> {
  outcome = find_series_plans(0, dates, options)
  expect outcome.plans.is_empty() and outcome.gaps.is_empty()
  outcome.trouble.map(
    listed => listed.room.id
      + listed.dates.map(date => " {date.span.start / nanos_per_hour}").join("")
  )
}

test "with no plan, each room is listed with the dates that it can't have" {
  Campus.suit("class", "a2 a1")
  Campus.book("a1", weekly("p", 1), suits: "a3")
  Campus.book("a1", Meeting { ..weekly("q", 2), is_pinned: true }, suits: "a3")
  Campus.book("a2", weekly("stuck", 3))
  expect trouble() == ["a1 178", "a2 346"]
  expect trouble(term.reversed(), Options { max_depth: 0 }) == ["a1 10 178", "a2 346"]

  Campus.suit("exam", "d1 a2")
  expect trouble(term[..2] + [weekly("exam", 3)]) == ["a1 178 346", "a2 346", "d1 10 178"]
}

test "a gap that's only met in listing the trouble means that there's no list" {
  Campus.suit("class", "a1")
  Campus.suit("exam", "a2")
  Campus.book("a1", weekly("p", 2), suits: "a3")
  gap: Gap = match each(0..3) {
    0 => {
      Campus.unreadable.push("a3")
      :unreadable_calendar("a3")
    }
    1 => {
      Campus.changing.push("a1")
      :changed_calendar("a1")
    }
    else => {
      Campus.suitable.swap_remove("p")
      :unknown_rooms(weekly("p", 2))
    }
  }

  expect find_series_plans(0, term[..2] + [weekly("exam", 3)], Options {})
    == Outcome { plans: [], gaps: [gap] }
}

test "a series needs dates that have a length and don't overlap" {
  expect find_series_plans(0, [], Options {}) fails :no_dates
  expect plans([term[0], term[1], meeting("class", 400, each(399, 400))]) fails :empty_meeting
  expect plans([term[0], term[1], each(term[0], meeting("long", 0, 11))]) fails :overlapping_dates
  expect Campus.calendar never called and Campus.suitable_rooms never called

  Campus.suit("class", "a1")
  expect plans([meeting("class", 11, 12), meeting("class", 10, 11)]) == ["a1"]
}

test "a cancel is a failure, whichever question it comes before" {
  Campus.book_three_classes()
  options = Options { max_steps: 4000 }
  question_count = each(0..18)
  for _ in 0..question_count { Campus.is_canceled.answer_next(false) }
  Campus.is_canceled.answer_next(true)
  expect plans(term, options) fails :canceled
  expect Campus.read_count + Campus.suitable_rooms.calls.size == question_count
}
