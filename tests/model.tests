// Compares the search with a model that tries every way to put every meeting in a room. The model
// looks straight at the fake's bookings, and calls nothing of the library's.

import random
import ../core/campus { Campus, Meeting, Span }
import ../core/fake_campus { Booking, FakeCampus, Read, lasts_over, meeting, nanos_per_hour }
import ../core/plan { Plan }
import ../core/search { Options, Pace }
import ../core/survey { Gap }
import ../makeroom { Outcome, find_plans }
import ./searches { Batch, hasty_pace, run_search }

const room_ids: List<Text> = ["a1", "a2", "a3", "b1", "b2"]
const hours = 5

// The room of each of the campus's bookings, in order, and last the new meeting's.
type Layout = List<Text>

data World {
  campus: FakeCampus,
  request: Meeting,
  // No meeting with just this time may be put in this room.
  off_limits: Set<(Text, Span)> = Set(),
  preferred_building: Text = "",
  pace: Pace? = none,
}

fn random_meeting(id: Str, start: Int, edit rng: random.Rng) -> Meeting {
  meeting(id, start, min(start + 1 + rng.below(4), hours))
}

fn random_rooms(edit rng: random.Rng) -> List<Text> {
  var ids = room_ids
  rng.shuffle(edit ids)
  ids[..2 + rng.below(3)]
}

// Returns a meeting that may share its ID with a booked one, as if it recurs or has two rooms.
fn next_meeting(campus: FakeCampus, start: Int, edit rng: random.Rng) -> Meeting {
  var next = random_meeting("m{campus.bookings.size}", start, edit rng)
  next.is_pinned = rng.below(15) == 0

  booked = campus.bookings.map(booking => booking.meeting)
  match rng.below(5) {
    0 => if rng.choice(booked) is some(other) { next.id = other.id }
    1 => if booked.last_where(other => other.span.start == next.span.start) is some(twin) {
      next = twin
    }
    else => {}
  }

  next
}

// Returns a busy campus. Now and then it has a pinned meeting, a double booking or a failure.
fn random_world(seed: u64) -> World {
  var rng = random.new(seed)
  var campus = FakeCampus { extra_hours: [0, 1, hours][rng.below(3)], is_untidy: rng.below(3) == 0 }
  for room in room_ids {
    if rng.below(20) == 0 { campus.unreadable.push(room) }

    var hour = rng.below(2)
    while hour < hours {
      booked = next_meeting(campus, hour, edit rng)
      campus.bookings.push_unique(Booking { room, meeting: booked })
      if rng.below(30) > 0 { campus.suitable_by_meeting[booked] = random_rooms(edit rng) }
      if rng.below(30) > 0 {
        hour = (Int.of(booked.span.end / nanos_per_hour) else panic("it's an hour")) + rng.below(3)
      }
    }
  }

  request = next_meeting(campus, rng.below(hours), edit rng)
  campus.suitable_by_meeting[request] = random_rooms(edit rng)
  World { campus, request }
}

fn World.meeting_at(self, at: Int) -> read Meeting {
  if at < @campus.bookings.size { @campus.bookings[at].meeting } else { @request }
}

fn World.is_moved(self, layout: Layout, at: Int) -> Bool {
  at == @campus.bookings.size or layout[at] != @campus.bookings[at].room
}

fn World.are_at_once(self, a: Int, b: Int) -> Bool {
  max(@meeting_at(a).span.start, @meeting_at(b).span.start)
    < min(@meeting_at(a).span.end, @meeting_at(b).span.end)
}

// Returns the rooms that a meeting may end up in.
fn World.allowed_rooms(self, at: Int) -> List<Text> {
  var rooms =
    (@campus.rooms_for(@meeting_at(at)) else []).filter(id => not @campus.unreadable.has(id))
  rooms.retain(id => not @off_limits.has((id, @meeting_at(at).span)))
  booking = @campus.bookings.get(at) else return rooms
  if booking.meeting.is_pinned or @campus.unreadable.has(booking.room) { rooms.clear() }
  rooms.push_unique(booking.room)
  rooms
}

// Returns every layout in which no meeting has been put in a room with another.
fn World.layouts(self) -> List<Layout> {
  var layouts: List<Layout> = [[]]
  for at in 0..=@campus.bookings.size {
    rooms = @allowed_rooms(at)
    layouts = layouts
      .flat_map(start => rooms.map(room => start + [room]))
      .filter(layout => every other in 0..at {
        layout[other] != layout[at]
          or not @are_at_once(other, at)
          or not (@is_moved(layout, other) or @is_moved(layout, at))
      })
  }

  layouts
}

// Returns `chain` and every longer chain of displacements that starts with it.
fn World.chains(self, layout: Layout, chain: List<Int>) -> List<List<Int>> {
  last = chain[chain.size - 1]
  var chains: List<List<Int>> = [chain]
  for at, booking in @campus.bookings {
    if booking.room == layout[last] and @are_at_once(at, last) and not chain.has(at) {
      chains.append(@chains(layout, chain + [at]))
    }
  }

  chains
}

// Returns whether no chain is too long, and no meeting moves without being displaced.
fn World.is_plan(self, layout: Layout, depth: Int) -> Bool {
  chains = @chains(layout, [@campus.bookings.size])
  chains.all(chain => chain.size - 1 <= depth) and every at in 0..layout.size {
    not @is_moved(layout, at) or chains.any(chain => chain.has(at))
  }
}

// Returns the number of moves, 0 if the new meeting is in the preferred building and otherwise 1,
// and how many of the moves are to another building.
fn World.rank(self, layout: Layout) -> (Int, Int, Int) {
  var moves = 0, far = 0
  for at, booking in @campus.bookings {
    if layout[at] != booking.room { moves += 1 }
    if layout[at][0] != booking.room[0] { far += 1 }
  }

  building = layout[@campus.bookings.size].first_bytes(1)
  (moves, if building == @preferred_building { 0 } else { 1 }, far)
}

fn World.layout_after(self, found: Plan) -> Layout {
  var layout = @campus.bookings.map(booking => booking.room) + [found.room.id]
  for move in found.moves {
    at = @campus.bookings.find(Booking { room: move.from.id, meeting: move.meeting })
      else panic("a plan moves a meeting that isn't booked in that room at that time")
    expect layout[at] == move.from.id and move.to.id != move.from.id
    layout[at] = move.to.id
  }

  layout
}

fn World.search_and_list_reads(self, options: Options) -> (Outcome, List<Read>) {
  preferring = Options { ..options, preferred_building: @preferred_building }
  run_search(@campus, :meeting(@request), preferring, @pace)
}

fn World.search(self, options: Options) -> Outcome { @search_and_list_reads(options).0 }

// Expects these to be the best of the model's plans.
fn World.expect_best_of(self, expected: [Layout], plans: [Plan], max_plans: Int) {
  found = plans.map(each_plan => @layout_after(each_plan))
  expect Set.of(found).size == found.size and Set.of(expected).has_all(Set.of(found))
  expect found.map(layout => @rank(layout))
    == expected.map(layout => @rank(layout)).sorted().first_items(max_plans)
}

// Does the same, for a search at the default depth.
fn World.expect_best(self, plans: [Plan], max_plans: Int) {
  @expect_best_of(@layouts().filter(layout => @is_plan(layout, 3)), plans, max_plans)
}

// Expects the search to give the model's best plans, and returns the most moves that one has.
fn compare(world: World, depths: [Int] = [0, 1, 2, 3, 20]) -> Int {
  layouts = world.layouts()
  var most_moves = 0
  for max_depth in depths {
    expected = layouts.filter(layout => world.is_plan(layout, max_depth))
    for max_plans in [1, 3, Int.max_value()] {
      plans = world.search(Options { max_depth, max_plans }).plans
      world.expect_best_of(expected, plans, max_plans)
    }

    for layout in expected { most_moves = max(most_moves, world.rank(layout).0) }
  }

  most_moves
}

test "the plans are the model's best, on any campus" (seed: u64) { _ = compare(random_world(seed)) }

test "the plans are the model's best, on campuses that include long plans" {
  set_time_limit(120s)
  var long_count = 0
  for seed in 0..1000 {
    if compare(random_world(u64(seed))) >= 5 { long_count += 1 }
  }

  expect long_count >= 50
}

test "the plans are the model's best, however the search shares out its steps" {
  set_time_limit(120s)
  for seed in 0..1000 {
    var world = World { ..random_world(u64(seed)), preferred_building: ["", "b"][seed % 2] }
    world.pace = hasty_pace(seed)
    _ = compare(world, depths: [3])
  }
}

test "the campuses include plans that move two bookings with one ID, or with the same meeting" {
  var shared_id_count = 0, twin_count = 0
  for seed in 0..1000 {
    for found in random_world(u64(seed)).search(Options {}).plans {
      moved = Set.of(found.moves.map(move => move.meeting))
      if moved.size < found.moves.size { twin_count += 1 }
      if Set.of(moved.map(each_meeting => each_meeting.id)).size < moved.size {
        shared_id_count += 1
      }
    }
  }

  expect shared_id_count >= 20 and twin_count >= 20
}

test "each question that fails is one gap, and isn't asked again" (seed: u64) {
  world = random_world(seed)
  with Campus = copy world.campus {
    gaps = find_plans(0, world.request, Options {}).gaps
    var expected = List<Gap>()
    for call in Campus.calendar.calls {
      if call.result is some(none) { expected.push(:unreadable_calendar(call.args.room)) }
    }

    for call in Campus.suitable_rooms.calls {
      if call.result is some(none) { expected.push(:unknown_rooms(call.args.meeting)) }
    }

    expect Set.of(gaps) == Set.of(expected)
    expect gaps.size == expected.size and Set.of(gaps).size == gaps.size
  }
}

test "a plan names the rooms that it touches, once each, with their buildings" (seed: u64) {
  for found in random_world(seed).search(Options { max_plans: Int.max_value() }).plans {
    touched = Set.of([found.room] + found.moves.flat_map(move => [move.from, move.to]))
    expect touched.all(room => room.building == room.id.first_bytes(1))
    expect found.versions.map(named => "{named.room}={named.version}").sorted()
      == touched.map(room => "{room.id}={room.id}.0").sorted()
  }
}

test "the same answers give the same plans, in the same order" (seed: u64) {
  world = random_world(seed)
  options = Options { max_plans: Int.max_value() }
  all_plans = world.search(options).plans
  expect world.search(options).plans == all_plans
  for max_plans in [1, 2, 5] {
    expect world.search(Options { max_plans }).plans == all_plans.first_items(max_plans)
  }
}

test "a calendar that changes is either set aside or read just once" (seed: u64, which: u8) {
  var world = random_world(seed)
  room = room_ids[Int(which) % room_ids.size]
  world.campus.changing.push(room)
  outcome = world.search(Options {})

  if outcome.gaps.has(:changed_calendar(room)) { world.campus.unreadable.push(room) }
  world.expect_best(outcome.plans, 5)
}

test "a search that runs out of steps says so, and skips no plan with fewer moves" (seed: u64) {
  world = World { ..random_world(seed), preferred_building: each("", "a", "b") }
  best = world.search(Options {}).plans
  for max_steps in [1, 10, 30, 100, 300, 1000, 3000, 10_000] {
    outcome = world.search(Options { max_steps })
    ranks = outcome.plans.map(found => world.rank(world.layout_after(found)))
    expect outcome.gaps.has(:out_of_steps) or outcome.plans == best
    expect ranks.is_sorted()
    expect ranks.map(rank => rank.0) == best.first_items(ranks.size).map(found => found.moves.size)
  }
}

test "more steps only lose a plan whose calendar has changed, and never repeat one" {
  set_time_limit(120s)
  for seed in 0..100 {
    var world = random_world(u64(seed))
    world.campus.changing = [room_ids[seed % 5], room_ids[seed / 5 % 5]]

    var earlier = List<Plan>()
    for max_steps in 1..3000 by 20 {
      outcome = world.search(Options { max_plans: Int.max_value(), max_steps })
      found = Set.of(outcome.plans.map(each_plan => world.layout_after(each_plan)))
      expect found.size == outcome.plans.size
      for each_plan in earlier {
        is_outdated =
          each_plan.versions.any(named => outcome.gaps.has(:changed_calendar(named.room)))
        expect found.has(world.layout_after(each_plan)) == not is_outdated
      }

      expect world.search(Options { max_plans: 2, max_steps }).plans.size <= 2
      earlier = outcome.plans
    }
  }
}

// Keeps each meeting out of the rooms that `is_off_limits` names for its time.
fn World.rule_out(edit self, is_off_limits: fn(Text, Span) -> Bool) {
  for at in 0..=@campus.bookings.size {
    time = @meeting_at(at).span
    for room in room_ids {
      if is_off_limits(room, time) { @off_limits.add((room, time)) }
    }
  }
}

fn stretched(short: Meeting, factor: Int) -> Meeting {
  Meeting { ..short, span: Span { start: short.span.start * factor, end: short.span.end * factor } }
}

// Returns a campus on which each hour has become several, so that meetings can last for days.
fn long_world(seed: u64, factor: Int) -> World {
  var world = random_world(seed)
  world.request = stretched(world.request, factor)
  world.campus.extra_hours *= factor
  for edit booking in world.campus.bookings { booking.meeting = stretched(booking.meeting, factor) }
  world.campus.suitable_by_meeting = Map.of_pairs(
    world.campus.suitable_by_meeting.map((short, rooms) => (stretched(short, factor), rooms))
  )
  world
}

// Returns a campus whose service fails up to half of its reads for no reason, and may have rooms
// that refuse long ones.
fn flaky_world(seed: u64) -> World {
  var rng = random.new(~seed)
  var world = long_world(seed, [1, 8, 12, 25][rng.below(4)])
  odds = 2 + rng.below(6)
  for number in 1..100 {
    if rng.below(odds) == 0 { world.campus.failing_reads.push(number) }
  }

  for room in room_ids {
    if rng.below(4) == 0 { world.campus.longest_reads[room] = 24 + rng.below(60) }
  }

  world
}

fn World.rule_out_unread_times(edit self, reads: [Read]) {
  @rule_out((room, time) => not reads.any(each_read => each_read.covers(room, time)))
}

test "whichever reads fail, the plans are the best of those that need only the good ones" {
  set_time_limit(120s)
  batch = each(
    Batch { seed_count: 2000, plan_counts: [1, 5, Int.max_value()] },
    Batch { seed_count: 1000, plan_counts: [1, 5], buildings: ["a", "b"] },
    Batch { seed_count: 1000, plan_counts: [5], is_hasty: true },
  )

  for seed in 0..batch.seed_count {
    for max_plans in batch.plan_counts {
      var world = flaky_world(u64(seed))
      world.preferred_building = batch.building(seed)
      world.pace = batch.pace(seed)
      (outcome, reads) = world.search_and_list_reads(Options { max_plans })
      world.rule_out_unread_times(reads)
      world.expect_best(outcome.plans, max_plans)
    }
  }
}

test "a meeting is only kept out of a room that's down, or that failed a read of its own time" {
  set_time_limit(120s)
  for seed in 0..2000 {
    var world = flaky_world(u64(seed))
    (outcome, reads) = world.search_and_list_reads(Options { max_plans: Int.max_value() })
    world.rule_out((room, time) => {
      failures = reads.filter(each_read => each_read.room == room and not each_read.is_good)
      failures.any(failed => failed.window == time or not lasts_over(failed.window, 24))
        and not reads.any(each_read => each_read.covers(room, time))
    })

    world.expect_best(outcome.plans, Int.max_value())
  }
}

test "a limit on the length of a read only costs the plans that book or move a longer meeting" {
  set_time_limit(120s)
  for seed in 0..500 {
    for limit in [24, 36, 48] {
      var world = long_world(u64(seed), 12)
      for room in room_ids { world.campus.longest_reads[room] = limit }
      world.rule_out((_, time) => lasts_over(time, limit))
      for max_plans in [1, Int.max_value()] {
        world.expect_best(world.search(Options { max_plans }).plans, max_plans)
      }
    }
  }
}

test "a room that's down isn't asked again, nor any room for a stretch that failed" {
  for seed in 0..2000 {
    (outcome, reads) = flaky_world(u64(seed)).search_and_list_reads(Options {})
    var failed_rooms = Set<Text>()
    for at, failed in reads {
      if failed.is_good { continue }

      failed_rooms.add(failed.room)
      for later in reads[at + 1..].filter(each_read => each_read.room == failed.room) {
        expect lasts_over(failed.window, 24) and later.window != failed.window
      }
    }

    // However many of a room's reads fail, it's one gap.
    expect outcome.gaps.filter(gap => gap is not :unknown_rooms(_))
      == failed_rooms.map(room => Gap.unreadable_calendar(room))
  }
}

test "a room whose good reads disagree is in no plan, whichever reads fail between them" {
  set_time_limit(120s)
  for seed in 0..1000 {
    var world = flaky_world(u64(seed))
    changing = room_ids[seed % room_ids.size]
    world.campus.changing.push(changing)
    (outcome, reads) = world.search_and_list_reads(Options {})

    has_changed = reads.count(each_read => each_read.room == changing and each_read.is_good) > 1
    expect outcome.gaps.has(:changed_calendar(changing)) == has_changed
    if has_changed { world.campus.unreadable.push(changing) }
    world.rule_out_unread_times(reads)
    world.expect_best(outcome.plans, 5)
  }
}

test "with a preferred building, the plans are the model's best" {
  set_time_limit(120s)
  var changed_count = 0
  for seed in 0..500 {
    plain = random_world(u64(seed))
    world = World { ..plain, preferred_building: ["a", "b"][seed % 2] }
    _ = compare(world)
    if world.search(Options {}).plans != plain.search(Options {}).plans { changed_count += 1 }
  }

  expect changed_count >= 50
}

test "a preference loses no plan, and keeps the order in the building and outside it" (seed: u64) {
  plain = random_world(seed)
  world = World { ..plain, preferred_building: each("a", "b") }
  expected = plain.search(Options { max_plans: Int.max_value() }).plans
    .sorted_by(found => (found.moves.size, found.room.building != world.preferred_building))
  for max_plans in [1, 2, 5, Int.max_value()] {
    expect world.search(Options { max_plans }).plans == expected.first_items(max_plans)
  }
}

test "preferring a building with no suitable room changes no answer, read or step" (seed: u64) {
  plain = flaky_world(seed)
  world = World { ..plain, preferred_building: each("c", "A", "a1") }
  for max_steps in [100, 300, 1000, 3000, 1_000_000] {
    for max_plans in [1, 3] {
      options = Options { max_plans, max_steps }
      expect world.search_and_list_reads(options) == plain.search_and_list_reads(options)
    }
  }
}
