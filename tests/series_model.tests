// Compares the search for a series with a model that tries every room for every displaced meeting.
// The model looks straight at the fake's bookings, and calls nothing of the library's.

import random
import ../core/campus { Campus, Meeting, Span }
import ../core/fake_campus { Booking, FakeCampus, Read, lasts_over, meeting }
import ../core/plan { Plan }
import ../core/search { Options, Pace }
import ../makeroom { Outcome, find_series_plans }
import ./searches { Batch, hasty_pace, run_search }

const room_ids: List<Text> = ["a1", "a2", "a3", "b1", "b2"]
const hours_in_use = 4

// The new room of each meeting that has one. Bookings are numbered first, and then the dates.
type Layout = Map<Int, Text>

// The number of moves, 0 if the dates are in the preferred building and otherwise 1, and how many
// of the moves are to another building.
type Rank = (Int, Int, Int)

data World {
  campus: FakeCampus,
  dates: List<Meeting>,
  // If this is set, a meeting only goes where one of these reads covered its time.
  reads: List<Read>? = none,
  preferred_building: Text = "",
  pace: Pace? = none,
}

fn random_rooms(fewest: Int, edit rng: random.Rng) -> List<Text> {
  var ids = room_ids
  rng.shuffle(edit ids)
  ids[..fewest + rng.below(3)]
}

// Returns a campus of two or three days, which start `day_length` hours apart. One booking in
// `long_odds` runs on into a later day, and none does if that's 0.
fn random_world(seed: u64, day_length: Int, long_odds: Int) -> World {
  var rng = random.new(seed)
  var campus = FakeCampus { extra_hours: rng.below(2), is_untidy: rng.below(3) == 0 }
  day_count = 2 + rng.below(2)
  for room in room_ids {
    var hour = rng.below(2)
    while hour < day_count * day_length {
      closing = hour / day_length * day_length + hours_in_use
      if hour >= closing {
        hour = closing - hours_in_use + day_length + rng.below(2)
        continue
      }

      is_long = long_odds > 0 and rng.below(long_odds) == 0
      end = if is_long {
        closing + 1 + rng.below(2 * day_length)
      } else {
        min(hour + 1 + rng.below(3), closing)
      }

      var booked = meeting("m{rng.below(12)}", hour, end)
      booked.is_pinned = rng.below(25) == 0
      if rng.below(4) > 0 {
        campus.bookings.push_unique(Booking { room, meeting: booked })
        campus.suitable_by_meeting[booked] = random_rooms(2, edit rng)
      }

      // Now and then there's a double booking.
      if rng.below(40) > 0 { hour = end }
    }
  }

  var dates = List<Meeting>()
  for day in 0..day_count {
    var hour = rng.below(hours_in_use)
    while hour < hours_in_use {
      end = min(hour + 1 + rng.below(2), hours_in_use)
      date = meeting("date{rng.below(2)}", day * day_length + hour, day * day_length + end)
      dates.push(date)
      campus.suitable_by_meeting[date] = if rng.below(4) > 0 {
        room_ids
      } else {
        random_rooms(2, edit rng)
      }

      hour = end + rng.below(8)
    }
  }

  World { campus, dates }
}

// The days may run into each other or be far apart, and may have bookings that span them.
fn any_world(seed: u64) -> World {
  random_world(seed, [hours_in_use, 6, 24][Int(seed % 3)], [0, 4, 10][Int(seed / 3 % 3)])
}

fn World.meeting_at(self, at: Int) -> read Meeting {
  count = @campus.bookings.size
  if at < count { @campus.bookings[at].meeting } else { @dates[at - count] }
}

fn World.are_at_once(self, a: Int, b: Int) -> Bool {
  max(@meeting_at(a).span.start, @meeting_at(b).span.start)
    < min(@meeting_at(a).span.end, @meeting_at(b).span.end)
}

// Returns whether a meeting may be put in a room, beside those that have been so far.
fn World.may_put(self, at: Int, room: Text, layout: Layout) -> Bool {
  moved = @meeting_at(at)
  if @campus.bookings.get(at) is some(booking) and (moved.is_pinned or booking.room == room) {
    return false
  }

  (@campus.rooms_for(moved) else []).has(room)
    and not @campus.unreadable.has(room)
    and (@reads?.any(each_read => each_read.covers(room, moved.span)) else true)
    and not layout.any((other, its_room) => its_room == room and @are_at_once(at, other))
}

fn World.in_the_way(self, at: Int, room: Text) -> List<Int> {
  List
    .filled_by(@campus.bookings.size, other => other)
    .filter(other => @campus.bookings[other].room == room and @are_at_once(at, other))
}

// Returns how many displacements are in the longest chain that starts with `chain`.
fn World.depth(self, layout: Layout, chain: List<Int>) -> Int {
  last = chain[chain.size - 1]
  var longest = chain.size - 1
  room = layout.get(last) else return longest
  for next in @in_the_way(last, room) {
    if not chain.has(next) { longest = max(longest, @depth(layout, chain + [next])) }
  }

  longest
}

fn World.is_within(self, layout: Layout, max_depth: Int) -> Bool {
  layout.all((at, _) => at < @campus.bookings.size or @depth(layout, [at]) <= max_depth)
}

// Returns the bookings that have another meeting in their place, and no new room.
fn World.homeless(self, layout: Layout) -> List<Int> {
  layout.keys().flat_map(at => @in_the_way(at, layout[at])).filter(at => not layout.has(at))
}

fn World.rank(self, layout: Layout) -> Rank {
  moved = layout.keys().filter(at => at < @campus.bookings.size)
  far = moved.count(at => layout[at][0] != @campus.bookings[at].room[0])
  building = layout[@campus.bookings.size].first_bytes(1)
  (moved.size, if building == @preferred_building { 0 } else { 1 }, far)
}

// Lowers `best` to the rank of each better way to finish a layout.
fn World.finish(self, layout: Layout, max_depth: Int, edit best: Rank?) {
  if not @is_within(layout, max_depth) or (best is some(rank) and rank <= @rank(layout)) { return }

  at = @homeless(layout).first() else {
    best = @rank(layout)
    return
  }

  for room in room_ids {
    if not @may_put(at, room, layout) { continue }

    var longer = layout
    longer[at] = room
    @finish(longer, max_depth, edit best)
  }
}

// Returns the rank of a room's best plan.
fn World.best_for(self, room: Text, max_depth: Int) -> Rank? {
  var layout = Layout()
  for at in @campus.bookings.size..@campus.bookings.size + @dates.size {
    if not @may_put(at, room, layout) { return none }
    layout[at] = room
  }

  var best: Rank? = none
  @finish(layout, max_depth, edit best)
  best
}

// Carries out a plan, expects it to keep every rule, and returns its rank.
fn World.rank_of(self, found: Plan, max_depth: Int) -> Rank {
  var placements = List.filled_by(@dates.size, at => (@campus.bookings.size + at, found.room.id))
  for move in found.moves {
    at = @campus.bookings.find(Booking { room: move.from.id, meeting: move.meeting })
      else panic("a plan moves a meeting that isn't booked in that room at that time")
    placements.push((at, move.to.id))
  }

  var layout = Layout()
  for (at, room) in placements {
    expect not layout.has(at) and @may_put(at, room, layout)
    layout[at] = room
  }

  expect @homeless(layout).is_empty() and @is_within(layout, max_depth)
  expect found.versions.map(named => named.room).sorted() == Set.of(layout.values()).keys().sorted()
  @rank(layout)
}

// Expects these to be the best plans of the best rooms, in order.
fn World.expect_best(self, plans: [Plan], options: Options) {
  var best = Map<Text, Rank>()
  for room in room_ids {
    if @best_for(room, options.max_depth) is some(rank) { best[room] = rank }
  }

  ranks = plans.map(found => @rank_of(found, options.max_depth))
  expect ranks == best.values().sorted().first_items(options.max_plans)
  expect ranks == plans.map(found => best[found.room.id])
  expect Set.of(plans.map(found => found.room.id)).size == plans.size
}

// Returns each room that suits a date, with the dates that it can't have alone.
fn World.trouble(self, max_depth: Int) -> List<(Text, List<Meeting>)> {
  room_ids
    .filter(room => @dates.any(date => (@campus.rooms_for(date) else []).has(room)))
    .map(room => (room, @dates.filter(date => not @can_have_alone(room, date, max_depth))))
}

fn World.can_have_alone(self, room: Text, date: Meeting, max_depth: Int) -> Bool {
  World { ..self, dates: [date] }.best_for(room, max_depth) is not none
}

fn World.search(self, options: Options) -> (Outcome, List<Read>) {
  preferring = Options { ..options, preferred_building: @preferred_building }
  run_search(@campus, :series(@dates), preferring, @pace)
}

// Expects a search to give the model's plans and trouble, with no gap.
fn World.expect_model_outcome(self, options: Options) {
  (outcome, _) = @search(options)
  expect outcome.gaps.is_empty()
  @expect_best(outcome.plans, options)
  expect outcome.trouble.map(listed => (listed.room.id, listed.dates))
    == if outcome.plans.is_empty() { @trouble(options.max_depth) } else { [] }
}

fn compare(world: World) {
  for max_depth in [0, 1, 2, 3, 20] { world.expect_model_outcome(Options { max_depth }) }
}

test "the plans and the trouble are the model's, on any campus" (seed: u64) {
  compare(any_world(seed))
}

test "they're the model's on campuses that include long plans and shared moves" {
  set_time_limit(120s)
  var long_count = 0, shared_count = 0
  for seed in 0..600 {
    world = any_world(u64(seed))
    compare(world)

    moves = world.search(Options {}).0.plans.map(found => found.moves)
    if moves.any(some_moves => some_moves.size >= 6) { long_count += 1 }
    if moves
        .flat_map(all => all)
        .any(move => world.dates.count(date => date.span.overlaps(move.meeting.span)) > 1) {
      shared_count += 1
    }
  }

  expect long_count >= 30 and shared_count >= 30
}

test "they're the model's however the search shares out its steps" {
  set_time_limit(120s)
  for seed in 0..400 {
    var world = World { ..any_world(u64(seed)), preferred_building: ["", "b"][seed % 2] }
    world.pace = hasty_pace(seed)
    options = Options { max_depth: [2, 3, 20][seed / 9 % 3], max_plans: [1, 5][seed / 2 % 2] }
    world.expect_model_outcome(options)
  }
}

test "the dates' order changes nothing, and fewer plans are the first of more" (seed: u64) {
  var world = any_world(seed), rng = random.new(seed)
  world.campus.is_untidy = false
  answer = world.search(Options {})
  rng.shuffle(edit world.dates)
  expect world.search(Options {}) == answer
  for max_plans in [1, 2] {
    expect world.search(Options { max_plans }).0.plans == answer.0.plans.first_items(max_plans)
  }
}

test "if nothing leaves its day, a service that reads 24 hours gives the same answer" (seed: u64) {
  var world = random_world(seed, each(24, 25, 7 * 24), 0)
  answer = world.search(Options {})
  for room in room_ids { world.campus.longest_reads[room] = 24 }
  expect world.search(Options {}) == answer
}

// Returns a campus whose service fails now and then, and may refuse long reads or keep changing.
fn flaky_world(seed: u64) -> World {
  var world = any_world(seed), rng = random.new(~seed)
  odds = 4 + rng.below(30)
  for number in 1..200 {
    if rng.below(odds) == 0 { world.campus.failing_reads.push(number) }
  }

  for room in room_ids {
    if rng.below(4) == 0 { world.campus.longest_reads[room] = 24 + rng.below(24) }
    if rng.below(15) == 0 { world.campus.changing.push(room) }
  }

  for booking in world.campus.bookings {
    if rng.below(30) == 0 {
      world.campus.suitable_by_meeting.swap_remove(booking.meeting)
    }
  }

  world
}

// Has the model go by just these reads, and leave out each room whose good reads disagree.
fn World.go_by(edit self, reads: List<Read>) {
  @reads = reads
  @campus.unreadable = @campus.changing.filter(
    room => reads.count(each_read => each_read.room == room and each_read.is_good) > 1
  )
}

test "whichever reads fail or change, the plans are the best that need only the good ones" {
  set_time_limit(120s)
  batch = each(
    Batch { seed_count: 2000, plan_counts: [1, 5] },
    Batch { seed_count: 1000, plan_counts: [1, 2], buildings: ["a", "b"] },
  )

  for seed in 0..batch.seed_count {
    for max_plans in batch.plan_counts {
      var world = World { ..flaky_world(u64(seed)), preferred_building: batch.building(seed) }
      (outcome, reads) = world.search(Options { max_plans })
      expect outcome.gaps.is_empty() or outcome.trouble.is_empty()
      world.go_by(reads)
      world.expect_best(outcome.plans, Options { max_plans })

      for room in room_ids {
        has_failed = reads.any(each_read => each_read.room == room and not each_read.is_good)
        expect outcome.gaps.has(:unreadable_calendar(room)) == has_failed
        expect outcome.gaps.has(:changed_calendar(room)) == world.campus.unreadable.has(room)
      }
    }
  }
}

test "no question is asked twice, and no room is asked again once it's down" {
  world = flaky_world(u64(each(0..1000)))
  with Campus = copy world.campus {
    _ = find_series_plans(0, world.dates, Options {})
    asked = Campus.suitable_rooms.calls.map(call => call.args.meeting)
    expect Set.of(asked).size == asked.size

    for at, earlier in Campus.reads {
      is_down = not earlier.is_good and not lasts_over(earlier.window, 24)
      expect Campus.reads[at + 1..].all(
        later => later.room != earlier.room or (later.window != earlier.window and not is_down)
      )
    }
  }
}

test "a search that runs out of steps says so, and returns the whole plans that it has, in order" {
  set_time_limit(120s)
  var cut_short_count = 0
  for seed in 0..200 {
    var world = any_world(u64(seed))
    if seed % 2 == 0 { world.campus.changing = [room_ids[seed % 5]] }
    (best, _) = world.search(Options {})

    var earlier = List<Plan>()
    for max_steps in 1..10_000 by 200 {
      (outcome, _) = world.search(Options { max_steps })
      if not outcome.gaps.has(:out_of_steps) {
        expect outcome == best
        break
      }

      expect outcome.trouble.is_empty()
      if not outcome.plans.is_empty() { cut_short_count += 1 }
      rooms = Set.of(outcome.plans.map(found => found.room.id))
      expect rooms.size == outcome.plans.size
      expect outcome.plans.map(found => world.rank_of(found, 3)).is_sorted()

      // More steps only lose a room whose plan has a calendar that changed.
      for found in earlier {
        expect rooms.has(found.room.id)
          or found.versions.any(named => outcome.gaps.has(:changed_calendar(named.room)))
      }

      earlier = outcome.plans
    }
  }

  expect cut_short_count >= 500
}

test "with a preferred building, the plans and the trouble are the model's" {
  set_time_limit(120s)
  var changed_count = 0
  for seed in 0..300 {
    plain = any_world(u64(seed))
    world = World { ..plain, preferred_building: ["a", "b"][seed % 2] }
    compare(world)
    if world.search(Options {}).0 != plain.search(Options {}).0 { changed_count += 1 }
  }

  expect changed_count >= 20
}

test "a preference loses no room, and keeps the order in the building and outside it" (seed: u64) {
  var plain = any_world(seed)

  // Rooms are read in another order, and an untidy answer would then break ties differently.
  plain.campus.is_untidy = false
  world = World { ..plain, preferred_building: each("a", "b") }
  (outcome, _) = plain.search(Options {})
  expected = outcome.plans.sorted_by(
    found => (found.moves.size, found.room.building != world.preferred_building)
  )
  for max_plans in [1, 2, 3, 5] {
    expect world.search(Options { max_plans }).0
      == Outcome { ..outcome, plans: expected.first_items(max_plans) }
  }
}

test "preferring a building with no suitable room changes no answer, read or step" (seed: u64) {
  plain = flaky_world(seed)
  world = World { ..plain, preferred_building: each("c", "A", "a1") }
  for max_steps in [300, 1000, 3000, 1_000_000] {
    for max_plans in [1, 3] {
      expect world.search(Options { max_plans, max_steps })
        == plain.search(Options { max_plans, max_steps })
    }
  }
}

test "a preference that runs out of steps says so, and its plans are in order" (seed: u64) {
  world = World { ..any_world(seed), preferred_building: each("a", "b") }
  (best, _) = world.search(Options {})
  for max_steps in [300, 1000, 2000, 3000, 5000, 10_000] {
    (outcome, _) = world.search(Options { max_steps })
    expect outcome.gaps.has(:out_of_steps) or outcome == best
    expect outcome.plans.map(found => world.rank_of(found, 3)).is_sorted()
  }
}
