// Cuts time into zones, so that each can be searched without the others. A round for a *zone*
// ignores the bookings that are wholly outside it. A *crosser* is a booking that isn't all in one
// zone. Zones only affect each other through crossers, whether by sharing a move, by competing for
// a room or by lengthening a chain. Where that matters, they're merged.
//
// Zones are used in two ways:
// - A *stage* (stages.stet) is some of a series' dates in one room. The room keeps its stages from
//   turn to turn, and its plan is made of their plans.
// - A *part* (floors.stet) is what one draft leaves to do in a zone. Any round may split its draft
//   into parts (splits.stet), even a stage's or a part's. A part gives no plan, and only a floor
//   under what the draft will cost.

part of search

// More than any round can afford.
const too_many_moves = 1 << 32

data Zone {
  // Bookings that are in nobody's way during this time are ignored.
  span: Span,
  // Only bookings that are all in this time count, as moves or changes. It covers `span`.
  counted: Span,
  // Only bookings that are all in this time may move.
  fence: Span = all_time,
}

// Returns a zone in which crossers count for nothing.
fn Zone.around(span: Span) -> Zone { Zone { span, counted: span } }

fn Zone.moves_for(self, booked: Span) -> Int {
  if not @fence.covers(booked) { too_many_moves } else if @counted.covers(booked) { 1 } else { 0 }
}

// Returns a time halfway between each two of as many of these spans as don't overlap, in order.
fn cuts_between(spans: [Span]) -> List<Time> {
  var cuts = List<Time>(), last_end: Time? = none
  for span in spans.sorted_by(span => span.end) {
    if last_end is some(end) {
      if span.start < end { continue }
      cuts.push(end + (span.start - end) / 2)
    }

    last_end = span.end
  }

  cuts
}
