// Finds the shortest layout there is for a few sewn panels.
//
// Two panels have to be at least the gap apart, either across the roll or along it. Once that's
// been chosen for each pair, the two directions don't affect each other, and each can be solved
// alone. Nothing here steps through the repeats, so a fine one takes no longer than a coarse one.
import ./choices { Choices }
import ./geometry { Placement, phase }
import ./layout { end_of_last_panel }
import ./length { Distance, Length }
import ./matching { Arrangement }
import ./ticket { Roll, Ticket }
import ./turning { panels_turned }

// A piece in just one direction. `offset` is where it starts when its group is laid flat.
data Span { offset: Int, size: Length }

// One direction of the roll. Each pair of spans in `apart` has to leave `gap` in it. If centers fix
// it, `pin` is how far the spans have to be shifted from their offsets.
data Axis {
  spans: List<Span>,
  repeat: Length?,
  pin: Int?,
  room: Int,
  gap: Distance,
  apart: List<(Size, Size)> = [],
}

// Keeps `best` unless there's a shorter layout, or one that's as short and turns fewer panels. The
// choices are those of the ticket's only group.
pub fn shortest_possible(
  ticket: Ticket,
  choices: Choices,
  take best: List<Placement>,
) -> List<Placement> {
  for choice in choices.sorted_by(each => panels_turned(ticket, each.places())) {
    loop {
      shorter = end_of_last_panel(ticket.panels, best) - 1
      best = fit_within(ticket.roll, ticket.gap, choice, shorter) else break
    }
  }

  // A tie with a choice that turns nothing is left to the upright search, so that the ticket gets
  // the very layout that `facing up` would give it.
  length = end_of_last_panel(ticket.panels, best)
  for choice in choices {
    if 0 < panels_turned(ticket, choice.places()) < panels_turned(ticket, best) {
      best = fit_within(ticket.roll, ticket.gap, choice, length) else continue
    }
  }

  best
}

// The arrangement holds all of a ticket's panels. Returns their places, in the ticket's order, or
// none if they need more than `length`.
fn fit_within(
  roll: Roll,
  gap: Distance,
  arrangement: Arrangement,
  length: Int,
) -> List<Placement>? {
  pieces = arrangement.pieces
  across = Axis {
    spans: pieces.map(piece => Span { offset: piece.place.across, size: piece.size.across }),
    repeat: roll.repeat.across,
    pin: arrangement.pin.across,
    room: roll.width,
    gap,
  }

  along = Axis {
    spans: pieces.map(piece => Span { offset: piece.place.along, size: piece.size.along }),
    repeat: roll.repeat.along,
    pin: arrangement.pin.along,
    room: length,
    gap,
  }

  (lefts, tops) = try separate(across, along)
  var places = pieces.map(piece => piece.place)
  for i, piece in pieces {
    places[piece.panel] = Placement { ..piece.place, across: lefts[i], along: tops[i] }
  }

  places
}

// Solves each direction alone. If two pieces then collide, it tries both ways to keep them apart.
fn separate(across: Axis, along: Axis) -> (List<Int>, List<Int>)? {
  lefts = try across.line_up()
  tops = try along.line_up()
  for i in 0..lefts.size {
    for j in 0..i {
      if across.are_too_close(lefts, i, j) and along.are_too_close(tops, i, j) {
        return separate(across.parting(i, j), along) else separate(across, along.parting(i, j))
      }
    }
  }

  (lefts, tops)
}

fn Axis.are_too_close(self, starts: [Int], i: Size, j: Size) -> Bool {
  -(@spans[j].size + @gap) < starts[j] - starts[i] < @spans[i].size + @gap
}

fn Axis.parting(self, i: Size, j: Size) -> Axis {
  Axis { ..self, apart: @apart + [(i, j), (j, i)] }
}

// Returns a start for each span, such that they're all in step and within the room. Unless it's
// pinned, any such row can be shifted back until one of its spans starts at 0, so only those
// shifts are tried.
fn Axis.line_up(self) -> List<Int>? {
  all = List.filled_by(@spans.size, index => Size(index))
  shifts: List<Int> = if @pin is some(shift) { [shift] } else { @spans.map(span => -span.offset) }
  for shift in shifts {
    starts = @spans.map(span => phase(span.offset + shift, @repeat))
    if @settle(starts, all) is some(found) { return found }
  }

  none
}

// Tries each order for the spans that are waiting. The next one stays where it is, and those that
// have to be apart from it move past its end and the gap, by whole repeats.
fn Axis.settle(self, starts: [Int], waiting: [Size]) -> List<Int>? {
  for i, span in @spans {
    if starts[i] + span.size > @room { return none }
  }

  if waiting.is_empty() { return copy starts }
  for next in waiting {
    rest = waiting.filter(each => each != next)
    end = starts[next] + @spans[next].size + @gap
    var moved = copy starts
    for i in rest {
      if @apart.has((next, i)) and starts[i] < end {
        moved[i] = end + phase(starts[i] - end, @repeat)
      }
    }

    if @settle(moved, rest) is some(found) { return found }
  }

  none
}
