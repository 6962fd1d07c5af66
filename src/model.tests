// A slow, plain model of the rules, for tiny tickets in whole centimeters. It calls none of the
// program's code. Lines 1 to 5 hold the settings, and the margin is 1.
import ./samples { source }

pub data Point { x: Int, y: Int }

// Sides and facings count quarter turns clockwise, from the top and from up.
pub data Shape { width: Int, height: Int, facing: Int?, line: Int }

// A join counts as matched when its first panel's pattern is `slip` ahead of its second's.
pub data Join {
  a: Int,
  a_side: Int,
  b: Int,
  b_side: Int,
  offset: Int,
  line: Int,
  slip: Point = Point { x: 0, y: 0 },
}

// A center line. A part that's none is halfway, so the shape's size has to be even that way. A mark
// counts as met when its point is `slip` past a motif.
pub data Mark {
  shape: Int,
  left: Int?,
  top: Int?,
  is_sideways: Bool,
  line: Int,
  slip: Point = Point { x: 0, y: 0 },
}

// The motif is only written down if there are marks, and the gap if it's more than 0. They come
// last, in that order.
pub data Job {
  width: Int,
  across: Int?,
  along: Int?,
  shapes: List<Shape>,
  joins: List<Join>,
  marks: List<Mark> = [],
  motif: Point = Point { x: 0, y: 0 },
  gap: Int = 0,
}

pub data Cut { x: Int, y: Int, facing: Int }

// No job comes near the end of a roll that's this long.
pub const ample_length = "100000"

pub const side_names = ["top", "right", "bottom", "left"]
pub const facing_names = ["up", "right", "down", "left"]

pub fn Job.ticket_text(self, roll_length: Str = ample_length) -> Text {
  var body = ""
  for index, shape in @shapes {
    facing = shape.facing.map(turns => " facing {facing_names[turns]}") else ""
    body.add("panel p{index} {shape.width} x {shape.height}{facing}\n")
  }

  demands =
    @joins.map(join => (join.line, join.text())) + @marks.map(mark => (mark.line, mark.text()))
  for (_, text) in demands.sorted() { body.add("{text}\n") }

  if not @marks.is_empty() {
    (x, y) = (@across.map(_ => "{@motif.x}"), @along.map(_ => "{@motif.y}"))
    body.add("motif along {y else "none"} across {x else "none"}\n")
  }

  if @gap > 0 { body.add("gap {@gap}\n") }

  along = @along.map(repeat => "{repeat}") else "none"
  across = @across.map(repeat => "{repeat}") else "none"
  source(body, roll: "width {@width} length {roll_length}", repeat: "along {along} across {across}")
}

fn Join.text(self) -> Text {
  "seam p{@a}.{side_names[@a_side]} to p{@b}.{side_names[@b_side]} offset {@offset}"
}

fn Mark.text(self) -> Text {
  if @is_sideways { return "center p{@shape} sideways" }
  left = @left.map(x => " left {x}") else ""
  top = @top.map(y => " top {y}") else ""
  "center p{@shape}{left}{top}"
}

pub fn Shape.size_on_roll(self, facing: Int) -> Point {
  if facing % 2 == 0 { Point { x: @width, y: @height } } else { Point { x: @height, y: @width } }
}

// Walking clockwise around a cut panel: where the stitching line of a side is after `walked`, and
// the direction of the walk.
fn stitch(shape: Shape, cut: Cut, side: Int, walked: Int) -> (Point, Point) {
  size = shape.size_on_roll(cut.facing)
  (x, y, heading) = match (side + cut.facing) % 4 {
    0 => (walked, 1, Point { x: 1, y: 0 })
    1 => (size.x - 1, walked, Point { x: 0, y: 1 })
    2 => (size.x - walked, size.y - 1, Point { x: -1, y: 0 })
    else => (1, size.y - walked, Point { x: 0, y: -1 })
  }

  (Point { x: cut.x + x, y: cut.y + y }, heading)
}

fn is_whole_repeats(distance: Int, repeat: Int?) -> Bool { distance % (repeat else 1) == 0 }

// Two sewn edges are walked in opposite directions, so where one walk begins the other ends.
pub fn Job.is_matched(self, join: Join, cuts: [Cut]) -> Bool {
  if @across is none and @along is none { return true }
  (a, b) = (@shapes[join.a], @shapes[join.b])
  a_length = if join.a_side % 2 == 0 { a.width } else { a.height }
  b_length = if join.b_side % 2 == 0 { b.width } else { b.height }
  walked = if join.a_side < 2 { join.offset + b_length } else { a_length - join.offset }
  (on_a, a_heading) = stitch(a, cuts[join.a], join.a_side, walked)
  (on_b, b_heading) = stitch(b, cuts[join.b], join.b_side, 0)
  a_heading == Point { x: -b_heading.x, y: -b_heading.y }
    and is_whole_repeats(on_a.x - on_b.x - join.slip.x, @across)
    and is_whole_repeats(on_a.y - on_b.y - join.slip.y, @along)
}

// Turns a panel clockwise a quarter at a time, and follows one of its points.
fn point_on_roll(shape: Shape, cut: Cut, upright: Point) -> Point {
  var point = upright
  for turns in 0..cut.facing {
    point = Point { x: shape.size_on_roll(turns).y - point.y, y: point.x }
  }

  Point { x: cut.x + point.x, y: cut.y + point.y }
}

// A sideways mark is tried at every height, up to a whole repeat.
pub fn Job.is_met(self, mark: Mark, cut: Cut) -> Bool {
  shape = @shapes[mark.shape]
  lowest = if mark.is_sideways { 0 } else { mark.top else (shape.height / 2) }
  heights = if mark.is_sideways { max(@across else 1, @along else 1) } else { 1 }
  for y in lowest..lowest + heights {
    point = point_on_roll(shape, cut, Point { x: mark.left else (shape.width / 2), y })
    if is_whole_repeats(point.x - @motif.x - mark.slip.x, @across)
        and is_whole_repeats(point.y - @motif.y - mark.slip.y, @along) {
      return true
    }
  }

  false
}

fn Job.meets_marks(self, shape: Int, cut: Cut) -> Bool {
  @marks.all(mark => mark.shape != shape or @is_met(mark, cut))
}

// Moving all of the panels together keeps their seams and gaps, so only the marks can prevent it.
pub fn Job.can_move_up(self, cuts: [Cut]) -> Bool {
  for distance in 1..=(cuts.map(cut => cut.y).min() else 0) {
    moved = cuts.map(cut => Cut { ..cut, y: cut.y - distance })
    if @marks.all(mark => @is_met(mark, moved[mark.shape])) { return true }
  }

  false
}

// Tries every facing and position. Overlaps don't matter, since on a long roll any panel can be
// moved along by whole repeats.
pub fn Job.is_possible(self) -> Bool { @can_finish([]) }

fn Job.can_finish(self, cuts: [Cut]) -> Bool {
  shape = @shapes.get(cuts.size) else return true
  for facing in 0..4 {
    if shape.facing is some(asked) and asked != facing { continue }
    room = @width - shape.size_on_roll(facing).x
    for x in 0..min(room + 1, @across else 1) {
      for y in 0..(@along else 1) {
        if not @meets_marks(cuts.size, Cut { x, y, facing }) { continue }
        more = cuts + [Cut { x, y, facing }]
        due = @joins.filter(join => max(join.a, join.b) == cuts.size)
        if due.all(join => @is_matched(join, more)) and @can_finish(more) { return true }
      }
    }
  }

  false
}

// Whether there's a layout that takes no more than `length`, and that leaves the gaps. It tries
// every facing and position, in whole centimeters. That misses nothing, since rounding all of a
// layout's positions down leaves it a layout.
pub fn Job.fits_within(self, length: Int) -> Bool { @fits_turning(length, @shapes.size) }

// The same, for a layout that turns no more than `most_turned` of the shapes that have no facing.
pub fn Job.fits_turning(self, length: Int, most_turned: Int) -> Bool {
  @can_match_within(length, most_turned, [])
}

// First chooses which part of the design each panel shows.
fn Job.can_match_within(self, length: Int, turns_left: Int, cuts: [Cut]) -> Bool {
  if turns_left < 0 { return false }
  shape = @shapes.get(cuts.size) else return @can_spread_within(length, cuts, [])
  due = @joins.filter(join => max(join.a, join.b) == cuts.size)
  for facing in 0..4 {
    if shape.facing is some(asked) and asked != facing { continue }
    left = if shape.facing is none and facing != 0 { turns_left - 1 } else { turns_left }
    for x in 0..(@across else 1) {
      for y in 0..(@along else 1) {
        if not @meets_marks(cuts.size, Cut { x, y, facing }) { continue }
        more = cuts + [Cut { x, y, facing }]
        if due.all(join => @is_matched(join, more)) and @can_match_within(length, left, more) {
          return true
        }
      }
    }
  }

  false
}

// Then tries each panel at every place on the roll that shows that part.
fn Job.can_spread_within(self, length: Int, matched: [Cut], cuts: [Cut]) -> Bool {
  cut = matched.get(cuts.size) else return true
  size = @shapes[cuts.size].size_on_roll(cut.facing)
  for x in cut.x..=@width - size.x by (@across else 1) {
    for y in cut.y..=length - size.y by (@along else 1) {
      moved = Cut { ..cut, x, y }
      if @is_clear(cuts, moved, size) and @can_spread_within(length, matched, cuts + [moved]) {
        return true
      }
    }
  }

  false
}

// Whether there's at least the gap between a new cut and each of the others, across or along.
pub fn Job.is_clear(self, cuts: [Cut], new: Cut, new_size: Point) -> Bool {
  for index, cut in cuts {
    size = @shapes[index].size_on_roll(cut.facing)
    across = max(cut.x, new.x) - min(cut.x + size.x, new.x + new_size.x)
    along = max(cut.y, new.y) - min(cut.y + size.y, new.y + new_size.y)
    if across < @gap and along < @gap { return false }
  }

  true
}
