// Compares the whole program, from a ticket's text to what's printed, with the model.
import random
import ./model { Cut, Job, Join, Shape, facing_names }
import ./parse { parse }
import ./report

// Three small panels, and up to four seams that could all be sewn on plain fabric.
fn random_job(edit rng: random.Rng) -> Job {
  var job = Job {
    width: rng.between(5, 9),
    across: if rng.chance(0.8) { rng.between(1, 5) } else { none },
    along: if rng.chance(0.8) { rng.between(1, 3) } else { none },
    shapes: [],
    joins: [],
  }

  for line in 6..9 {
    facing: Int? = if rng.chance(0.3) { rng.below(4) } else { none }
    job.shapes.push(Shape { width: rng.between(4, 6), height: rng.between(4, 6), facing, line })
  }

  var sewn = Set<(Int, Int)>()
  for _ in 0..rng.between(1, 4) {
    (a, a_side, b) = (rng.below(3), rng.below(4), rng.below(3))
    b_side = if rng.chance(0.7) { (a_side + 2) % 4 } else { rng.below(4) }
    if not sewn.add((a, a_side)) or not sewn.add((b, b_side)) { continue }
    line = 9 + job.joins.size
    job.joins.push(Join { a, a_side, b, b_side, offset: rng.between(-1, 1), line })
  }

  job
}

fn number(word: Str) -> Int {
  word.to_int() else panic("'{word}' should be a whole number")
}

fn expect_good_layout(job: Job, printed: Str) {
  rows = printed.lines().filter(line => line.contains(" to "))
  expect rows.size == job.shapes.size

  var cuts = List<Cut>(), used = Set<(Int, Int)>(), end = 0
  for index, shape in job.shapes {
    row = rows.first_where(each => each.starts_with("p{index} ")) else panic("a panel is missing")
    [_, facing_name, left, "to", right, top, "to", bottom] =
      row.words().list() else panic("bad row")
    facing = facing_names.find(facing_name) else panic("bad facing")
    cut = Cut { x: number(left), y: number(top), facing }
    size = shape.size_on_roll(facing)
    expect (shape.facing else facing) == facing
    expect (number(right), number(bottom)) == (cut.x + size.x, cut.y + size.y)
    expect 0 <= cut.x and number(right) <= job.width and 0 <= cut.y
    for x in cut.x..number(right) {
      for y in cut.y..number(bottom) { expect used.add((x, y)) }
    }

    end = max(end, number(bottom))
    cuts.push(cut)
  }

  expect job.joins.all(join => job.is_matched(join, cuts))
  expect printed.ends_with("Length used: {end} cm of 100000 cm\n")
}

// What's left of a job with only the seams and the panels on these lines. Any other panel is free
// to turn, and is shrunk to nothing if no seam needs it.
fn only_lines(job: Job, lines: [Int]) -> Job {
  joins = job.joins.filter(join => lines.has(join.line))
  var shapes = List<Shape>()
  for index, shape in job.shapes {
    is_sewn = joins.any(join => join.a == index or join.b == index)
    shapes.push(
      if lines.has(shape.line) {
        shape
      } else if is_sewn {
        Shape { ..shape, facing: none }
      } else {
        Shape { width: 0, height: 0, facing: 0, line: shape.line }
      }
    )
  }

  Job { ..job, shapes, joins }
}

// The blamed lines have to be impossible by themselves, and each blamed seam has to matter.
fn expect_fair_blame(job: Job, lines: [Int]) {
  guilty = only_lines(job, lines)
  expect not guilty.is_possible()

  // When the margin on line 5 is blamed, panels are quoted for their sizes, whatever they face.
  unturned = guilty.shapes.map(shape => Shape { ..shape, facing: none })
  shapes = if lines.has(5) { unturned } else { guilty.shapes }
  for join in guilty.joins {
    joins = guilty.joins.filter(each => each != join)
    expect Job { ..guilty, joins, shapes }.is_possible()
  }
}

test "a ticket gets a good layout if it has one, and fair blame if it doesn't" {
  set_time_limit(120s)
  var rng = random.new(1), accepted = 0, refused = 0
  for _ in 0..3000 {
    job = random_job(edit rng)
    layout = plan(parse(job.ticket_text()), effort: 20) catch refusal {
      expect not refusal.problems.is_empty() and not job.is_possible()
      for problem in refusal.problems { expect_fair_blame(job, problem.lines) }
      refused += 1
      continue
    }

    expect_good_layout(job, report.render(layout))
    accepted += 1
  }

  expect accepted > 750 and refused > 750
}

// Seams that form no loop can always be matched, if the panels are free to turn and are narrow.
test "a sofa's worth of panels gets a good layout" {
  set_time_limit(120s)
  var rng = random.new(2)
  for _ in 0..40 {
    (across, along) = (rng.between(5, 20), rng.between(5, 30))
    var job = Job { width: 50, across, along, shapes: [], joins: [] }, sewn = Set<(Int, Int)>()
    for b in 0..30 {
      (width, height) = (rng.between(6, 25), rng.between(6, 25))
      job.shapes.push(Shape { width, height, facing: none, line: 6 + b })
      (a, a_side, b_side) = (rng.below(b + 1), rng.below(4), rng.below(4))
      if a == b or not sewn.add((a, a_side)) { continue }
      sewn.add((b, b_side))
      line = 36 + job.joins.size
      job.joins.push(Join { a, a_side, b, b_side, offset: rng.between(-3, 3), line })
    }

    expect_good_layout(job, report.render(plan(parse(job.ticket_text()), effort: 20)))
  }
}
