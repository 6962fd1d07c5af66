// Judges what a refusal says and quotes, by the model alone.
import ./model { Job, Mark, Point, Shape, facing_names }
import ./problem { Problem }

const roll_line = 2
const repeat_line = 3
const margin_line = 5

pub fn expect_fair_blame(job: Job, problem: Problem) {
  lines = problem.lines
  guilty = with_lines(job, lines)
  blamed = demand_lines(guilty)
  if blamed.is_empty() {
    // No seam or center is to blame, so one panel has to be too wide by itself.
    shapes = job.shapes.filter(shape => lines.has(shape.line))
    expect shapes.size == 1 and lines.has(roll_line)
    expect not Job { ..job, shapes, joins: [], marks: [] }.is_possible()
    return
  }

  // With the panels as they're written, the quoted seams and centers clash, and each is needed.
  expect not guilty.is_possible()
  for line in blamed { expect without(guilty, line).is_possible() }

  expect lines.first() == blamed.max()
  for index, shape in job.shapes { expect is_tied(guilty, index) or not lines.has(shape.line) }
  expect lines.has(repeat_line) and not as_quoted(guilty, lines).is_possible()

  motif_line = 6 + job.shapes.size + demand_lines(job).size
  expect lines.has(motif_line) == (not guilty.marks.is_empty())
  if guilty.marks.is_empty() {
    expect problem.message.starts_with("the pattern can't be matched: ")
    expect_true_reason(guilty, problem.message)
  } else {
    expect problem.message.starts_with("the motif can't be placed: ")
    expect_true_motif_reason(guilty, problem.message)
  }
}

// Whether a center can't be met even with no seams, and no other centers.
pub fn fails_alone(job: Job, mark: Mark) -> Bool { not with_lines(job, [mark.line]).is_possible() }

pub fn demand_lines(job: Job) -> List<Int> {
  job.joins.map(join => join.line) + job.marks.map(mark => mark.line)
}

fn is_tied(job: Job, shape: Int) -> Bool {
  job.joins.any(join => join.a == shape or join.b == shape)
    or job.marks.any(mark => mark.shape == shape)
}

// Keeps the seams and centers on these lines. A panel that none of them needs is shrunk to nothing.
fn with_lines(job: Job, lines: [Int]) -> Job {
  var rest = job
  rest.joins.retain(join => lines.has(join.line))
  rest.marks.retain(mark => lines.has(mark.line))
  for index, shape in job.shapes {
    if is_tied(rest, index) { continue }
    rest.shapes[index] = Shape { ..shape, width: 0, height: 0, facing: 0 }
  }

  rest
}

fn without(job: Job, line: Int) -> Job {
  with_lines(job, demand_lines(job).filter(each => each != line))
}

fn on_wide_roll(job: Job) -> Job { Job { ..job, width: 1000 } }

// Every distance is in step, so only the facings, or a panel that's too wide, can stop this job.
fn whatever_the_repeat(job: Job) -> Job { Job { ..job, across: 1, along: 1 } }

// Only the facings can stop this job.
fn whatever_the_sizes(job: Job) -> Job { whatever_the_repeat(on_wide_roll(job)) }

fn with_facing(job: Job, shape: Int, facing: Int?) -> Job {
  var turned = job
  turned.shapes[shape].facing = facing
  turned
}

// What a reader knows from these lines. Whatever isn't quoted is taken to be as helpful as can be.
fn as_quoted(job: Job, lines: [Int]) -> Job {
  var known = if lines.has(roll_line) { job } else { on_wide_roll(job) }
  for index, shape in job.shapes {
    if is_tied(job, index) and not lines.has(shape.line) {
      known = whatever_the_sizes(with_facing(known, index, none))
    }
  }

  if lines.has(margin_line) or job.joins.is_empty() { known } else { whatever_the_sizes(known) }
}

fn expect_true_reason(job: Job, message: Str) {
  free = Job { ..job, shapes: job.shapes.map(shape => Shape { ..shape, facing: none }) }
  if message.ends_with("face two ways at once") {
    expect not whatever_the_sizes(free).is_possible()
    return
  }

  if message.ends_with("from the way that it has to face") {
    expect whatever_the_sizes(free).is_possible() and not whatever_the_sizes(job).is_possible()
    return
  }

  // The other reasons suppose a facing, which the ticket and the seams have to allow.
  (shape, facing) = supposed_facing(message)
  expect is_tied(job, shape) and (job.shapes[shape].facing else facing) == facing
  supposed = with_facing(job, shape, facing)
  expect whatever_the_sizes(supposed).is_possible()

  // It also has to leave each panel narrow enough for the roll, if any facing does.
  expect whatever_the_repeat(supposed).is_possible() or not whatever_the_repeat(job).is_possible()

  if message.ends_with("off the side of the roll") {
    expect on_wide_roll(supposed).is_possible()

    // If the panel is too wide that way by itself, it has to be the seams that turn it so.
    fitting = [0, 1, 2, 3].filter(way => job.shapes[shape].size_on_roll(way).x <= job.width)
    expect fitting.has(facing)
      or not fitting.any(way => whatever_the_sizes(with_facing(job, shape, way)).is_possible())
  } else {
    miss = Point { x: stated_miss(message, "across"), y: stated_miss(message, "along") }
    expect has_loop_that_misses(on_wide_roll(with_every_facing(supposed)), miss)
  }
}

// The reason supposes a facing in which the seams can be matched, so that the centers are at fault.
fn expect_true_motif_reason(job: Job, message: Str) {
  (shape, facing) = supposed_facing(message)
  expect is_tied(job, shape) and (job.shapes[shape].facing else facing) == facing
  supposed = with_facing(job, shape, facing)
  expect Job { ..supposed, marks: [] }.is_possible()

  if message.contains("the roll is too narrow") {
    expect on_wide_roll(supposed).is_possible()
  } else {
    miss = Point { x: stated_miss(message, "across"), y: stated_miss(message, "along") }
    expect has_center_that_misses(on_wide_roll(supposed), miss)
  }
}

// Whether some of the centers clash, but would agree if one of them slipped by `miss`, either way.
fn has_center_that_misses(job: Job, miss: Point) -> Bool {
  if job.is_possible() { return false }
  for index in 0..job.marks.size {
    for (x, y) in [(1, 1), (1, -1), (-1, 1), (-1, -1)] {
      var slipped = job
      slipped.marks[index].slip = Point { x: x * miss.x, y: y * miss.y }
      if slipped.is_possible() { return true }
    }
  }

  job.marks.any(mark => has_center_that_misses(without(job, mark.line), miss))
}

// Reads "with 'p2' facing left," as (2, 3).
fn supposed_facing(message: Str) -> (Int, Int) {
  (_, some(rest)) = message.cut_text("with 'p") else panic("no panel is named: {message}")
  [number, "facing", name, ..] = rest.words().list() else panic("no facing is named: {message}")
  (
    number.trim_suffix("'").to_int() else panic("bad panel"),
    facing_names.find(name.trim_suffix(",")) else panic("bad facing"),
  )
}

// Reads the 2 in "2 cm across". A message leaves out a direction that's in step.
fn stated_miss(message: Str, way: Str) -> Int {
  (before, some(_)) = message.cut_text(" cm {way}") else return 0
  before.words().last().map(word => word.to_int() else panic("bad miss")) else panic("no miss")
}

// Writes down the facing that the seams give each panel, so that it stays when a seam is left out.
fn with_every_facing(job: Job) -> Job {
  var fixed = job
  for index, shape in job.shapes {
    if shape.facing is not none { continue }
    fixed.shapes[index].facing = [0, 1, 2, 3].first_where(facing => {
      whatever_the_sizes(with_facing(job, index, facing)).is_possible()
    })
  }

  fixed
}

// Whether some of the seams clash, but would match if one of them slipped by `miss`, either way.
fn has_loop_that_misses(job: Job, miss: Point) -> Bool {
  if job.is_possible() { return false }
  for index in 0..job.joins.size {
    for (x, y) in [(1, 1), (1, -1), (-1, 1), (-1, -1)] {
      var slipped = job
      slipped.joins[index].slip = Point { x: x * miss.x, y: y * miss.y }
      if slipped.is_possible() { return true }
    }
  }

  job.joins.any(join => has_loop_that_misses(without(job, join.line), miss))
}
