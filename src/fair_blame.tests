// Judges what a refusal says and quotes, by the model alone.
import ./model { Job, Join, Point, Shape, facing_names }
import ./problem { Problem }

const roll_line = 2
const repeat_line = 3
const margin_line = 5

pub fn expect_fair_blame(job: Job, problem: Problem) {
  lines = problem.lines
  guilty = with_joins(job, job.joins.filter(join => lines.has(join.line)))
  if guilty.joins.is_empty() {
    // No seam is to blame, so one panel has to be too wide by itself.
    shapes = job.shapes.filter(shape => lines.has(shape.line))
    expect shapes.size == 1 and lines.has(roll_line)
    expect not Job { ..job, shapes, joins: [] }.is_possible()
    return
  }

  // With the panels as they're written, the quoted seams clash, and each of them is needed.
  expect not guilty.is_possible()
  for join in guilty.joins { expect without(guilty, join).is_possible() }

  expect lines.first() == guilty.joins.map(join => join.line).max()
  for index, shape in job.shapes { expect is_sewn(guilty, index) or not lines.has(shape.line) }
  expect lines.has(repeat_line) and not as_quoted(guilty, lines).is_possible()
  expect_true_reason(guilty, problem.message)
}

fn is_sewn(job: Job, shape: Int) -> Bool {
  job.joins.any(join => join.a == shape or join.b == shape)
}

// A panel that none of these seams needs is shrunk to nothing.
fn with_joins(job: Job, joins: [Join]) -> Job {
  var rest = Job { ..job, joins }
  for index, shape in job.shapes {
    if is_sewn(rest, index) { continue }
    rest.shapes[index] = Shape { ..shape, width: 0, height: 0, facing: 0 }
  }

  rest
}

fn without(job: Job, join: Join) -> Job { with_joins(job, job.joins.filter(each => each != join)) }

fn on_wide_roll(job: Job) -> Job { Job { ..job, width: 1000 } }

// Every distance is in step, so only the facings, or a panel that's too wide, can stop this job.
fn whatever_the_repeat(job: Job) -> Job { Job { ..job, across: 1, along: 1 } }

// Only the facings can stop this job.
fn whatever_the_sizes(job: Job) -> Job { whatever_the_repeat(on_wide_roll(job)) }

fn with_facing(job: Job, shape: Int, facing: Int?) -> Job {
  var turned = job
  turned.shapes[shape].facing = facing
  turned
}

// What a reader knows from these lines. Whatever isn't quoted is taken to be as helpful as can be.
fn as_quoted(job: Job, lines: [Int]) -> Job {
  var known = if lines.has(roll_line) { job } else { on_wide_roll(job) }
  for index, shape in job.shapes {
    if is_sewn(job, index) and not lines.has(shape.line) {
      known = whatever_the_sizes(with_facing(known, index, none))
    }
  }

  if lines.has(margin_line) { known } else { whatever_the_sizes(known) }
}

fn expect_true_reason(job: Job, message: Str) {
  free = Job { ..job, shapes: job.shapes.map(shape => Shape { ..shape, facing: none }) }
  if message.ends_with("face two ways at once") {
    expect not whatever_the_sizes(free).is_possible()
    return
  }

  if message.ends_with("from the way that it has to face") {
    expect whatever_the_sizes(free).is_possible() and not whatever_the_sizes(job).is_possible()
    return
  }

  // The other reasons suppose a facing, which the ticket and the seams have to allow.
  (shape, facing) = supposed_facing(message)
  expect is_sewn(job, shape) and (job.shapes[shape].facing else facing) == facing
  supposed = with_facing(job, shape, facing)
  expect whatever_the_sizes(supposed).is_possible()

  // It also has to leave each panel narrow enough for the roll, if any facing does.
  expect whatever_the_repeat(supposed).is_possible() or not whatever_the_repeat(job).is_possible()

  if message.ends_with("off the side of the roll") {
    expect on_wide_roll(supposed).is_possible()

    // If the panel is too wide that way by itself, it has to be the seams that turn it so.
    fitting = [0, 1, 2, 3].filter(way => job.shapes[shape].size_on_roll(way).x <= job.width)
    expect fitting.has(facing)
      or not fitting.any(way => whatever_the_sizes(with_facing(job, shape, way)).is_possible())
  } else {
    miss = Point { x: stated_miss(message, "across"), y: stated_miss(message, "along") }
    expect has_loop_that_misses(on_wide_roll(with_every_facing(supposed)), miss)
  }
}

// Reads "with 'p2' facing left," as (2, 3).
fn supposed_facing(message: Str) -> (Int, Int) {
  (_, some(rest)) = message.cut_text("with 'p") else panic("no panel is named: {message}")
  [number, "facing", name, ..] = rest.words().list() else panic("no facing is named: {message}")
  (
    number.trim_suffix("'").to_int() else panic("bad panel"),
    facing_names.find(name.trim_suffix(",")) else panic("bad facing"),
  )
}

// Reads the 2 in "2 cm across". A message leaves out a direction that's in step.
fn stated_miss(message: Str, way: Str) -> Int {
  (before, some(_)) = message.cut_text(" cm {way}") else return 0
  before.words().last().map(word => word.to_int() else panic("bad miss")) else panic("no miss")
}

// Writes down the facing that the seams give each panel, so that it stays when a seam is left out.
fn with_every_facing(job: Job) -> Job {
  var fixed = job
  for index, shape in job.shapes {
    if shape.facing is not none { continue }
    fixed.shapes[index].facing = [0, 1, 2, 3].first_where(facing => {
      whatever_the_sizes(with_facing(job, index, facing)).is_possible()
    })
  }

  fixed
}

// Whether some of the seams clash, but would match if one of them slipped by `miss`, either way.
fn has_loop_that_misses(job: Job, miss: Point) -> Bool {
  if job.is_possible() { return false }
  for index in 0..job.joins.size {
    for (x, y) in [(1, 1), (1, -1), (-1, 1), (-1, -1)] {
      var slipped = job
      slipped.joins[index].slip = Point { x: x * miss.x, y: y * miss.y }
      if slipped.is_possible() { return true }
    }
  }

  job.joins.any(join => has_loop_that_misses(without(job, join), miss))
}
