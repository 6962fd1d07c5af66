// Compares the whole program, from a ticket's text to what's printed, with the model.
import random
import ./fair_blame { demand_lines, expect_fair_blame, fails_alone }
import ./jobs {
  random_cover, random_groups, random_job, random_small_job, random_sofa, random_two_groups,
  with_centers, with_gap,
}
import ./length
import ./model { Cut, Job, Shape, ample_length, facing_names }
import ./parse { parse }
import ./quilts { Quilt, random_quilt, steps_per_cm, steps_text }
import ./report

fn read_whole(word: Str) -> Int {
  word.to_int() else panic("'{word}' should be a whole number")
}

fn expect_good_layout(job: Job, printed: Str) {
  rows = printed.lines().filter(line => line.contains(" to "))
  expect rows.size == job.shapes.size

  var cuts = List<Cut>(), used = Set<(Int, Int)>(), end = 0
  for index, shape in job.shapes {
    row = rows.first_where(each => each.starts_with("p{index} ")) else panic("a panel is missing")
    [_, facing_name, left, "to", right, top, "to", bottom] =
      row.words().list() else panic("bad row")
    facing = facing_names.find(facing_name) else panic("bad facing")
    cut = Cut { x: read_whole(left), y: read_whole(top), facing }
    size = shape.size_on_roll(facing)
    expect (shape.facing else facing) == facing
    expect (read_whole(right), read_whole(bottom)) == (cut.x + size.x, cut.y + size.y)
    expect 0 <= cut.x and read_whole(right) <= job.width and 0 <= cut.y
    for x in cut.x..read_whole(right) {
      for y in cut.y..read_whole(bottom) { expect used.add((x, y)) }
    }

    expect job.is_clear(cuts, cut, size)
    end = max(end, read_whole(bottom))
    cuts.push(cut)
  }

  expect job.joins.all(join => job.is_matched(join, cuts))
  expect job.marks.all(mark => job.is_met(mark, cuts[mark.shape]))
  expect not job.can_move_up(cuts)
  expect printed.ends_with("Length used: {end} cm of {ample_length} cm\n")
}

// ## A good layout, or fair blame

// `messages` has one entry for each problem of a job that was refused.
data Verdicts { accepted: List<Job> = [], refused: Int = 0, messages: List<Text> = [] }

fn expect_layouts_or_fair_blame(jobs: [Job]) -> Verdicts {
  var verdicts = Verdicts {}
  for job in jobs {
    layout = plan(parse(job.ticket_text()), effort: 20) catch refusal {
      expect not refusal.problems.is_empty() and not job.is_possible()
      for problem in refusal.problems {
        expect_fair_blame(job, problem)
        verdicts.messages.push(problem.message)
      }

      verdicts.refused += 1
      continue
    }

    expect_good_layout(job, report.render(layout))
    verdicts.accepted.push(job)
  }

  verdicts
}

test "a ticket gets a good layout if it has one, and fair blame if it doesn't" {
  set_time_limit(120s)
  var rng = random.new(1)
  verdicts = expect_layouts_or_fair_blame(List.filled_by(3000, _ => random_job(edit rng)))
  expect verdicts.accepted.size > 750 and verdicts.refused > 750
}

test "a ticket with centers gets a good layout if it has one, and fair blame if it doesn't" {
  set_time_limit(120s)
  var rng = random.new(9)
  jobs = List.filled_by(2000, round => {
    plain = if round % 2 == 0 { random_job(edit rng) } else { random_small_job(edit rng, 4) }
    with_centers(plain, 0.6, edit rng)
  })

  verdicts = expect_layouts_or_fair_blame(jobs)
  expect verdicts.accepted.count(job => job.marks.size > 1) > 200
  for reason in ["centers are out of step", "too narrow", "the pattern can't be matched"] {
    expect verdicts.messages.count(message => message.contains(reason)) > 100
  }
}

test "a ticket with a gap gets a good layout if it has one, and fair blame if it doesn't" {
  set_time_limit(120s)
  var rng = random.new(15)
  jobs = List.filled_by(1000, _ => with_gap(random_job(edit rng), edit rng))
  verdicts = expect_layouts_or_fair_blame(jobs)
  expect verdicts.accepted.size > 250 and verdicts.refused > 250
}

test "every kind of contradiction gets fair blame among many seams" {
  set_time_limit(120s)
  var rng = random.new(3), messages = List<Text>()
  for _ in 0..2000 {
    job = random_cover(edit rng)
    _ = demands.solve(parse(job.ticket_text())) catch refusal {
      for problem in refusal.problems {
        expect_fair_blame(job, problem)
        messages.push(problem.message)
      }

      continue
    }
  }

  for reason in ["two ways at once", "would turn a panel", "out of step", "off the side"] {
    expect messages.count(message => message.contains(reason)) > 100
  }
}

test "a center that pushes its own panel off the roll is blamed alone, whatever else clashes" {
  set_time_limit(120s)
  var rng = random.new(10), seen = 0
  for _ in 0..500 {
    job = with_centers(Job { ..random_small_job(edit rng, 4), width: 7 }, 0.8, edit rng)
    guilty = job.marks.filter(mark => fails_alone(job, mark))
    if guilty.is_empty() { continue }
    expect demands.solve(parse(job.ticket_text())) fails Refusal { problems: [problem] }
      and problem.lines.filter(line => demand_lines(job).has(line)) is [only]
      and guilty.any(mark => mark.line == only)
    seen += 1
  }

  expect seen > 100
}

test "a sofa's worth of panels gets a good layout" {
  set_time_limit(120s)
  var rng = random.new(2)
  for _ in 0..40 {
    job = random_sofa(edit rng)
    expect_good_layout(job, report.render(plan(parse(job.ticket_text()), effort: 20)))
  }
}

// ## The shortest layout, for five sewn panels or fewer

// How many of the panels that have no facing are cut some other way than upright.
fn panels_turned(job: Job, layout: Layout) -> Int {
  var turned = 0
  for index, shape in job.shapes {
    if shape.facing is none and layout.places[index].facing != :up { turned += 1 }
  }

  turned
}

// Returns none for a job that's refused, which has to be one that can't be done.
fn good_layout(job: Job, effort: Int) -> Layout? {
  layout = plan(parse(job.ticket_text()), effort: effort) catch _ {
    expect not job.is_possible()
    return none
  }

  expect_good_layout(job, report.render(layout))
  layout
}

fn whole_length(layout: Layout) -> Int { read_whole(length.number_text(layout.length_used)) }

// No layout is shorter, and none that's as short turns fewer panels.
fn expect_shortest(jobs: [Job], effort: Int, accepts_over: Int) {
  var accepted = 0
  for job in jobs {
    layout = good_layout(job, effort) else continue
    (used, turned) = (whole_length(layout), panels_turned(job, layout))
    expect job.fits_turning(used, turned) and not job.fits_turning(used, turned - 1)
    expect not job.fits_within(used - 1)
    accepted += 1
  }

  expect accepted > accepts_over
}

test "five panels or fewer that are all sewn together take no more cloth than they need" {
  set_time_limit(120s)
  var rng = random.new(7)
  jobs = List.filled_by(500, round => random_small_job(edit rng, 1 + round % 5))
  expect_shortest(jobs, effort: 20, accepts_over: 400)
}

test "five sewn panels or fewer take no more cloth than their centers need" {
  set_time_limit(120s)
  var rng = random.new(11)
  jobs = List.filled_by(500, round => {
    count = 1 + round % 5
    with_centers(random_small_job(edit rng, count), 1.3 / F64(count), edit rng)
  })

  expect_shortest(jobs.filter(job => not job.marks.is_empty()), effort: 0, accepts_over: 250)
}

test "five sewn panels or fewer take no more cloth than their gaps need" {
  set_time_limit(120s)
  var rng = random.new(16)
  jobs = List.filled_by(300, round => with_gap(random_small_job(edit rng, 1 + round % 5), edit rng))
  expect_shortest(jobs, effort: 0, accepts_over: 200)
}

// ## A short layout, for other jobs

// These aren't promised the very shortest layout, so a few may miss it.
fn expect_seldom_wasteful(jobs: [Job], accepts_over: Int) {
  var accepted = 0, wasteful = 0
  for job in jobs {
    layout = good_layout(job, effort: 2_000) else continue
    if job.fits_within(whole_length(layout) - 1) { wasteful += 1 }
    accepted += 1
  }

  expect accepted > accepts_over
  expect wasteful <= 2
}

test "small jobs of two groups seldom take more cloth than they need" {
  set_time_limit(120s)
  var rng = random.new(8)
  jobs = List.filled_by(200, round => random_two_groups(edit rng, 3 + round % 2))
  expect_seldom_wasteful(jobs, accepts_over: 180)
}

test "small jobs of two groups seldom take more cloth than their centers need" {
  set_time_limit(120s)
  var rng = random.new(14)
  jobs = List.filled_by(200, round => {
    with_centers(random_two_groups(edit rng, 2 + round % 3), 0.5, edit rng)
  })

  expect_seldom_wasteful(jobs, accepts_over: 130)
}

test "small jobs of two groups seldom take more cloth than their gaps need" {
  set_time_limit(120s)
  var rng = random.new(17)
  jobs =
    List.filled_by(200, round => with_gap(random_two_groups(edit rng, 2 + round % 3), edit rng))
  expect_seldom_wasteful(jobs, accepts_over: 150)
}

test "no layout could be moved toward the cut end, and a refusal asks for no more than it takes" {
  set_time_limit(120s)
  var rng = random.new(20), accepted = 0
  for _ in 0..1000 {
    job = random_groups(edit rng)
    layout = plan(parse(job.ticket_text()), effort: 50) catch _ { continue }
    expect_good_layout(job, report.render(layout))

    used = length.number_text(layout.length_used)
    short = job.ticket_text(roll_length: length.number_text(layout.length_used - 10))
    expect plan(parse(short), effort: 50) fails Refusal { problems: [problem, ..] }
      and (problem.message.contains("takes {used} cm")
        or problem.message.contains("needs {used} cm"))
    accepted += 1
  }

  expect accepted > 800
}

test "panels are only turned to save cloth, and leaving out every facing never costs any" {
  set_time_limit(120s)
  var rng = random.new(21), turned = 0, unturned = 0
  for round in 0..2000 {
    var job = if round % 2 == 0 { random_groups(edit rng) } else { random_small_job(edit rng, 3) }
    if rng.chance(0.2) { job.gap = rng.between(1, 3) }
    if job.marks.is_empty() and rng.chance(0.2) { job = Job { ..job, across: none, along: none } }

    shapes = job.shapes.map(shape => Shape { ..shape, facing: shape.facing else 0 })
    upright = plan(parse(Job { ..job, shapes }.ticket_text()), effort: 20) catch _ { continue }
    layout = plan(parse(job.ticket_text()), effort: 20)
    expect_good_layout(job, report.render(layout))
    if panels_turned(job, layout) > 0 {
      expect layout.length_used < upright.length_used
      turned += 1
    } else if job.shapes.all(shape => shape.facing is none) {
      expect layout.length_used <= upright.length_used
      unturned += 1
    }
  }

  expect turned > 100 and unturned > 100
}

test "a lone panel is cut from the same place whatever the gap, with no length to spare" {
  var rng = random.new(19), accepted = 0
  for _ in 0..200 {
    job = with_centers(random_small_job(edit rng, 1), 0.5, edit rng)
    alone = plan(parse(job.ticket_text()), effort: 20) catch _ { continue }
    tight = job.ticket_text(roll_length: length.number_text(alone.length_used))
    for gap in ["0.0001", "3", "1000000"] {
      expect plan(parse("{tight}gap {gap}"), effort: 20).places == alone.places
    }

    accepted += 1
  }

  expect accepted > 150
}

// ## Large tickets with fine numbers

test "a large ticket with fine numbers gets a layout, on a roll with no width to spare" {
  set_time_limit(120s)
  var rng = random.new(4)
  for round in 0..300 {
    quilt = random_quilt(edit rng, share_free: [0.0, 0.5, 1.0][round % 3])
    expect plan(parse(quilt.ticket_text()), effort: 10) succeeds
  }
}

test "a large ticket with many centers gets a layout, on a roll with no width to spare" {
  set_time_limit(120s)
  var rng = random.new(12), centers = 0
  for round in 0..100 {
    quilt = random_quilt(edit rng, share_free: [0.0, 0.5, 1.0][round % 3]).centered()
    expect plan(parse(quilt.ticket_text()), effort: 10) succeeds
    centers += quilt.spots.size
  }

  expect centers > 1000
}

test "a large ticket with a fine gap gets a layout, on a roll with no width to spare" {
  set_time_limit(120s)
  var rng = random.new(18)
  for round in 0..100 {
    var quilt = random_quilt(edit rng, share_free: [0.0, 0.5, 1.0][round % 3])
    if rng.chance(0.5) { quilt = quilt.centered() }
    gap = rng.between(1, [1, 5 * steps_per_cm, 1000 * steps_per_cm][rng.below(3)])
    expect plan(parse("{quilt.ticket_text()}gap {steps_text(gap)}"), effort: 10) succeeds
  }
}

// It's proved that quoted seams clash, and that any layout is a true one. So a layout without a
// seam shows that the seam was needed, at sizes that the model can't search.
fn expect_each_seam_needed(quilt: Quilt, problem: Problem) {
  quoted =
    List.filled_by(quilt.stitches.size, i => i).filter(i => problem.lines.has(quilt.line_of(i)))
  expect problem.lines.first() == quoted.last().map(last => quilt.line_of(last))
  for left_out in quoted {
    stitches = quoted.filter(i => i != left_out).map(i => quilt.stitches[i])
    expect plan(parse(Quilt { ..quilt, stitches }.ticket_text()), effort: 0) succeeds
  }
}

fn only_problem(quilt: Quilt) -> Problem {
  _ = plan(parse(quilt.ticket_text()), effort: 0) catch refusal {
    expect refusal.problems.size == 1
    return refusal.problems[0]
  }

  panic("this ticket should be refused:\n{quilt.ticket_text()}")
}

test "one seam that's slightly out is blamed, by just that much, with no needless seams" {
  set_time_limit(120s)
  var rng = random.new(5)
  for round in 0..100 {
    var quilt = Quilt { ..random_quilt(edit rng, share_free: 0.0), width: 1000 * steps_per_cm }
    spoiled = rng.below(quilt.stitches.size)
    miss = if round % 2 == 0 { 1 } else { rng.between(1, 2 * steps_per_cm) }
    quilt.stitches[spoiled].stagger += if rng.chance(0.5) { miss } else { -miss }

    problem = only_problem(quilt)
    way = if quilt.stitches[spoiled].a_side == 0 { "across" } else { "along" }
    expect problem.message.ends_with("out of step by {steps_text(miss)} cm {way} the roll")
    expect problem.lines.has(quilt.line_of(spoiled))
    expect_each_seam_needed(quilt, problem)
  }
}

test "no needless seams are blamed on a tight roll, or when panels are free to turn" {
  set_time_limit(120s)
  var rng = random.new(6)
  for round in 0..100 {
    var quilt = random_quilt(edit rng, share_free: [0.0, 0.5, 1.0][round % 3])
    spoiled = rng.below(quilt.stitches.size)
    quilt.stitches[spoiled].stagger += rng.between(1, 2 * steps_per_cm)

    problem = only_problem(quilt)
    expect problem.lines.has(quilt.line_of(spoiled))
    expect_each_seam_needed(quilt, problem)
  }
}

test "one center that's slightly out is blamed, by just that much, with nothing needless" {
  set_time_limit(120s)
  var rng = random.new(13), tried = 0
  for round in 0..100 {
    var quilt = Quilt {
      ..random_quilt(edit rng, share_free: 0.0).centered(),
      width: 1000 * steps_per_cm,
    }

    if quilt.spots.size < 2 { continue }
    spoiled = rng.below(quilt.spots.size)
    miss = if round % 2 == 0 { 1 } else { rng.between(1, 2 * steps_per_cm) }
    quilt.spots[spoiled].y += if quilt.spots[spoiled].y < miss { miss } else { -miss }

    problem = only_problem(quilt)
    expect problem.message.ends_with(
      "centers are out of step by {steps_text(miss)} cm along the roll"
    )
    expect problem.lines.has(quilt.line_of_spot(spoiled))

    // Blank out the seams and centers that weren't quoted, and then each of the others in turn.
    (first, end) = (quilt.line_of(0), quilt.line_of_spot(quilt.spots.size))
    var lines = quilt.ticket_text().lines().map(line => "{line}")
    for line in first..end {
      if not problem.lines.has(line) { lines[line - 1] = "" }
    }

    expect plan(parse(lines.join("\n")), effort: 0) fails Refusal { .. }
    for line in first..end {
      if not problem.lines.has(line) { continue }
      var rest = copy lines
      rest[line - 1] = ""
      expect plan(parse(rest.join("\n")), effort: 0) succeeds
    }

    tried += 1
  }

  expect tried > 80
}
