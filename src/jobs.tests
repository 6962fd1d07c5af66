// Draws random jobs for the model. It calls none of the program's code.
import random
import ./model { Job, Join, Mark, Point, Shape }

// Three small panels, and up to four seams that could all be sewn on plain fabric.
pub fn random_job(edit rng: random.Rng) -> Job {
  var job = Job {
    width: rng.between(5, 9),
    across: if rng.chance(0.8) { rng.between(1, 5) } else { none },
    along: if rng.chance(0.8) { rng.between(1, 3) } else { none },
    shapes: [],
    joins: [],
  }

  for line in 6..9 {
    facing: Int? = if rng.chance(0.3) { rng.below(4) } else { none }
    job.shapes.push(Shape { width: rng.between(4, 6), height: rng.between(4, 6), facing, line })
  }

  var sewn = Set<(Int, Int)>()
  for _ in 0..rng.between(1, 4) {
    (a, a_side, b) = (rng.below(3), rng.below(4), rng.below(3))
    b_side = if rng.chance(0.7) { (a_side + 2) % 4 } else { rng.below(4) }
    if not sewn.add((a, a_side)) or not sewn.add((b, b_side)) { continue }
    line = 9 + job.joins.size
    job.joins.push(Join { a, a_side, b, b_side, offset: rng.between(-1, 1), line })
  }

  job
}

// Five panels that are sewn the way that furniture is: mostly upright, edge to opposite edge, and
// with few or all of their facings written. That leaves many seams that are near the trouble, but
// have no part in it.
pub fn random_cover(edit rng: random.Rng) -> Job {
  var job = Job {
    width: rng.between(6, 9),
    across: if rng.chance(0.9) { rng.between(2, 5) } else { none },
    along: if rng.chance(0.5) { rng.between(1, 2) } else { none },
    shapes: [],
    joins: [],
  }

  share_with_facings = [0.0, 0.3, 0.7, 1.0][rng.below(4)]
  for line in 6..11 {
    turns = if rng.chance(0.9) { 0 } else { rng.below(4) }
    facing: Int? = if rng.chance(share_with_facings) { turns } else { none }
    job.shapes.push(Shape { width: rng.between(4, 6), height: rng.between(4, 7), facing, line })
  }

  var sewn = Set<(Int, Int)>()
  for _ in 0..rng.between(4, 12) {
    (a, a_side, b) = (rng.below(5), rng.below(4), rng.below(5))
    b_side = if rng.chance(0.9) { (a_side + 2) % 4 } else { rng.below(4) }
    if sewn.has((b, b_side)) or not sewn.add((a, a_side)) or not sewn.add((b, b_side)) { continue }
    line = 11 + job.joins.size
    job.joins.push(Join { a, a_side, b, b_side, offset: rng.between(-1, 1), line })
  }

  job
}

// Up to five panels that are all sewn together, in a chain or in branches, on a print or stripes.
pub fn random_small_job(edit rng: random.Rng, count: Int) -> Job {
  var job = Job {
    width: rng.between(7, 14),
    across: rng.between(1, 7),
    along: rng.between(1, 7),
    shapes: [],
    joins: [],
  }

  if rng.chance(0.15) { job.across = none } else if rng.chance(0.15) { job.along = none }

  var sewn = Set<(Int, Int)>()
  while job.shapes.size < count {
    b = job.shapes.size
    if b > 0 {
      (a, a_side) = (rng.below(b), rng.below(4))
      b_side = if rng.chance(0.7) { (a_side + 2) % 4 } else { rng.below(4) }
      if not sewn.add((a, a_side)) { continue }
      sewn.add((b, b_side))
      line = 6 + count + job.joins.size
      job.joins.push(Join { a, a_side, b, b_side, offset: rng.between(-1, 1), line })
    }

    (width, height) = (rng.between(4, 7), rng.between(4, 7))
    job.shapes.push(Shape { width, height, facing: none, line: 6 + b })
  }

  // One facing settles all of the others.
  if rng.chance(0.5) { job.shapes[rng.below(count)].facing = rng.below(4) }
  job
}

// A small job with one seam left out.
pub fn random_two_groups(edit rng: random.Rng, count: Int) -> Job {
  var job = random_small_job(edit rng, count)
  _ = job.joins.remove(rng.below(job.joins.size))
  job
}

// Two groups of larger panels, on a long repeat, so that the search shifts them a long way.
pub fn random_groups(edit rng: random.Rng) -> Job {
  var job = random_two_groups(edit rng, rng.between(3, 5))
  job.width = rng.between(30, 50)
  job.along = rng.between(8, 30)
  for edit shape in job.shapes {
    (shape.width, shape.height) = (rng.between(4, 24), rng.between(4, 24))
  }

  if rng.chance(0.5) { with_centers(job, 0.2, edit rng) } else { job }
}

// Thirty panels. Their seams form no loop and they're narrow and free to turn, so they can always
// be matched.
pub fn random_sofa(edit rng: random.Rng) -> Job {
  (across, along) = (rng.between(5, 20), rng.between(5, 30))
  var job = Job { width: 50, across, along, shapes: [], joins: [] }, sewn = Set<(Int, Int)>()
  for b in 0..30 {
    (width, height) = (rng.between(6, 25), rng.between(6, 25))
    job.shapes.push(Shape { width, height, facing: none, line: 6 + b })
    (a, a_side, b_side) = (rng.below(b + 1), rng.below(4), rng.below(4))
    if a == b or not sewn.add((a, a_side)) { continue }
    sewn.add((b, b_side))
    line = 36 + job.joins.size
    job.joins.push(Join { a, a_side, b, b_side, offset: rng.between(-3, 3), line })
  }

  job
}

// Centers about this share of a job's panels, in every form, on lines that are mixed with its
// seams'.
pub fn with_centers(take job: Job, share: F64, edit rng: random.Rng) -> Job {
  if job.across is none and job.along is none { job.across = 3 }
  job.motif = Point { x: rng.between(-3, 12), y: rng.between(-3, 12) }
  for index, shape in copy job.shapes {
    if not rng.chance(share) { continue }
    var mark = Mark { shape: index, left: none, top: none, is_sideways: false, line: 0 }
    mark.is_sideways = shape.width % 2 == 0 and rng.chance(0.5)
    if not mark.is_sideways {
      if shape.width % 2 == 1 or rng.chance(0.5) { mark.left = rng.between(0, shape.width) }
      if shape.height % 2 == 1 or rng.chance(0.5) { mark.top = rng.between(0, shape.height) }
    }

    job.marks.push(mark)
  }

  var lines = List.filled_by(job.joins.size + job.marks.size, i => 6 + job.shapes.size + i)
  rng.shuffle(edit lines)
  for i in 0..job.joins.size { job.joins[i].line = lines[i] }
  for i in 0..job.marks.size { job.marks[i].line = lines[job.joins.size + i] }
  job
}

// Half of the jobs get centers too. A gap may be wider than the roll, but only between a few
// panels, or the model would take minutes to try every place on so long a layout.
pub fn with_gap(take job: Job, edit rng: random.Rng) -> Job {
  is_wide = job.shapes.size <= 3 and rng.chance(0.3)
  job.gap = if is_wide { rng.between(3, 15) } else { rng.between(1, 2) }
  if rng.chance(0.5) { with_centers(job, 0.3, edit rng) } else { job }
}
