// Looks for a short layout by packing the panels in many ways, each a small change from the last.
// The work is counted and the seed is fixed, so a ticket always gets the same layout.
import random
import ./choices { Choices }
import ./geometry { Extent, Placement, Shift, extent }
import ./matching { first_fitting_shift }
import ./packing { Packing, Recipe, pack, piece_for, plain_recipe }
import ./ticket { Ticket }
import ./turning { Cost, cost_of }

// One packing usually takes time in proportion to the square of the number of panels, so a ticket
// with more panels than this gets fewer tries.
const usual_panels = 40

// Small panels that the pattern scatters leave far more openings, and so take far longer to pack.
// The search ends early once it's done this much work for each unit of effort.
const work_per_effort = 10_000

// A change is kept if it's no worse than the layout of this many tries ago. That lets the search
// climb out of a dead end.
const memory = 50

// A shift seldom pays until other panels have moved too. So shifting goes in rounds, each of which
// begins by putting up with layouts that are this much longer than the best.
const slack_percent = 10

// A round has this many tries, times the square of the number of panels.
const round_factor = 10

data Attempt { recipe: Recipe, places: List<Placement>, cost: Cost, work: Int }

// `tries` is the most changes that one stage may try.
pub type Search {
  ticket: read Ticket,
  groups: [Choices],
  tries: Int,
  best: Attempt,
  current: Attempt,
  rng: random.Rng,
  work_left: Int,
}

pub fn Search.new(ticket: Ticket, groups: [Choices], effort: Int) -> Search {
  count = max(ticket.panels.size, usual_panels)
  tries = effort * usual_panels * usual_panels / count / count
  starts = starting_recipes(groups).map(recipe => attempt(ticket, groups, recipe))
  best = starts.min_by(start => start.cost) else panic("there's always a starting recipe")
  work_left = effort * work_per_effort
  Search { ticket, groups, tries, best, current: best, rng: random.new(1), work_left }
}

// The first stage cuts each group's first panel as far up and left as it can go, which fixes the
// pattern for the rest. Returns the best layout that it finds.
pub fn Search.pack_into_corner(edit self) -> List<Placement> {
  @run_round(@tries, @best.cost.length, may_shift: false)
  @best.places
}

// The second stage carries on from the first, and shifts the groups over the pattern too. Returns
// none unless it finds a shorter layout.
pub fn Search.shorten_by_shifting(edit self) -> List<Placement>? {
  // If no panel has to keep in step with another, there's nothing to shift. Centered panels still
  // need this stage, for its slack.
  if @groups.size == @ticket.panels.size and @ticket.centers.is_empty() { return none }

  // Shifting saves least on the jobs that are slowest to pack, so it doesn't get all that's left.
  @work_left /= 3

  // Turning a centered panel can cost a whole repeat, until others have turned too.
  least_slack = if @ticket.centers.is_empty() { 0 } else { @ticket.roll.repeat.along else 0 }

  unshifted_length = @best.cost.length
  per_round = round_factor * @ticket.panels.size * @ticket.panels.size
  for done in 0..@tries by per_round {
    tolerated = @best.cost.length + max(@best.cost.length * slack_percent / 100, least_slack)
    @run_round(min(per_round, @tries - done), tolerated, may_shift: true)
  }

  if @best.cost.length < unshifted_length { @best.places } else { none }
}

// Until the round has a history, it keeps any change whose layout is no longer than `tolerated`.
fn Search.run_round(edit self, tries: Int, tolerated: Int, may_shift: Bool) {
  var history = List.filled(memory, tolerated)
  for step in 0..tries {
    if @work_left <= 0 { return }
    recipe = if may_shift and @rng.chance(0.5) {
      shifted(@ticket, @groups, @current, edit @rng)
    } else {
      changed(@current.recipe, @groups, edit @rng)
    }

    next = attempt(@ticket, @groups, recipe)
    @work_left -= next.work
    if next.cost < @best.cost { @best = next }
    if next.cost.length <= max(@current.cost.length, history[step % memory]) { @current = next }
    history[step % memory] = @current.cost.length
  }
}

fn attempt(ticket: Ticket, groups: [Choices], take recipe: Recipe) -> Attempt {
  Packing { places, work } = pack(ticket.roll, ticket.gap, groups, recipe)
  cost = cost_of(ticket, places)
  Attempt { recipe, places, cost, work }
}

// The usual rules of thumb: lay the panels all one way, and place the awkward ones first.
fn starting_recipes(groups: [Choices]) -> List<Recipe> {
  plain = plain_recipe(groups)
  pick_lists = [
    plain.picks,
    picks_with_least(groups, size => size.along),
    picks_with_least(groups, size => size.across),
  ]

  var recipes = List<Recipe>()
  for picks in pick_lists {
    recipe = Recipe { picks, shifts: copy plain.shifts, order: copy plain.order }
    recipes.push_unique(recipe)
    recipes.push_unique(largest_first(groups, recipe, size => size.along))
    recipes.push_unique(largest_first(groups, recipe, size => size.across))
  }

  recipes
}

fn picks_with_least(groups: [Choices], measure: fn(Extent) -> Int) -> List<Size> {
  groups.map(choices => {
    choices.find_min_by(choice => choice.pieces.sum(piece => measure(piece.size)))
      else panic("a group has at least one arrangement")
  })
}

fn largest_first(groups: [Choices], recipe: Recipe, measure: fn(Extent) -> Int) -> Recipe {
  order = recipe.order.sorted_by(id => {
    size = piece_for(groups, recipe.picks, id).size
    (-measure(size), -(size.across + size.along))
  })

  Recipe { ..recipe, order }
}

// Turns one group, or else changes the order, by swapping two pieces or moving one.
fn changed(take recipe: Recipe, groups: [Choices], edit rng: random.Rng) -> Recipe {
  (from, to) = (rng.below(recipe.order.size), rng.below(recipe.order.size))
  group = recipe.order[from].group
  if groups[group].size > 1 and rng.chance(0.4) {
    recipe.picks[group] = rng.below(groups[group].size)
    recipe.shifts[group] = Shift {}
  } else if rng.chance(0.5) {
    recipe.order.swap(from, to)
  } else {
    id = recipe.order.remove(from)
    recipe.order.insert(to, id)
  }

  recipe
}

// Shifts one group, across or along, so that one of its pieces could lie against an edge of the
// roll, or just the gap from another panel. Now and then, it leaves that direction to the packer
// again.
fn shifted(ticket: Ticket, groups: [Choices], from: Attempt, edit rng: random.Rng) -> Recipe {
  var recipe = from.recipe
  id = recipe.order[rng.below(recipe.order.size)]
  pieces = groups[id.group][recipe.picks[id.group]].pieces
  piece = pieces[id.piece]

  other = rng.below(ticket.panels.size)
  other_place = from.places[other]
  other_size = extent(ticket.panels[other], other_place.facing)

  edit shift = recipe.shifts[id.group]
  is_along = rng.chance(0.5)
  if rng.chance(0.2) {
    if is_along { shift.along = none } else { shift.across = none }
  } else if is_along {
    top = if other == piece.panel { 0 } else { other_place.along + other_size.along + ticket.gap }
    shift.along = top - piece.place.along
  } else {
    left = match rng.below(4) {
      0 => 0
      1 => ticket.roll.width - piece.size.across
      2 => other_place.across + other_size.across + ticket.gap
      else => other_place.across - ticket.gap - piece.size.across
    }

    shift.across = first_fitting_shift(ticket.roll, pieces, left - piece.place.across)
  }

  recipe
}
