// Looks for a short layout by packing the panels in many ways. Finding the very shortest would take
// far too long, except for a few panels that are all sewn together. The work is counted and the
// seed is fixed, so a ticket always gets the same layout.
import random
import ./demands { Choices }
import ./exhaustive { fit_within }
import ./geometry { Extent, Placement }
import ./layout { end_of_last_panel }
import ./packing { Packing, Recipe, pack, piece_for, plain_recipe }
import ./ticket { Ticket }

// The most changes that are tried. This takes a second or two for a sofa.
pub const full_effort = 30_000

// One packing usually takes time in proportion to the square of the number of panels, so a ticket
// with more panels than this gets fewer tries.
const usual_panels = 40

// Small panels that the pattern scatters leave far more gaps, and so take far longer to pack. The
// search ends early once it's done this much work for each unit of effort.
const work_per_effort = 10_000

// A ticket with no more panels than this, all in one group, gets the shortest layout there is.
const few_panels = 5

// A change is kept if it's no worse than the layout of this many tries ago. That lets the search
// climb out of a dead end.
const memory = 50

data Attempt { recipe: Recipe, places: List<Placement>, length: Int, work: Int }

pub fn shortest_found(ticket: Ticket, groups: [Choices], effort: Int) -> List<Placement> {
  packed = best_packing(ticket, groups, effort)
  if groups is [choices] and ticket.panels.size <= few_panels {
    return shortest_possible(ticket, choices, packed)
  }

  packed
}

// Keeps `best` unless there's a shorter layout. A tie goes to the one that turns fewest panels.
fn shortest_possible(
  ticket: Ticket,
  choices: Choices,
  take best: List<Placement>,
) -> List<Placement> {
  for choice in choices.sorted_by(each => each.pieces.count(piece => piece.place.facing != :up)) {
    loop {
      best = fit_within(ticket.roll, choice.pieces, end_of_last_panel(ticket.panels, best) - 1)
        else break
    }
  }

  best
}

fn best_packing(ticket: Ticket, groups: [Choices], effort: Int) -> List<Placement> {
  starts = starting_recipes(groups).map(recipe => attempt(ticket, groups, recipe))
  var best = starts.min_by(start => start.cost()) else panic("there's always a starting recipe")
  var current = best, history = List.filled(memory, best.length), rng = random.new(1)

  count = max(ticket.panels.size, usual_panels)
  var work_left = effort * work_per_effort
  for step in 0..effort * usual_panels * usual_panels / count / count {
    next = attempt(ticket, groups, changed(current.recipe, groups, edit rng))
    if next.cost() < best.cost() { best = next }
    if next.length <= max(current.length, history[step % memory]) { current = next }
    history[step % memory] = current.length
    work_left -= next.work
    if work_left <= 0 { break }
  }

  best.places
}

fn attempt(ticket: Ticket, groups: [Choices], take recipe: Recipe) -> Attempt {
  Packing { places, work } = pack(ticket.roll, groups, recipe)
  length = end_of_last_panel(ticket.panels, places)
  Attempt { recipe, places, length, work }
}

// Of two layouts that are equally long, the one that turns fewer panels is easier to mark out.
fn Attempt.cost(self) -> (Int, Int) { (@length, @places.count(place => place.facing != :up)) }

// The usual rules of thumb: lay the panels all one way, and place the awkward ones first.
fn starting_recipes(groups: [Choices]) -> List<Recipe> {
  plain = plain_recipe(groups)
  pick_lists = [
    plain.picks,
    picks_with_least(groups, size => size.along),
    picks_with_least(groups, size => size.across),
  ]

  var recipes = List<Recipe>()
  for picks in pick_lists {
    recipe = Recipe { picks, order: copy plain.order }
    recipes.push_unique(recipe)
    recipes.push_unique(largest_first(groups, recipe, size => size.along))
    recipes.push_unique(largest_first(groups, recipe, size => size.across))
  }

  recipes
}

fn picks_with_least(groups: [Choices], measure: fn(Extent) -> Int) -> List<Size> {
  groups.map(choices => {
    choices.find_min_by(choice => choice.pieces.sum(piece => measure(piece.size)))
      else panic("a group has at least one arrangement")
  })
}

fn largest_first(groups: [Choices], recipe: Recipe, measure: fn(Extent) -> Int) -> Recipe {
  order = recipe.order.sorted_by(turn => {
    size = piece_for(groups, recipe.picks, turn).size
    (-measure(size), -(size.across + size.along))
  })

  Recipe { ..recipe, order }
}

// Turns one group, swaps two panels' turns, or moves one panel's turn.
fn changed(take recipe: Recipe, groups: [Choices], edit rng: random.Rng) -> Recipe {
  (from, to) = (rng.below(recipe.order.size), rng.below(recipe.order.size))
  group = recipe.order[from].group
  if groups[group].size > 1 and rng.chance(0.4) {
    recipe.picks[group] = rng.below(groups[group].size)
  } else if rng.chance(0.5) {
    recipe.order.swap(from, to)
  } else {
    turn = recipe.order.remove(from)
    recipe.order.insert(to, turn)
  }

  recipe
}
