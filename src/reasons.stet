// Puts a conflict into words.
import ./choices { Conflict }
import ./geometry { extent }
import ./length { Unit }
import ./matching { Obstacle }
import ./ticket { Ticket }

// A conflict fails in all four facings, but its reason describes just one. These are the kinds of
// attempt, from the most telling to the least.
type Rank =
  | stopped_by_centers  // there's always one, if a center is needed for the conflict
  | stopped_by_seams
  | later_panel_too_wide  // the seams turn it that way
  | first_panel_too_wide  // the reason would suppose a facing that it can't be cut in
  | against_a_facing      // the ticket rules this attempt out

pub fn describe(ticket: Ticket, conflict: Conflict) -> Text {
  panel = ticket.panels[conflict.group.panels[0]]
  (facing, obstacle) = conflict.attempts.min_by(((facing, obstacle)) => {
    first_fits = extent(panel, facing).across <= ticket.roll.width
    Int(rank(obstacle, first_fits))
  }) else panic("every facing was attempted")

  supposing = "with '{panel.name}' facing {facing.name}"
  reason = match obstacle {
    :twisted => "these seams need a panel to face two ways at once"
    :wrong_facing => "matching would turn a panel from the way that it has to face"
    :turned_too_wide | :too_wide => "{supposing}, matching pushes a panel off the side of the roll"
    :out_of_step(across, along) => {
      "{supposing}, this loop of seams ends up {out_of_step(ticket.unit, across, along)}"
    }
    :off_center(across, along) => {
      "{supposing}, these centers are {out_of_step(ticket.unit, across, along)}"
    }
    :pushed_off => "{supposing}, the roll is too narrow, and centering pushes a panel off its side"
  }

  if is_about_motif(obstacle) {
    "the motif can't be placed: {reason}"
  } else {
    "the pattern can't be matched: {reason}"
  }
}

// `first_fits` is whether the group's first panel, as it faced, is narrow enough for the roll.
fn rank(obstacle: Obstacle, first_fits: Bool) -> Rank {
  match obstacle {
    :off_center(_, _) | :pushed_off => :stopped_by_centers
    :twisted | :out_of_step(_, _) | :too_wide => :stopped_by_seams
    :turned_too_wide => if first_fits { :later_panel_too_wide } else { :first_panel_too_wide }
    :wrong_facing => :against_a_facing
  }
}

fn is_about_motif(obstacle: Obstacle) -> Bool { obstacle is :off_center(_, _) | :pushed_off }

fn out_of_step(unit: Unit, across: Int, along: Int) -> Text {
  misses = [(across, "across"), (along, "along")]
    .filter(((miss, _)) => miss != 0)
    .map(((miss, way)) => "{unit.text(miss)} {way}")
  "out of step by {misses.join(" and ")} the roll"
}
