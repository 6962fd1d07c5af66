// Puts a conflict into words.
import ./choices { Conflict }
import ./geometry { extent }
import ./length { Unit }
import ./matching { Obstacle }
import ./ticket { Ticket }

pub fn describe(ticket: Ticket, conflict: Conflict) -> Text {
  panel = ticket.panels[conflict.group.panels[0]]

  // The most telling attempt has the panels facing as they should, and fails because of the seams.
  // If a center is needed for the conflict, then some attempt gets as far as the centers.
  (facing, obstacle) = conflict.attempts.min_by(((facing, obstacle)) => {
    is_too_wide_alone = extent(panel, facing).across > ticket.roll.width
    (
      not is_about_motif(obstacle),
      obstacle is :wrong_facing,
      is_too_wide_alone,
      obstacle is :turned_too_wide,
    )
  }) else panic("every facing was attempted")

  supposing = "with '{panel.name}' facing {facing.name}"
  reason = match obstacle {
    :twisted => "these seams need a panel to face two ways at once"
    :wrong_facing => "matching would turn a panel from the way that it has to face"
    :turned_too_wide | :too_wide => "{supposing}, matching pushes a panel off the side of the roll"
    :out_of_step(across, along) => {
      "{supposing}, this loop of seams ends up {out_of_step(ticket.unit, across, along)}"
    }
    :off_center(across, along) => {
      "{supposing}, these centers are {out_of_step(ticket.unit, across, along)}"
    }
    :pushed_off => "{supposing}, the roll is too narrow, and centering pushes a panel off its side"
  }

  if is_about_motif(obstacle) {
    "the motif can't be placed: {reason}"
  } else {
    "the pattern can't be matched: {reason}"
  }
}

fn is_about_motif(obstacle: Obstacle) -> Bool { obstacle is :off_center(_, _) | :pushed_off }

fn out_of_step(unit: Unit, across: Int, along: Int) -> Text {
  misses = [(across, "across"), (along, "along")]
    .filter(((miss, _)) => miss != 0)
    .map(((miss, way)) => "{unit.text(miss)} {way}")
  "out of step by {misses.join(" and ")} the roll"
}
