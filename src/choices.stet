// Tries a group of panels in each facing, to find the ways that it could be cut.
import ./matching { Arrangement, Group, Obstacle, arrange, can_face }
import ./promises { can_be_matched }
import ./ticket { Direction, Ticket }

// The arrangements that one group of panels could be cut in.
pub type Choices = List<Arrangement> where it.size > 0

// A group that can't be cut, and what stops it with its first panel facing each way.
pub data Conflict { group: Group, attempts: List<(Direction, Obstacle)> }

// Whether a group's seams and centers are the ticket's. Seams are only demands on cloth that has a
// pattern.
pub spec fn has_only_demands(ticket: Ticket, group: Group) -> Bool {
  (every seam in group.seams { ticket.seams.has(seam) and not ticket.roll.repeat.is_plain() })
    and (every center in group.centers { ticket.centers.has(center) })
}

// Fails with a Conflict. Each facing has to be tried, since the two repeats may differ, and so a
// loop of seams may only match when it's turned.
pub fn choices_for(ticket: Ticket, group: Group) -> Choices {
  proved require has_only_demands(ticket, group)
  proved require group.panels.first() is some(first) and first < ticket.panels.size
  claim if can_be_matched(ticket, group.seams, group.centers) { succeeds }

  var arrangements = List<Arrangement>(), attempts = List<(Direction, Obstacle)>()
  for tried, facing in Direction.all {
    invariant if arrangements.is_empty() {
      every each in Direction.all[..tried] { not can_face(ticket, group, each) }
    }

    arrangement = arrange(ticket, group, facing) catch obstacle {
      attempts.push((facing, obstacle))
      continue
    }

    // A panel with no seams only needs one arrangement for each shape and pin that it can have.
    (size, pin) = (arrangement.pieces[0].size, arrangement.pin)
    is_repeated = arrangements.any(each => each.pieces[0].size == size and each.pin == pin)
    if group.seams.is_empty() and is_repeated { continue }
    arrangements.push(arrangement)
  }

  Choices.of(arrangements) else fail Conflict { group, attempts }
}
