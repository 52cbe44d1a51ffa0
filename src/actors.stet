// Who is making a change to an event.
import error

// A coach acts for one club, and the secretary for the whole meet. A change that may be a slip
// takes a secretary who has confirmed it.
pub type Actor = coach(club_id: Int) | secretary(has_confirmed: Bool)

pub fn Actor.check_secretary(self) {
  if self is not :secretary(_) { fail error.forbidden() }
}

pub fn Actor.has_confirmed(self) -> Bool { self is :secretary(has_confirmed: true) }
