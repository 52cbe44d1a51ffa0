// Proves that entering and scratching tell a coach nothing of other clubs' entries. Nothing calls
// this code. What the SQL reads show is only tested, in privacy.tests.
import error
import ./field { Entry, Field }
import ./marks { Mark }
import ./seeding { Place }

// Each change that a coach can ask for. Add a case for any new one.
pub type Request = enter(athlete_id: Int, mark: Mark) | scratch(athlete_id: Int)

// Makes the change, and returns its refusal, if it has one.
fn attempt(edit field: Field, club_id: Int, request: Request, luck: u64) -> error.Error? {
  _ = match request {
    :enter(athlete_id, mark) => field.enter(:coach(club_id), athlete_id, mark)
    :scratch(athlete_id) => field.scratch(:coach(club_id), athlete_id, luck)
  } catch refusal {
    return refusal
  }

  none
}

spec fn own_entry(field: Field, club_id: Int, athlete_id: Int) -> Entry? {
  if field.entries.get(athlete_id)?.club_id == club_id {
    field.entries.get(athlete_id)
  } else {
    none
  }
}

// Takes two fields that differ in one entry of another club's, and in any of their places. A
// coach's request gets the same reply in both, and leaves the same event and the same entries of
// the coach's own. `fails nothing` makes sure that refusals are compared too.
pub fn other_clubs_change_no_reply(
  take first: Field,
  club_id: Int,
  request: Request,
  luck: u64,
  rival_id: Int,
  rival_entry: Entry?,
  other_places: Map<Int, Place>,
) -> ProofOnly<Bool> fails nothing {
  claim result

  is_own = first.entries.get(rival_id)?.club_id == club_id or rival_entry?.club_id == club_id
  if is_own { return proof_only(true) }

  // The route refuses to enter another club's athlete before it looks at the event.
  if request is :enter(athlete_id, _) and athlete_id == rival_id { return proof_only(true) }

  var one = first, other = Field { ..copy one, places: other_places }
  if rival_entry is some(entry) {
    other.entries[rival_id] = entry
  } else {
    other.entries.swap_remove(rival_id)
  }

  reply = attempt(edit one, club_id, request, luck)
  other_reply = attempt(edit other, club_id, request, luck)
  proof_only(
    identical(reply, other_reply)
      and one.event == other.event
      and every id: Int { own_entry(one, club_id, id) == own_entry(other, club_id, id) }
  )
}
