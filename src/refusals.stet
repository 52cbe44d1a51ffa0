// Refusals that put a question to the secretary, and list the athletes that it's about.
import error
import json { Json }
import server/http { Response }
import ./doubts { Doubts }
import ./entries { ListedEntry }
import ./qualifying { Tie }
import ./rounds { Scratches }

// `?confirm=true` answers that they want to go ahead.
pub data Confirmation is http.Query { confirm: Bool = false }

pub fn doubtful(found: Doubts, listed: [ListedEntry]) -> error.Error {
  message = "Some entries may be slips. To seed the event as it stands, add ?confirm=true."
  conflict_with("doubtful", message, reply => {
    reply
      .put("odd_marks", listed.filter(entry => found.odd_marks.has(entry.athlete_id)))
      .put("same_names", listed.filter(entry => found.same_names.has(entry.athlete_id)))
  })
}

data Tied is Json { athlete_id: Int, athlete: Text, heat: Int, place: Int }

pub fn tie(found: Tie, names: Map<Int, Text>) -> error.Error {
  tied = found.tied.map(finisher => Tied {
    athlete_id: finisher.athlete_id,
    athlete: names[finisher.athlete_id],
    heat: finisher.heat,
    place: finisher.place,
  })

  who = tied.map(one => one.athlete).join(", ")
  message = """
    {who} are tied for {found.places.with_noun("place", "places")}. Send that many of their ids as `prefer`, passing over nobody who finished ahead in the same heat.
    """
  conflict_with("tie", message, reply => reply.put("places", found.places).put("tied", tied))
}

data Scratched is Json { athlete_id: Int, athlete: Text }

pub fn has_scratches(found: Scratches, names: Map<Int, Text>) -> error.Error {
  scratched = found.athlete_ids
    .map(athlete_id => Scratched { athlete_id, athlete: names[athlete_id] })
    .sorted_by(one => (one.athlete[..], one.athlete_id))
  message = "Removing the round forgets who scratched from it. To go ahead, add ?confirm=true."
  conflict_with("has_scratches", message, reply => reply.put("scratched", scratched))
}

// An error's own message is logged, so the reply that has the names is attached to it instead.
fn conflict_with(
  code: error.Sentence,
  message: Str,
  add_lists: fn(take json.Writer) -> json.Writer,
) -> error.Error {
  refusal = error.conflict(code: code)
  reply = add_lists(json.object().put("error", message).put("code", refusal.code))
  error.with_attachment(refusal, "reply", reply.finish().into_bytes())
}

// Sends the reply that `conflict_with` attached, and passes any other failure on.
pub fn explain(_: http.Request, failure: error.Error) -> Response {
  [(_, reply)] = failure.attachments() else fail failure
  http.json(409, reply.utf8() else panic("it's JSON"))
}
