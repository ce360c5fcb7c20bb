// Acknowledging a drawing, disputing it, withdrawing it and ruling on it.
import calls { Seen }
import server/backend { Tx, User }
import ../share/artwork { Decision, Kind, Note, Status }
import ./access
import ./notices
import ./state { State }
import ./talk

// A drawing as someone saw it when they decided. Their screen may have been out of date.
pub data Standing { id: Text, kind: Kind, status: Status }

export mutation decide(
  user: User,
  edit db: State,
  edit tx: Tx,
  seen: Seen<Standing>,
  decision: Decision,
  note: Note,
) {
  id = seen.value.id
  var drawing = access.drawing(db, user, id)
  access.check_may_decide(db, user, drawing, decision)
  seen.check_unchanged(Standing { id, kind: drawing.kind, status: drawing.status })
  if decision.needs_reason() and note.is_blank() {
    fail calls.invalid("Say why, so that the artist can answer.", field: "note")
  }

  drawing.status = status_after(decision)
  if decision == :reclassify { drawing.kind = drawing.kind.other() }
  db.drawings.put(id, drawing)
  talk.record(edit db, edit tx, id, decision, note)

  host_id = access.battle(db, user, drawing.battle_id).host_id
  if decision == :dispute {
    notices.tell(edit tx, host_id, :disputed, id)
    notices.tell(edit tx, drawing.artist_id, :disputed, id)
  } else if user.id == host_id {
    notices.tell(edit tx, drawing.artist_id, :ruled_on, id)
  }
}

table status_after(decision: Decision) -> Status {
  :acknowledge or :reclassify => :acknowledged
  :dispute                    => :disputed
  :turn_down                  => :turned_down
  :withdraw                   => :withdrawn
}
