// Acknowledging a drawing, disputing it, withdrawing it and ruling on it.
import calls { Seen }
import server/backend { User }
import ../share/artwork { Decision, Kind, Status }
import ./access
import ./state { State }

// A drawing as someone saw it when they decided. Their screen may have been out of date.
pub data Standing { id: Text, kind: Kind, status: Status }

export mutation decide(user: User, edit db: State, seen: Seen<Standing>, decision: Decision) {
  id = seen.value.id
  var drawing = access.drawing(db, user, id)
  access.check_may_decide(db, user, drawing, decision)
  seen.check_unchanged(Standing { id, kind: drawing.kind, status: drawing.status })

  drawing.status = status_after(decision)
  if decision == :reclassify { drawing.kind = drawing.kind.other() }
  db.drawings.put(id, drawing)
}

table status_after(decision: Decision) -> Status {
  :acknowledge or :reclassify => :acknowledged
  :dispute                    => :disputed
  :turn_down                  => :turned_down
  :withdraw                   => :withdrawn
}
