// Acknowledging a drawing, disputing it, withdrawing it and ruling on it.
import calls { Seen }
import fields
import server/backend { Tx, User }
import server/private_rows { Private }
import ../share/artwork { Decision, Kind, Note, Status }
import ./access
import ./notices
import ./rows { Drawing, Message }
import ./state { State }
import ./talk

// A drawing as someone saw it when they decided. Their screen may have been out of date.
pub data Standing { id: Text, kind: Kind, status: Status }

export mutation decide(
  user: User,
  edit db: State,
  edit tx: Tx,
  seen: Seen<Standing>,
  decision: Decision,
  note: Note,
) {
  id = seen.value.id
  var drawing = access.drawing(db, user, id)
  access.check_may_decide(db, user, drawing, decision)
  seen.check_unchanged(Standing { id, kind: drawing.kind, status: drawing.status })
  check_reason(decision, note)

  drawing.status = status_after(decision)
  if decision == :reclassify { drawing.kind = drawing.kind.other() }
  db.drawings.put(id, drawing)
  talk.record(edit db, edit tx, id, decision, note)

  host_id = access.battle(db, user, drawing.battle_id).host_id
  if decision == :dispute {
    notices.tell(edit tx, host_id, :disputed(id))
    notices.tell(edit tx, drawing.artist_id, :disputed(id))
  } else if user.id == host_id {
    notices.tell(edit tx, drawing.artist_id, :ruled_on(id))
  }
}

// An artist's unsettled drawings in a battle, as the host saw them. Only a new drawing can join
// them, so they're the same ones if these figures are.
pub data Backlog { artist_id: Text, count: Size, newest_id: Text }

pub Backlog is fields.Fields

export mutation turn_down_all(
  user: User,
  edit db: State,
  edit tx: Tx,
  battle_id: Text,
  seen: Seen<Backlog>,
  note: Note,
) {
  claim every id: Text {
    if succeeds and (old db).drawings.row(id) is some(was) {
      is_meant = access.is_in_backlog(was, battle_id, seen.value.artist_id)
      db.drawings.row(id) == if is_meant { Drawing { ..was, status: :turned_down } } else { was }
    }
  }

  artist_id = seen.value.artist_id
  ids = access.ids_to_turn_down(db, user, battle_id, artist_id)
  newest_id = ids.last() else fail calls.invalid("They have no drawings left to settle.")
  seen.check_unchanged(Backlog { artist_id, count: ids.size, newest_id })
  check_reason(:turn_down, note)
  spec ruling = Message { author_id: tx.user_id, sent_at: tx.now, decision: :turn_down, text: note }
  for done, id in ids {
    invariant every other: Text {
      db.drawings.row(other) == (old db).drawings.row(other).map(was => {
        if ids[..done].has(other) { Drawing { ..was, status: :turned_down } } else { was }
      })
    }

    invariant every key: (Text, Text) {
      db.messages.row(key) == (old db).messages.row(key)
        or db.messages.row(key) == Private(key.0, ruling)
    }

    invariant db.messages.rows_with(it => it.sender, tx.user_id).size()
      == (old db).messages.rows_with(it => it.sender, tx.user_id).size()

    _ = db.drawings.update(id, drawing => { drawing.status = :turned_down })
    talk.record(edit db, edit tx, id, :turn_down, note)
  }

  notices.tell(edit tx, artist_id, :all_turned_down(battle_id))
}

fn check_reason(decision: Decision, note: Str) {
  if decision.needs_reason() and note.is_blank() {
    fail calls.invalid("Say why, so that the artist can answer.", field: "note")
  }
}

table status_after(decision: Decision) -> Status {
  :acknowledge or :reclassify => :acknowledged
  :dispute                    => :disputed
  :turn_down                  => :turned_down
  :withdraw                   => :withdrawn
}
