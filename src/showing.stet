// A drawing's own screen. This is part of gallery so that its address stays gallery/one.
part of gallery

// `earlier` is how many drawings count against this one, and `unsettled_earlier` is how many more
// may yet. `decisions` is what the user may do with it. `old_sheet` is the one that it has kept, if
// that differs from today's and the user may see it. `sees_all` is whether the user sees every
// drawing in the battle, whatever becomes of it.
pub data Showing {
  piece: Piece,
  link: Text,
  caption: Text,
  earlier: Int,
  unsettled_earlier: Int,
  decisions: List<Decision>,
  old_sheet: Sheet?,
  same_link: SameLink,
  sees_all: Bool,
}

pub spec fn Showing.is_right(self, db: State) -> Bool {
  drawing = db.drawings.row(@piece.id) else return false
  log = rulebook.log_of(db, drawing.battle_id)
  @piece.is_right(db)
    and @earlier == rulebook.received_before(log, @piece.id, drawing.owner_id)
    and @unsettled_earlier == rulebook.on_the_way_before(log, @piece.id, drawing.owner_id)
}

export query one(user: User, db: State, battle_id: Text, id: Text) -> Showing {
  // It's the drawing that was asked for, with its true figures.
  claim if succeeds {
    result.piece.id == id and db.drawings.row(id)?.battle_id == battle_id and result.is_right(db)
  }

  // "Same link" goes by just what the user may see. same_link.stet proves what follows from that.
  claim if succeeds {
    result.same_link.is_right(db, seen_by(db, user.id, battle_id), id)
  }

  // The warning's words don't depend on whether anything is hidden, which would give that away.
  claim if succeeds {
    result.sees_all == (db.battles.row(battle_id)?.host_id == user.id)
  }

  drawing = access.drawing_in(db, user, battle_id, id)
  kept_sheet = access.kept_sheet(db, user, id)
  is_rewritten = kept_sheet != access.character(db, user, drawing.character_id).sheet
  entries = Ledger(db, user, battle_id).entries
  place = entries.find_where(entry => entry.id == id) else panic("it's in its battle's log")
  proof ledger.unsettled_are_in_front(db, user.id, battle_id, entries, place, drawing.owner_id)
  Showing {
    piece: Piece(db, entries[place]),
    link: drawing.link,
    caption: drawing.caption,
    earlier: entries[place].score.earlier,
    unsettled_earlier: entries[..place].count(entry => {
      entry.drawing.owner_id == drawing.owner_id and entry.drawing.may_yet_count()
    }),
    decisions: Decision.all.filter(it => access.decision_refusal(db, user, drawing, it) is none),
    old_sheet: if is_rewritten { kept_sheet } else { none },
    same_link: SameLink(db, entries, id, drawing),
    sees_all: access.sees_all_drawings(db, user, battle_id),
  }
}
