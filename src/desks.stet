// What needs the user's attention in a battle.
import server/backend { User }
import ./access
import ./characters { Card }
import ./gallery { Piece, newest_pieces }
import ./ledger { Entry, Ledger }
import ./rows { Message }
import ./state { State }
import ./talk { Remark }

// Something that another person has said or decided, and the drawing that it's about.
pub data News { remark: Remark, piece: Piece }

const news_count = 8

// A message, and the place in the ledger of the drawing that it's about.
data Found { id: Text, message: Message, place: Int }

// A battle's messages may not fit in a request's memory, so this holds only the newest so far.
fn latest_news(db: State, user: User, ledger: Ledger) -> List<News> {
  proved require every entry in ledger.entries { entry.is_saved_in(db) }

  var newest = List<Found>()
  for place, entry in reverse ledger.entries {
    if not access.is_involved(db, user, entry.drawing) { continue }
    for row in db.messages.all().under(entry.id).reversed() {
      id = row.key().1
      rank = newest.count(it => it.id > id)
      if rank == news_count { break }
      message = access.read_message(db, user, row.value()) else panic("the user is involved")
      if message.author_id == user.id { continue }
      newest.insert(rank, Found { id, message, place })
      newest.truncate(news_count)
    }
  }

  newest.map(it => {
    entry = ledger.entries[it.place]
    News { remark: Remark(db, entry.drawing, it.message), piece: Piece(db, entry) }
  })
}

// A player's own corner of a battle. What they have to acknowledge comes oldest first.
pub data Studio {
  to_acknowledge: List<Piece>,
  characters: List<Card>,
  drawn: List<Piece>,
  received: List<Piece>,
  news: List<News>,
}

export query studio(user: User, db: State, battle_id: Text) -> Studio {
  ledger = Ledger(db, user, battle_id)
  for_them = newest_pieces(db, ledger, drawing => drawing.owner_id == user.id)
  cards = characters.cards_in_play(db, user, ledger, battle_id)
  Studio {
    to_acknowledge: for_them.filter(piece => piece.status == :pending).reversed(),
    characters: cards.filter(card => card.relation == :own),
    drawn: newest_pieces(db, ledger, drawing => drawing.artist_id == user.id),
    received: for_them.filter(piece => piece.status != :pending),
    news: latest_news(db, user, ledger),
  }
}

// What the host has to settle, and what they could. The oldest come first.
pub data HostDesk { disputed: List<Piece>, pending: List<Piece>, news: List<News> }

export query host_desk(user: User, db: State, battle_id: Text) -> HostDesk {
  _ = access.hosted_battle(db, user, battle_id)
  ledger = Ledger(db, user, battle_id)
  HostDesk {
    disputed: newest_pieces(db, ledger, drawing => drawing.status == :disputed).reversed(),
    pending: newest_pieces(db, ledger, drawing => drawing.status == :pending).reversed(),
    news: latest_news(db, user, ledger),
  }
}
