// What needs the user's attention in a battle.
import fields
import server/backend { User }
import ../share/contest { Team }
import ./access
import ./account
import ./characters { Card }
import ./decisions { Backlog }
import ./ledger { Ledger }
import ./paging { Listing, listing }
import ./pieces { Piece }
import ./rows { Drawing, Message }
import ./state { State }
import ./talk { Remark }

// Something that another person has said or decided, and the drawing that it's about.
pub data News { remark: Remark, piece: Piece }

const news_count = 8

// A message, and the place in the ledger of the drawing that it's about.
data Found { id: Text, message: Message, place: Int }

// A battle's messages may not fit in a request's memory, so this holds only the newest so far.
fn latest_news(db: State, user: User, ledger: Ledger) -> List<News> {
  proved require every entry in ledger.entries { entry.is_saved_in(db) }

  var newest = List<Found>()
  for place, entry in reverse ledger.entries {
    if not access.is_involved(db, user, entry.drawing) { continue }
    for row in db.messages.all().under(entry.id).reversed() {
      id = row.key().1
      rank = newest.count(it => it.id > id)
      if rank == news_count { break }
      message = access.read_message(db, user, row.value()) else panic("the user is involved")
      if message.author_id == user.id { continue }
      newest.insert(rank, Found { id, message, place })
      newest.truncate(news_count)
    }
  }

  newest.map(it => {
    entry = ledger.entries[it.place]
    News { remark: Remark(db, entry.drawing, it.message), piece: Piece(db, entry) }
  })
}

// A player's own corner of a battle. What they have to acknowledge comes oldest first.
pub data Studio {
  to_acknowledge: Listing,
  characters: List<Card>,
  drawn: Listing,
  received: Listing,
  news: List<News>,
}

export query studio(
  user: User,
  db: State,
  battle_id: Text,
  to_acknowledge_page: Int = 1,
  drawn_page: Int = 1,
  received_page: Int = 1,
) -> Studio {
  ledger = Ledger(db, user, battle_id)
  cards = characters.cards_in_play(db, user, ledger, battle_id)
  Studio {
    to_acknowledge: listing(db, ledger, :oldest_first, to_acknowledge_page, it => {
      it.owner_id == user.id and it.status == :pending
    }),
    characters: cards.filter(card => card.relation == :own),
    drawn: listing(db, ledger, :newest_first, drawn_page, it => it.artist_id == user.id),
    received: listing(db, ledger, :newest_first, received_page, it => {
      it.owner_id == user.id and it.status != :pending
    }),
    news: latest_news(db, user, ledger),
  }
}

// An artist who has drawings that are pending or disputed.
pub data Unsettled { artist: Text, team: Team, backlog: Backlog }

pub Unsettled is fields.Fields

fn unsettled_by_artist(db: State, ledger: Ledger) -> List<Unsettled> {
  var found = Map<Text, Unsettled>()
  for entry in reverse ledger.entries {
    Drawing { artist_id, artist_team, status, .. } = entry.drawing
    if not status.is_unsettled() { continue }
    if not found.has(artist_id) {
      backlog = Backlog { artist_id, count: 0, newest_id: entry.id }
      found[artist_id] = Unsettled {
        artist: account.name_of(db, artist_id),
        team: artist_team,
        backlog,
      }
    }

    found[artist_id].backlog.count += 1
  }

  found.values()
}

// What the host has to settle, and what they could. The oldest come first.
pub data HostDesk {
  disputed: Listing,
  pending: Listing,
  artists: List<Unsettled>,
  news: List<News>,
}

export query host_desk(
  user: User,
  db: State,
  battle_id: Text,
  disputed_page: Int = 1,
  pending_page: Int = 1,
) -> HostDesk {
  _ = access.hosted_battle(db, user, battle_id)
  ledger = Ledger(db, user, battle_id)
  HostDesk {
    disputed: listing(db, ledger, :oldest_first, disputed_page, it => it.status == :disputed),
    pending: listing(db, ledger, :oldest_first, pending_page, it => it.status == :pending),
    artists: unsettled_by_artist(db, ledger),
    news: latest_news(db, user, ledger),
  }
}
