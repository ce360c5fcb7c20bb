// How each illustrator is doing, and who is still waiting for a drawing.
import fields
import server/backend { User }
import ../share/contest { Team }
import ./access
import ./account
import ./characters { Card }
import ./gallery { Piece }
import ./ledger { Ledger, Tally }
import ./state { State }

pub data Illustrator { key id: Text, name: Text, team: Team, tally: Tally }

pub Illustrator is fields.Fields

pub data Waiting { owner: Illustrator, characters: List<Card> }
pub data Board { ranking: List<Illustrator>, waiting: List<Waiting>, latest: List<Piece> }

const latest_count = 5

export query of_battle(user: User, db: State, battle_id: Text) -> Board {
  ledger = Ledger(db, user, battle_id)
  illustrators = access.players(db, user, battle_id).map(((id, player)) => {
    Illustrator { id, name: account.name_of(db, id), team: player.team, tally: ledger.tally(id) }
  })

  var latest = gallery.newest_pieces(db, ledger, drawing => not drawing.status.is_dropped())
  latest.truncate(latest_count)
  Board {
    ranking: illustrators.sorted_by(it => -it.tally.points),
    waiting: still_waiting(illustrators, characters.cards_in_play(db, user, ledger, battle_id)),
    latest,
  }
}

// Those who have nothing on the way come first.
fn still_waiting(illustrators: [Illustrator], cards: [Card]) -> List<Waiting> {
  illustrators
    .filter(it => it.tally.received == 0)
    .sorted_by(it => it.tally.on_the_way)
    .map(owner => Waiting { owner, characters: cards.filter(card => card.owner_id == owner.id) })
    .filter(it => not it.characters.is_empty())
}
