// How each illustrator is doing, and who is still waiting for a drawing.
import fields
import server/backend { User }
import ../share/contest { Team }
import ./access
import ./account
import ./characters { Card }
import ./ledger { Ledger, Tally }
import ./paging { listing }
import ./pieces { Piece }
import ./rulebook
import ./state { State }

pub data Illustrator { key id: Text, name: Text, team: Team, tally: Tally }

pub Illustrator is fields.Fields

pub spec fn Illustrator.is_right(self, db: State, battle_id: Str) -> Bool {
  db.players.row((battle_id, @id))?.team == @team
    and @tally.is_right(rulebook.log_of(db, battle_id), @id)
}

pub data Waiting { owner: Illustrator, characters: List<Card> }
pub data Board { ranking: List<Illustrator>, waiting: List<Waiting>, latest: List<Piece> }

const latest_count = 5

spec fn ranks_everyone(db: State, battle_id: Str, ranking: [Illustrator]) -> Bool {
  has_every_player = every id: Text {
    if db.players.row((battle_id, id)) is not none {
      any it in ranking { it.id == id }
    }
  }

  is_in_order = every i in 1..ranking.size {
    ranking[i - 1].tally.points >= ranking[i].tally.points
  }

  has_every_player
    and ranking.all_distinct(it => it.id)
    and is_in_order
    and every it in ranking { it.is_right(db, battle_id) }
}

export query of_battle(user: User, db: State, battle_id: Text) -> Board {
  claim succeeds and ranks_everyone(db, battle_id, result.ranking)
  claim succeeds and every it in result.waiting { rulebook.is_waiting(db, battle_id, it.owner.id) }

  // Nobody who has been neglected is left off the list.
  claim succeeds and every id: Text {
    if rulebook.is_waiting(db, battle_id, id) {
      any it in result.waiting { it.owner.id == id }
    }
  }

  ledger = Ledger(db, user, battle_id)
  illustrators = access.players(db, user, battle_id).map(((id, player)) => {
    Illustrator { id, name: account.name_of(db, id), team: player.team, tally: ledger.tally(id) }
  })

  var latest = listing(db, ledger, :newest_first, 1, it => not it.status.is_dropped()).pieces
  latest.truncate(latest_count)
  Board {
    ranking: illustrators.sorted_by(it => -it.tally.points),
    waiting: still_waiting(illustrators, characters.cards_in_play(db, user, ledger, battle_id)),
    latest,
  }
}

// Those who have nothing on the way come first.
fn still_waiting(illustrators: [Illustrator], cards: [Card]) -> List<Waiting> {
  claim every it in result {
    illustrators.has(it.owner)
      and it.owner.tally.received == 0
      and any card in cards { card.owner_id == it.owner.id }
  }

  claim every person in illustrators {
    every card in cards {
      if person.tally.received == 0 and card.owner_id == person.id {
        any it in result { it.owner == person }
      }
    }
  }

  illustrators
    .filter(it => it.tally.received == 0)
    .sorted_by(it => it.tally.on_the_way)
    .map(owner => Waiting { owner, characters: cards.filter(card => card.owner_id == owner.id) })
    .filter(it => not it.characters.is_empty())
}
