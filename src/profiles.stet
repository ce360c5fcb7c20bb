// Illustrators' profiles, so that someone who likes a drawing can find its artist's other work.
import calls { Edit }
import server/backend { User }
import ../share/profile { Profile }
import ./account
import ./characters { Card }
import ./ledger { Ledger }
import ./paging { Listing, listing }
import ./rows { SavedProfile }
import ./scoreboard { Illustrator }
import ./state { State }

fn saved_for(db: State, user_id: Str) -> SavedProfile {
  db.profiles.get(user_id) else SavedProfile {}
}

export query mine(user: User, db: State) -> Profile { saved_for(db, user.id).shown }

export mutation update(user: User, edit db: State, change: Edit<Profile>) -> Profile {
  var saved = saved_for(db, user.id)
  saved.shown = change.over(saved.shown)
  db.profiles.put(user.id, saved)
  saved.shown
}

export query wants_mail(user: User, db: State) -> Bool { saved_for(db, user.id).wants_mail }

export mutation set_wants_mail(user: User, edit db: State, is_wanted: Bool) {
  db.profiles.put(user.id, SavedProfile { ..saved_for(db, user.id), wants_mail: is_wanted })
}

// Someone's profile, with what they've done in one battle.
pub data Portrait { person: Illustrator, profile: Profile, characters: List<Card>, drawn: Listing }

export query of_player(
  user: User,
  db: State,
  battle_id: Text,
  id: Text,
  page: Int = 1,
) -> Portrait {
  claim if succeeds {
    result.person.id == id and result.person.is_right(db, battle_id)
  }

  team = db.team_of(battle_id, id) else fail calls.not_found("They aren't in this battle.")
  ledger = Ledger(db, user, battle_id)
  cards = characters.cards_in_play(db, user, ledger, battle_id)
  Portrait {
    person: Illustrator { id, name: account.name_of(db, id), team, tally: ledger.tally(id) },
    profile: saved_for(db, id).shown,
    characters: cards.filter(card => card.owner_id == id),
    drawn: listing(db, ledger, :newest_first, page, it => it.artist_id == id),
  }
}
