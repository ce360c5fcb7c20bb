// The battles, as everyone sees them.
import server/backend { Now, User }
import ../share/contest { Phase, Setup }
import ./access
import ./account
import ./rows { Battle }
import ./state { State }

pub data Summary { key id: Text, setup: Setup, host: Text, phase: Phase }
pub data Lobby { battles: List<Summary>, may_open: Bool }

fn summarize(db: State, now: Moment, id: Str, battle: Battle) -> Summary {
  Summary {
    id,
    setup: battle.setup,
    host: account.name_of(db, battle.host_id),
    phase: battle.phase(now),
  }
}

export query lobby(user: User, db: State, now: Now) -> Lobby {
  Lobby {
    battles: access.newest_battles(db, user).map(((id, battle)) => summarize(db, now, id, battle)),
    may_open: access.may_open_battles(user),
  }
}
