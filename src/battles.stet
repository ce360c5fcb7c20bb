// The battles, as everyone sees them.
import server/backend { Now, User }
import ../share/contest { Phase, Setup, Team, hours_left }
import ./access
import ./account
import ./ledger { Ledger }
import ./rows { Battle }
import ./rulebook
import ./state { State }

pub data Side { players: Int, points: Int }

// The user's own part in a battle. `to_do` is how many drawings are waiting for their decision.
pub data You {
  team: Team?,
  is_host: Bool,
  to_do: Int,
  may_choose_team: Bool,
  may_add_character: Bool,
  may_hand_over: Bool,
}

pub data Summary {
  key id: Text,
  setup: Setup,
  host: Text,
  phase: Phase,
  hours_left: Int?,
  red: Side,
  blue: Side,
  you: You,
}

spec fn Summary.has_right_totals(self, db: State) -> Bool {
  log = rulebook.log_of(db, @id)
  @red.points == rulebook.total_of(log, :red) and @blue.points == rulebook.total_of(log, :blue)
}

// `older` is what to pass as `before` for the next page, if there is one.
pub data Lobby { battles: List<Summary>, older: Text?, may_open: Bool }

// Each battle that's listed has its score worked out afresh.
const battles_per_page = 7

fn your_part(db: State, user: User, now: Moment, id: Str, ledger: Ledger) -> You {
  You {
    team: db.team_of(id, user.id),
    is_host: db.is_host(id, user.id),
    to_do: ledger.entries.count(entry => access.is_their_turn(db, user, entry.drawing)),
    may_choose_team: access.team_choice_refusal(db, user, now, id) is none,
    may_add_character: access.new_character_refusal(db, user, now, id) is none,
    may_hand_over: access.hand_over_refusal(user, access.battle(db, user, id)) is none,
  }
}

fn summarize(db: State, user: User, now: Moment, id: Str, battle: Battle) -> Summary {
  claim if succeeds { result.id == id and result.has_right_totals(db) }

  teams = access.players(db, user, id).map(((_, player)) => player.team)
  ledger = Ledger(db, user, id)
  Summary {
    id,
    setup: battle.setup,
    host: account.name_of(db, battle.host_id),
    phase: battle.phase(now),
    hours_left: hours_left(battle.setup.closes_at, now),
    red: Side { players: teams.count(team => team == :red), points: ledger.team_points(:red) },
    blue: Side { players: teams.count(team => team == :blue), points: ledger.team_points(:blue) },
    you: your_part(db, user, now, id, ledger),
  }
}

export query lobby(user: User, db: State, now: Now, before: Text? = none) -> Lobby {
  claim if succeeds {
    every battle in result.battles { battle.has_right_totals(db) }
  }

  page = access.newest_battles(db, user, before else "", battles_per_page)
  Lobby {
    battles: page.items.map(((id, battle)) => summarize(db, user, now, id, battle)),
    older: page.next,
    may_open: access.may_open_battles(user),
  }
}

export query one(user: User, db: State, now: Now, id: Text) -> Summary {
  claim if succeeds { result.id == id and result.has_right_totals(db) }

  summarize(db, user, now, id, access.battle(db, user, id))
}
