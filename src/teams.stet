// Joining a team, and leaving it.
import server/backend { Now, User }
import ../share/contest { Team }
import ./access
import ./rows { Player }
import ./state { State }

// This also moves someone to the other team.
export mutation join(user: User, edit db: State, now: Now, battle_id: Text, team: Team) {
  if db.team_of(battle_id, user.id) == team { return }
  access.check_may_choose_team(db, user, now, battle_id)
  db.players.put((battle_id, user.id), Player { team })
}

export mutation leave(user: User, edit db: State, now: Now, battle_id: Text) {
  access.check_may_choose_team(db, user, now, battle_id)
  db.players.remove((battle_id, user.id))
}
