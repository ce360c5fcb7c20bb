// A battle's first screen.
import ../../share/contest { Team }
import ../../src/battles { Summary }
import ../../src/reservations
import ../../src/scoreboard
import ../../src/teams
import ./battle_layout { BattleLayout }
import ./battle_parts { Lead, Versus }
import ./drawing_parts { PieceList }
import ./layout { Empty }
import ./scoreboard_parts { HowPointsWork, Ranking, StillWaiting }

view ScoreboardScreen(battle_id: Text) at "/battles/{battle_id}" in BattleLayout {
  live battle = await Server.battles.one(battle_id)
  live board = await Server.scoreboard.of_battle(battle_id)
  live holds = await Server.reservations.standing(battle_id)

  <div class="panel"><Versus battle={@battle}/><Lead battle={@battle}/></div>
  if @battle.you.may_choose_team { <TeamChoice battle={@battle}/> }
  <div class="with-aside">
    <div class="panels">
      if not @battle.setup.theme.is_blank() {
        <div>
          <h2 class="eyebrow">"From the host"</h2><p class="prose">{@battle.setup.theme}</p>
        </div>
      }
      <StillWaiting battle={@battle} waiting={@board.waiting} holds={@holds}/>
      <Ranking battle_id={battle_id} illustrators={@board.ranking}/>
    </div>
    <aside class="panels">
      <div class="panel">
        <h2>"Fresh ink"</h2>
        <PieceList pieces={@board.latest}>
          <Empty title="A blank page">"The latest drawings will be listed here."</Empty>
        </PieceList>
      </div>
      <HowPointsWork/>
    </aside>
  </div>
}

view TeamChoice(battle: Summary) {
  <div class="card prompt">
    <hgroup>
      if battle.you.team is none {
        <h2>"Pick a side"</h2>
        <p>
          "You'll score by drawing the other team's characters."
          if smaller_team(battle) is some(team) {
            " {battle.setup.team_name(team)} could use you most."
          }
        </p>
      } else {
        <h2>"You're in"</h2>
        <p>"You can change your mind until you add a character or log a drawing."</p>
      }
    </hgroup>
    <div class="row">
      for team in Team.all if battle.you.team != team {
        name = battle.setup.team_name(team)
        <button
          class="team-{team.name}"
          class.filled={battle.you.team is none}
          on.click={await Server.teams.join(battle.id, team)}
        >
          if battle.you.team is none { "Join {name}" } else { "Switch to {name}" }
        </button>
      }
      if battle.you.team is not none {
        <button class="ghost" on.click={await Server.teams.leave(battle.id)}>"Leave"</button>
        <a class="button primary" href="/battles/{battle.id}/characters/new">"Add a character"</a>
      }
    </div>
  </div>
}

fn smaller_team(battle: Summary) -> Team? {
  if battle.red.players == battle.blue.players { return none }
  if battle.red.players < battle.blue.players { :red } else { :blue }
}
