// One illustrator's profile, characters and drawings.
import avatar { Avatar }
import ../../share/links { site_of }
import ../../src/battles
import ../../src/profiles
import ../../src/reservations
import ./battle_layout { BattleLayout }
import ./character_parts { CharacterCards }
import ./drawing_parts { PiecePanel }
import ./layout { Empty, OutsideLink }

view IllustratorScreen(
  battle_id: Text,
  id: Text,
  edit page: Int = 1,
) at "/battles/{battle_id}/illustrators/{id}" in BattleLayout {
  live battle = await Server.battles.one(battle_id)
  live portrait = await Server.profiles.of_player(battle_id, id, page: @page)
  live holds = await Server.reservations.standing(battle_id)
  live person = @portrait.person
  live profile = @portrait.profile

  <title>{@person.name}</title>
  <div class="with-aside">
    <div class="panels">
      <div class="card panel">
        <div class="row">
          <Avatar name={@person.name}/>
          <h2>{@person.name}</h2>
          <span class="badge tinted team-{@person.team.name}">
            {@battle.setup.team_name(@person.team)}
          </span>
          if @profile.takes_commissions {
            <span class="badge success">"Open for commissions"</span>
          }
        </div>
        if not @profile.about.is_blank() { <p class="prose">{@profile.about}</p> }
        if @profile.portfolio is some(link) {
          <p>
            <OutsideLink link={link}>"Portfolio on {site_of(link) else "the web"} "</OutsideLink>
          </p>
        }
        <dl class="stats">
          <div><dt>"Points"</dt><dd>"{@person.tally.points}"</dd></div>
          <div><dt>"Drew"</dt><dd>"{@person.tally.drawn}"</dd></div>
          <div><dt>"Received"</dt><dd>"{@person.tally.received}"</dd></div>
        </dl>
      </div>
      <CharacterCards cards={@portrait.characters} holds={@holds} is_open={@battle.phase == :open}/>
    </div>
    <PiecePanel title="Their drawings" listing={@portrait.drawn} page={edit @page}>
      <Empty title="Still sharpening pencils">"They haven't logged a drawing yet."</Empty>
    </PiecePanel>
  </div>
}
