// A player's own characters and drawings, and what's waiting for them.
import icons { Icon }
import ../../share/sheet { max_characters }
import ../../src/battles
import ../../src/desks
import ./battle_layout { BattleLayout }
import ./character_parts { CharacterCards }
import ./conversation { LatestNews }
import ./drawing_parts { PiecePanel }
import ./layout { Empty }

view StudioScreen(battle_id: Text) at "/battles/{battle_id}/studio" in BattleLayout {
  live battle = await Server.battles.one(battle_id)
  live studio = await Server.desks.studio(battle_id)

  <title>"Your studio"</title>
  <div class="with-aside">
    <div class="panels">
      if not @studio.to_acknowledge.is_empty() {
        <PiecePanel
          id="to-acknowledge"
          title="For you to acknowledge"
          pieces={@studio.to_acknowledge}
        />
      }
      <div class="panel">
        <div class="row spread">
          <h2>
            "Your characters "
            <small class="muted">"{@studio.characters.size} of {max_characters}"</small>
          </h2>
          if @battle.you.may_add_character {
            <a class="button primary" href="/battles/{battle_id}/characters/new">
              <Icon name={icons.plus}/>"Add a character"
            </a>
          }
        </div>
        <CharacterCards cards={@studio.characters} is_open={@battle.phase == :open}/>
        if @studio.characters.is_empty() {
          <Empty title="None in play">
            "Without one, you can't log a drawing and nobody can draw for you."
          </Empty>
        }
      </div>
      <PiecePanel id="drawn" title="Drawn by you" pieces={@studio.drawn}>
        <Empty title="Nothing yet">
          <a href="/battles/{battle_id}/characters">"Find a character to draw"</a>
        </Empty>
      </PiecePanel>
      if not @studio.received.is_empty() {
        <PiecePanel id="received" title="Drawn for you" pieces={@studio.received}/>
      }
    </div>
    <LatestNews news={@studio.news}/>
  </div>
}
