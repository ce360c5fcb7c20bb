// A player's own characters and drawings, and what's waiting for them.
import icons { Icon }
import ../../share/sheet { max_characters }
import ../../src/battles
import ../../src/desks
import ../../src/reservations
import ./battle_layout { BattleLayout }
import ./character_parts { CharacterCards }
import ./conversation { LatestNews }
import ./drawing_parts { PiecePanel }
import ./layout { Empty }
import ./reservation_parts { YourReservation }

view StudioScreen(
  battle_id: Text,
  edit to_acknowledge_page: Int = 1,
  edit drawn_page: Int = 1,
  edit received_page: Int = 1,
) at "/battles/{battle_id}/studio" in BattleLayout {
  live battle = await Server.battles.one(battle_id)
  live holds = await Server.reservations.standing(battle_id)
  live own = await Server.reservations.own(battle_id)
  live studio = await Server.desks.studio(
    battle_id,
    to_acknowledge_page: @to_acknowledge_page,
    drawn_page: @drawn_page,
    received_page: @received_page,
  )

  <title>"Your studio"</title>
  <div class="with-aside">
    <div class="panels">
      if @own is some(own) { <YourReservation key={own.hold.id} own={own}/> }
      if @studio.to_acknowledge.total > 0 {
        <PiecePanel
          id="to-acknowledge"
          title="For you to acknowledge"
          listing={@studio.to_acknowledge}
          page={edit @to_acknowledge_page}
        />
      }
      <div class="panel">
        <div class="row spread">
          <h2>
            "Your characters "
            <small class="muted">"{@studio.characters.size} of {max_characters}"</small>
          </h2>
          if @battle.you.may_add_character {
            <a class="button primary" href="/battles/{battle_id}/characters/new">
              <Icon name={icons.plus}/>"Add a character"
            </a>
          }
        </div>
        <CharacterCards cards={@studio.characters} holds={@holds} is_open={@battle.phase == :open}/>
        if @studio.characters.is_empty() {
          <Empty title="None in play">
            "Without one, you can't log a drawing and nobody can draw for you."
          </Empty>
        }
      </div>
      <PiecePanel id="drawn" title="Drawn by you" listing={@studio.drawn} page={edit @drawn_page}>
        <Empty title="Nothing yet">
          <a href="/battles/{battle_id}/characters">"Find a character to draw"</a>
        </Empty>
      </PiecePanel>
      if @studio.received.total > 0 {
        <PiecePanel
          id="received"
          title="Drawn for you"
          listing={@studio.received}
          page={edit @received_page}
        />
      }
    </div>
    <LatestNews news={@studio.news}/>
  </div>
}
