// One character's reference sheet.
import calls
import icons { Icon }
import router
import widgets/dialog
import ../../src/battles
import ../../src/characters { Reference }
import ../../src/gallery
import ../../src/reservations
import ./battle_layout { BattleLayout }
import ./battle_parts { WhoLink }
import ./character_parts { Description, PaintDabs }
import ./drawing_parts { PiecePanel }
import ./layout { Empty }
import ./log_form { LogForm }
import ./reservation_parts { ReserveForm, ReservedNotice }

view CharacterScreen(
  battle_id: Text,
  id: Text,
  edit page: Int = 1,
) at "/battles/{battle_id}/characters/{id}" in BattleLayout {
  live battle = await Server.battles.one(battle_id)
  live character = await Server.characters.one(battle_id, id)
  live drawings = await Server.gallery.of_character(id, page: @page)
  live holds = await Server.reservations.standing(battle_id)
  live card = @character.card

  <title>{@card.name}</title>
  <div class="with-aside">
    <article class="card character reference">
      <PaintDabs palette={@card.palette}/>
      <hgroup><h2>{@card.name}</h2><p>{@card.hook}</p></hgroup>
      <div class="row">
        <WhoLink
          battle_id={@card.battle_id}
          id={@card.owner_id}
          name={@card.owner}
          team={@card.team}
        />
        if @character.is_retired { <span class="badge">"No longer in play"</span> }
        <Buttons character={@character}/>
      </div>
      <Description sheet={@character.sheet}/>
    </article>
    <aside class="panels">
      if @holds.first_where(it => it.owner_id == @card.owner_id) is some(hold) {
        <ReservedNotice hold={hold} card={@card}/>
      } else if @character.may_draw and @card.relation == :opponent {
        <ReserveForm card={@card}/>
      }
      if @character.may_draw {
        <LogForm card={@card}/>
      } else if @character.must_add_one_to_draw {
        <AddOne battle_id={battle_id} title="Describe a character first">
          "To log a drawing, even a gift, you need one of your own in play for others to draw."
        </AddOne>
      } else if @character.must_add_one_to_remove {
        <AddOne battle_id={battle_id} title="Your only character in play">
          "You've logged a drawing, so others need someone to draw for you. Add another before you remove this one."
        </AddOne>
      } else if @battle.you.team is none and @battle.you.may_choose_team {
        <a class="button primary" href="/battles/{battle_id}">"Join a team to draw them"</a>
      }
      <PiecePanel title="Drawn so far" listing={@drawings} page={edit @page}>
        <Empty title="Only words so far">"Nobody has drawn them yet."</Empty>
      </PiecePanel>
    </aside>
  </div>
}

view AddOne(battle_id: Text, title: Str, children: view()) {
  <div class="card prompt">
    <hgroup><h2>{title}</h2><p>children()</p></hgroup>
    <a class="button primary" href="/battles/{battle_id}/characters/new">"Describe a character"</a>
  </div>
}

view Buttons(character: Reference) {
  live card = character.card
  live decision = calls.deciding_on(character.sheet)

  action remove() {
    skip if running

    detail = "Nobody will be able to log a new drawing of them. Drawings that are already logged still count."
    if await dialog.confirm(
      "Remove {@card.name}?",
      detail: detail,
      accept: "Remove them",
      is_destructive: true,
    ) {
      await Server.characters.remove(@card.id, @decision.seen)
      router.replace("/battles/{@card.battle_id}/characters?team={@card.team.name}")
    }
  }

  <div class="row end">
    if character.may_edit {
      <a class="button small" href="/battles/{@card.battle_id}/characters/{@card.id}/edit">
        <Icon name={icons.pencil}/>"Edit"
      </a>
    }
    if character.may_remove {
      <button class="ghost small" on.click={remove()}>"Remove"</button>
    }
  </div>
}
