// Every character that's in play, to choose from.
import icons { Icon }
import text_search
import widgets/tabs
import ../../share/contest { Team }
import ../../src/battles
import ../../src/characters { Card }
import ../../src/reservations
import ./battle_layout { BattleLayout }
import ./character_parts { CharacterCards }
import ./layout { Empty }
import ./reservation_parts { by_owner }

view CharactersScreen(
  battle_id: Text,
  edit team: Team? = none,
  edit search: Text = "",
) at "/battles/{battle_id}/characters" in BattleLayout {
  live battle = await Server.battles.one(battle_id)
  live cards = await Server.characters.in_play(battle_id)
  live holds = await Server.reservations.standing(battle_id)
  live reserved = by_owner(@holds)

  // A player begins with the team that they score by drawing.
  live shown_team = @team else (@battle.you.team.map(own => own.rival()) else Team.red)
  live found = @cards.filter(card => matches(card, @search))
  live shown =
    @found.filter(card => card.team == @shown_team).sorted_by(card => @reserved.has(card.owner_id))

  <title>"Characters · {@battle.setup.title}"</title>
  <div class="row">
    <tabs.Tabs
      id="teams"
      aria-label="Teams"
      items={Team.all}
      selected={@shown_team}
      on.select={@team = value}
    >
      view label(side) {
        "{@battle.setup.team_name(side)} ({@found.count(card => card.team == side)})"
      }
    </tabs.Tabs>
    <input
      class="search end"
      type="search"
      aria-label="Search characters"
      placeholder="Search by name, idea or owner"
      value={edit @search}
    />
    if @battle.you.may_add_character {
      <a class="button" href="/battles/{battle_id}/characters/new">
        <Icon name={icons.plus}/>"Add a character"
      </a>
    }
  </div>
  <tabs.Panel id="teams">
    <CharacterCards cards={@shown} holds={@holds} is_open={@battle.phase == :open}/>
    if @shown.is_empty() and @search.is_blank() {
      <Empty title="No characters yet">"This team hasn't described any."</Empty>
    } else if @shown.is_empty() {
      <Empty title="Nobody matches">"Try another word, or the other team."</Empty>
    }
  </tabs.Panel>
}

fn matches(card: Card, search: Str) -> Bool {
  text_search.contains("{card.name} {card.hook} {card.owner}", search.trim())
}
