// Goes around each of a battle's screens.
import icons { Icon }
import router
import ../../src/battles
import ./battle_parts { Deadline, YourPart }
import ./layout { Shell }

pub view BattleLayout(battle_id: Text, children: view()) at "/battles/{battle_id}" in Shell {
  live battle = await Server.battles.one(battle_id)

  <title>{@battle.setup.title}</title>
  <header>
    <hgroup><h1>{@battle.setup.title}</h1><Deadline battle={@battle}/></hgroup>
    <YourPart battle={@battle}/>
  </header>
  <nav class="sections" aria-label="This battle">
    <SectionLink href="/battles/{battle_id}" section="">
      <Icon name={icons.swords}/>"Scoreboard"
    </SectionLink>
    <SectionLink href="/battles/{battle_id}/characters" section="characters">
      <Icon name={icons.drama}/>"Characters"
    </SectionLink>
    <SectionLink href="/battles/{battle_id}/drawings" section="drawings">
      <Icon name={icons.images}/>"Drawings"
    </SectionLink>
    if @battle.you.team is not none {
      <SectionLink href="/battles/{battle_id}/studio" section="studio" count={@battle.you.to_do}>
        <Icon name={icons.palette}/>"Your studio"
      </SectionLink>
    }
    if @battle.you.is_host {
      <SectionLink href="/battles/{battle_id}/desk" section="desk" count={@battle.you.to_do}>
        <Icon name={icons.gavel}/>"Host's desk"
      </SectionLink>
    }
    if @battle.you.may_hand_over {
      <SectionLink href="/battles/{battle_id}/settings" section="settings">
        <Icon name={icons.settings}/>"Settings"
      </SectionLink>
    }
  </nav>
  children()
}

// `section` is what follows the battle's id in the addresses of this link's screens.
view SectionLink(section: Str, count: Int = 0, children: view(), ...a) {
  live is_current = (router.segments().get(2) else "") == section

  <a aria-current={if @is_current { "page" }} ...>
    children()
    if count > 0 { <span class="count">"{count}"</span> }
  </a>
}
