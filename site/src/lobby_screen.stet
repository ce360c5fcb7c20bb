// The first screen lists every battle. A host opens a new one from here.
import editing { Draft }
import icons { Icon }
import router
import ../../share/contest { Setup }
import ../../src/battles { Summary }
import ../../src/hosting
import ./battle_parts { Deadline, Lead, SetupFields, Versus, YourPart }
import ./layout { Empty, Shell }

view LobbyScreen(before: Text? = none) at "/" in Shell {
  live lobby = await Server.battles.lobby(before)

  <title>"Swap Battle"</title>
  <header>
    <hgroup>
      <h1>"Battles"</h1>
      <p>"Pick a side and draw the other team's characters. The neglected ones pay the most."</p>
    </hgroup>
    if @lobby.may_open {
      <a class="button primary" href="/new-battle"><Icon name={icons.plus}/>"Host a battle"</a>
    }
  </header>
  if @lobby.battles.is_empty() {
    <Empty title="No battles yet">"When a host opens one, you can join it here."</Empty>
  }
  <ul class="tiles large">
    for battle in @lobby.battles { <BattleCard battle={battle}/> }
  </ul>
  <div class="row">
    if before is not none { <a href="/">"Newest battles"</a> }
    if @lobby.older is some(older) { <a class="end" href="/?before={older}">"Older battles"</a> }
  </div>
}

view BattleCard(battle: Summary) {
  <li class="card stack tile">
    <div class="row spread">
      <h2><a class="tile-link" href="/battles/{battle.id}">{battle.setup.title}</a></h2>
      <div class="row">
        if battle.you.to_do > 0 {
          <span class="count">
            "{battle.you.to_do} to {if battle.you.is_host { "settle" } else { "acknowledge" }}"
          </span>
        }
        <YourPart battle={battle}/>
      </div>
    </div>
    <Versus battle={battle}/>
    <Lead battle={battle}/>
    <Deadline battle={battle}/>
  </li>
}

view NewBattleScreen() at "/new-battle" in Shell {
  var draft = Draft<Setup>.blank()

  <title>"Host a battle"</title>
  <hgroup>
    <h1>"Host a battle"</h1>
    <p>"You'll set the closing date and settle disagreements, so you won't be on a team."</p>
  </hgroup>
  <form
    class="card form-card"
    edits={edit @draft}
    key={1}
    on.submit={
      id = await Server.hosting.open(form)
      router.push("/battles/{id}")
    }
  >
    <SetupFields setup={edit @draft}/>
    <footer><button class="primary">"Open the battle"</button></footer>
  </form>
}
