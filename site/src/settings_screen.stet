// The host edits their battle here. They or an admin can hand it to another host.
import editing { Draft }
import router
import widgets/toasts
import ../../src/battles { Summary }
import ../../src/hosting { Successor }
import ./battle_layout { BattleLayout }
import ./battle_parts { SetupFields }

view SettingsScreen(battle_id: Text) at "/battles/{battle_id}/settings" in BattleLayout {
  live battle = await Server.battles.one(battle_id)
  live successors = await Server.hosting.successors(battle_id)

  <title>"Settings"</title>
  <div class="with-aside">
    if @battle.you.is_host { <SetupEditor battle={@battle}/> }
    <HandOverForm battle_id={battle_id} successors={@successors}/>
  </div>
}

view SetupEditor(battle: Summary) {
  var draft = Draft.of(battle.setup)

  <form
    class="card"
    edits={edit @draft}
    key={battle.id}
    on.submit={
      await Server.hosting.update(battle.id, form)
      toasts.show("Saved.", kind: :success)
    }
  >
    <SetupFields setup={edit @draft}/>
    <footer><button class="primary">"Save"</button></footer>
  </form>
}

view HandOverForm(battle_id: Text, successors: [Successor]) {
  <form
    class="card"
    on.submit={
      await Server.hosting.hand_over(battle_id, form)
      router.push("/battles/{battle_id}")
    }
  >
    <hgroup>
      <h2>"Hand it over"</h2>
      <p>"The new host takes over the disputes, and can read the messages."</p>
    </hgroup>
    if successors.is_empty() {
      <p class="muted">"There's no other host who isn't playing. An admin can add one."</p>
    } else {
      <label>
        "New host"
        <select name="host_id" required>
          <option value="">"Choose someone"</option>
          for host in successors { <option value={host.id}>{host.name}</option> }
        </select>
      </label>
      <footer><button>"Hand over"</button></footer>
    }
  </form>
}
