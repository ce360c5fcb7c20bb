// The screens that add a character and edit one.
import editing { Draft }
import form_state
import icons { Icon }
import router
import widgets/dialog
import ../../share/sheet { Sheet, max_colors }
import ../../src/characters
import ./battle_layout { BattleLayout }
import ./layout { Field, TextArea }
import ./character_parts { PaintDabs }

view NewCharacterScreen(battle_id: Text) at "/battles/{battle_id}/characters/new" in BattleLayout {
  live favorites = await Server.characters.favorites(battle_id)
  var draft = Draft<Sheet>.blank()

  action bring_back(favorite: Sheet) {
    skip if running

    is_a_favorite = @draft.value() is some(sheet) and @favorites.has(sheet)
    if form_state.is_dirty("new-character") and not is_a_favorite {
      question = "Replace what you've written with {favorite.name}?"
      if not await dialog.confirm(
        question,
        accept: "Replace it",
        decline: "Keep mine",
        is_destructive: true,
      ) {
        return
      }
    }

    @draft.set(favorite)
  }

  <title>"A new character"</title>
  <div class="with-aside">
    <form
      id="new-character"
      class="card"
      edits={edit @draft}
      key={battle_id}
      on.submit={
        id = await Server.characters.add(battle_id, form)
        router.push("/battles/{battle_id}/characters/{id}")
      }
    >
      <hgroup>
        <h2>"A new character"</h2>
        <p>"Words only. Seeing what others make of them is half the fun."</p>
      </hgroup>
      <SheetFields sheet={edit @draft}/>
      <footer><button class="primary">"Put them in play"</button></footer>
    </form>
    <aside class="panels">
      <Preview sheet={@draft}/>
      if not @favorites.is_empty() {
        <OldFavorites sheets={@favorites} on.pick={bring_back(value)}/>
      }
    </aside>
  </div>
}

view EditCharacterScreen(
  battle_id: Text,
  id: Text,
) at "/battles/{battle_id}/characters/{id}/edit" in BattleLayout {
  live character = await Server.characters.one(battle_id, id)
  var draft = Draft.of(@character.sheet)

  fn close() { router.push("/battles/{battle_id}/characters/{id}") }

  <title>"Edit {@character.sheet.name}"</title>
  <div class="with-aside">
    <form
      class="card"
      edits={edit @draft}
      key={id}
      on.submit={
        await Server.characters.update(id, form)
        close()
      }
    >
      <h2>"Edit {@character.sheet.name}"</h2>
      <SheetFields sheet={edit @draft}/>
      <footer>
        <button class="primary">"Save"</button>
        <button type="button" class="ghost" on.click={close()}>"Cancel"</button>
      </footer>
    </form>
    <Preview sheet={@draft}/>
  </div>
}

view SheetFields(edit sheet: Draft<Sheet>) {
  <Field label="Name" value={edit @sheet.name} required/>
  <Field
    label="In one line"
    value={edit @sheet.hook}
    placeholder="A retired sea witch who runs a laundromat"
    required
  />
  <TextArea
    label="Looks"
    value={edit @sheet.looks}
    placeholder="Their silhouette, their clothes, and the one detail that nobody should miss"
    required
  />
  <TextArea label="Personality (optional)" value={edit @sheet.personality}/>
  <TextArea label="Please avoid (optional)" value={edit @sheet.please_avoid}/>
  <fieldset>
    <legend>"Palette (optional)"</legend>
    <div class="row">
      for i, _ in @sheet.palette key i {
        <input type="color" aria-label="Color {i + 1}" value={edit @sheet.palette[i]}/>
      }
      if @sheet.palette.size < max_colors {
        <button type="button" on.click={@sheet.palette.add().set("#d9a441")}>
          <Icon name={icons.palette}/>"Add a color"
        </button>
      }
      if @sheet.palette.size > 0 {
        <button type="button" class="ghost" on.click={_ = @sheet.palette.pop()}>
          "Remove the last"
        </button>
      }
    </div>
  </fieldset>
}

view Preview(sheet: Draft<Sheet>) {
  <div class="wide-only">
    <h2 class="eyebrow">"How they'll be listed"</h2>
    <div class="card character">
      <PaintDabs palette={sheet.palette.value() else []}/>
      <h3>{sheet.name.value() else "Someone new"}</h3>
      <p>{sheet.hook.text()}</p>
    </div>
  </div>
}

view OldFavorites(sheets: [Sheet], on.pick: Sheet) {
  <div class="panel">
    <h2 class="eyebrow">"Or bring back an old favorite"</h2>
    <div class="row favorites">
      for sheet in sheets key sheet.name { <button on.click={on.pick(sheet)}>{sheet.name}</button> }
    </div>
  </div>
}
