// The host's desk, where they settle disputes and bring the battle to an end.
import calls
import router
import widgets/dialog
import ../../src/battles { Summary }
import ../../src/desks
import ../../src/hosting { Totals }
import ../../src/reservations
import ./backlogs { Backlogs }
import ./battle_layout { BattleLayout }
import ./conversation { LatestNews }
import ./drawing_parts { PiecePanel }
import ./layout { Empty }
import ./reservation_table { ReservationTable }

view HostScreen(
  battle_id: Text,
  edit disputed_page: Int = 1,
  edit pending_page: Int = 1,
) at "/battles/{battle_id}/desk" in BattleLayout {
  live battle = await Server.battles.one(battle_id)
  live holds = await Server.reservations.standing(battle_id)
  live desk = await Server.desks.host_desk(
    battle_id,
    disputed_page: @disputed_page,
    pending_page: @pending_page,
  )

  <title>"Host's desk"</title>
  match @battle.phase {
    :open => <CloseEarly battle_id={battle_id}/>
    :closed => <Announce battle={@battle} unsettled={@desk.disputed.total + @desk.pending.total}/>
    :decided => <p class="alert success">"The result is out. Thank you for hosting."</p>
  }
  <div class="with-aside">
    <div class="panels">
      <PiecePanel
        id="disputed"
        title="Disputes to settle"
        listing={@desk.disputed}
        page={edit @disputed_page}
      >
        <Empty title="No disagreements">"A drawing comes here if its owner disputes it."</Empty>
      </PiecePanel>
      if @battle.phase == :open { <ReservationTable holds={@holds}/> }
      <PiecePanel
        id="pending"
        title="Waiting for an owner"
        listing={@desk.pending}
        page={edit @pending_page}
      >
        <Empty title="Nothing is pending">
          "If an owner is slow, you can acknowledge for them."
        </Empty>
      </PiecePanel>
    </div>
    <div class="panels">
      if not @desk.artists.is_empty() {
        <Backlogs battle_id={battle_id} artists={@desk.artists}/>
      }
      <LatestNews news={@desk.news}/>
    </div>
  </div>
}

view CloseEarly(battle_id: Text) {
  action close() {
    skip if running

    detail = "Nobody will be able to log a drawing, unless you set a later closing date."
    if await dialog.confirm("Close the battle now?", detail: detail, accept: "Close it") {
      await Server.hosting.close_now(battle_id)
    }
  }

  <div class="card prompt">
    <hgroup>
      <h2>"The battle is on"</h2>
      <p>"Once it closes, you'll settle what's left and announce the result."</p>
    </hgroup>
    <button on.click={close()}>"Close early"</button>
  </div>
}

view Announce(battle: Summary, unsettled: Int) {
  action announce() {
    skip if running

    totals = Totals { red: battle.red.points, blue: battle.blue.points }
    score = "{battle.setup.red_name} {totals.red}, {battle.setup.blue_name} {totals.blue}"
    if await dialog.confirm(
      "Make it final?",
      detail: "{score}. This can't be undone.",
      accept: "Make it final",
    ) {
      // allow(unchecked-edit): these are the totals that the question has just shown.
      await Server.hosting.announce(battle.id, calls.Seen.of(totals))
      router.push("/battles/{battle.id}")
    }
  }

  <div class="card prompt">
    <hgroup>
      <h2>"Time's up"</h2>
      <p>
        if unsettled > 0 {
          "Settle {unsettled.with_noun("more drawing", "more drawings")} first."
        } else {
          "Every drawing is settled."
        }
      </p>
    </hgroup>
    <button class="primary" disabled={unsettled > 0} on.click={announce()}>
      "Announce the result"
    </button>
  </div>
}
