// The artists who have unsettled drawings. The host can turn down all of one artist's at once.
import calls
import extra/data_table
import widgets/dialog
import ../../src/decisions
import ../../src/desks { Unsettled }
import ./battle_parts { WhoLink }
import ./layout { TextArea }

pub view Backlogs(battle_id: Text, artists: List<Unsettled>) {
  live columns = [
    data_table.column("artist", "Artist", cell_class: "wrap"),
    data_table.column("backlog.count", "Unsettled"),
    data_table.actions_column("Ruling", width: 130),
  ]
  live table =
    data_table.table(artists, it => it.backlog.artist_id, @columns, default_sort: "-backlog.count")
  var asking_about: Unsettled? = none

  <div class="panel backlogs">
    <h2>"By artist"</h2>
    <data_table.Table table={@table} label="Unsettled drawings by artist" cards={false}>
      view cell(row, field) {
        match field {
          "artist" => <WhoLink
            battle_id={battle_id}
            id={row.backlog.artist_id}
            name={row.artist}
            team={row.team}
          />
          "backlog.count" => "{row.backlog.count.with_commas()}"
          else => <button
            class="small"
            aria-label="Turn down all by {row.artist}"
            on.click={@asking_about = row}
          >
            "Turn down all"
          </button>
        }
      }
    </data_table.Table>
    if @table.page_count > 1 { <data_table.Footer table={@table}/> }
  </div>
  if @asking_about is some(clicked) {
    // The question follows the count, since the artist may still be logging.
    latest = artists.first_where(it => it.backlog.artist_id == clicked.backlog.artist_id)
    <Question
      battle_id={battle_id}
      unsettled={latest else clicked}
      on.close={@asking_about = none}
    />
  }
}

view Question(battle_id: Text, unsettled: Unsettled, on.close) {
  live decision = calls.deciding_on(unsettled.backlog)
  live drawings = unsettled.backlog.count.with_noun("drawing", "drawings")

  <dialog.Dialog aria-label="Are you sure?" on.close={on.close()}>
    <form
      on.submit={
        await Server.decisions.turn_down_all(battle_id, @decision.seen, form)
        await on.close()
      }
    >
      <hgroup>
        <h2>"Turn down {@drawings} by {unsettled.artist}?"</h2>
        <p>
          "That's all of theirs that are pending or disputed. Acknowledged ones stay, and you can reverse each ruling on its drawing's screen."
        </p>
      </hgroup>
      <TextArea label="Why?" name="note"/>
      <footer>
        <button class="primary">"Confirm"</button>
        <button type="button" class="ghost" on.click={on.close()}>"Cancel"</button>
      </footer>
    </form>
  </dialog.Dialog>
}
