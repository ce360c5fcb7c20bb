// The reservations that stand, on the host's desk.
import locale
import extra/data_table
import widgets/dialog
import ../../src/reservations { Hold }
import ./battle_parts { TimeLeft, WhoLink }

pub view ReservationTable(holds: List<Hold>) {
  live columns = [
    data_table.column("artist", "Artist", cell_class: "wrap"),
    data_table.column("character", "Character", cell_class: "wrap"),
    data_table.column("ends_at", "Ends"),
    data_table.actions_column("Ruling", width: 100),
  ]
  live table = data_table.table(holds, it => it.id, @columns, default_sort: "ends_at")

  action end(hold: Hold) {
    skip if running

    question = "End {hold.artist}'s reservation of {hold.character}?"
    detail = "Others will be able to log a drawing for {hold.owner}. {hold.artist} still can too, but can't reserve for them again for 24 hours."
    if await dialog.confirm(
      question,
      detail: detail,
      accept: "End the reservation",
      is_destructive: true,
    ) {
      await Server.reservations.end(hold.id)
    }
  }

  <div class="panel reservations">
    <h2>"Reservations"</h2>
    <data_table.Table table={@table} label="Reservations" empty="Nothing is reserved.">
      view cell(hold, field) {
        match field {
          "artist" => <WhoLink
            battle_id={hold.battle_id}
            id={hold.artist_id}
            name={hold.artist}
            team={hold.artist_team}
          />
          "character" => <div>
            <a href="/battles/{hold.battle_id}/characters/{hold.character_id}">{hold.character}</a>
            <small class="muted">"for {hold.owner}"</small>
          </div>
          "ends_at" => <div>
            <span><TimeLeft until={hold.ends_at} hours={hold.hours_left}/></span>
            <small class="muted">{locale.date_time(hold.ends_at)}</small>
          </div>
          else => <button class="small" aria-label="End it for {hold.artist}" on.click={end(hold)}>
            "End it"
          </button>
        }
      }
    </data_table.Table>
    if @table.page_count > 1 { <data_table.Footer table={@table}/> }
  </div>
}
