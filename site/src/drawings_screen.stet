// Every drawing in a battle, to search and sort.
import locale
import extra/data_table { DataTable, FilterOption }
import ../../share/artwork { Status }
import ../../src/gallery { Piece }
import ./battle_layout { BattleLayout }
import ./battle_parts { Who }
import ./drawing_parts { Points, StatusBadge }

view DrawingsScreen(battle_id: Text) at "/battles/{battle_id}/drawings" in BattleLayout {
  live pieces = await Server.gallery.in_battle(battle_id)
  live statuses = Status.all.map(status => FilterOption { value: status.name, label: status.label })
  live columns = [
    data_table.column("character", "Character"),
    data_table.column("owner", "Owner"),
    data_table.column("artist", "Drawn by"),
    data_table.column("kind", "Kind"),
    data_table.column("logged_at", "Logged"),
    data_table.column("status", "Status", options: @statuses),
    data_table.column("points", "Points", cell_class: "card-top"),
  ]
  live table = data_table.table(@pieces, piece => piece.id, @columns, default_sort: "-logged_at")

  <title>"Drawings"</title>
  <DataTable table={@table} label="Drawings" empty="Nothing has been drawn yet." cell={Cell}/>
}

view Cell(piece: Piece, field: Text) {
  match field {
    "character" => <a class="row-link" href="/battles/{piece.battle_id}/drawings/{piece.id}">
      {piece.character}
    </a>
    "owner" => <Who name={piece.owner} team={piece.owner_team}/>
    "artist" => <Who name={piece.artist} team={piece.artist_team}/>
    "kind" => "{piece.kind.label}"
    "logged_at" => "{locale.date_time(piece.logged_at, date_style: :month_and_day)}"
    "status" => <StatusBadge status={piece.status}/>
    else => <Points piece={piece}/>
  }
}
