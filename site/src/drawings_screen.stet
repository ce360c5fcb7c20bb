// Every drawing in a battle, to search and sort.
import fields
import locale
import extra/data_table { DataTable, FilterOption }
import ../../share/artwork { Status }
import ../../src/gallery
import ../../src/pieces { Piece }
import ./battle_layout { BattleLayout }
import ./battle_parts { Who }
import ./drawing_parts { Points, StatusBadge, points_text }

// The table searches a row's fields, and not what's drawn. So where a cell has other words than the
// field that it's sorted by, they're here too.
data Row { piece: Piece, kind: Text, logged: Text, points: Text }

Row is fields.Fields

fn Row.new(piece: Piece) -> Row {
  logged = locale.date_time(piece.logged_at, date_style: :month_and_day)
  Row { piece, kind: piece.kind.label, logged, points: points_text(piece) }
}

view DrawingsScreen(battle_id: Text) at "/battles/{battle_id}/drawings" in BattleLayout {
  live pieces = await Server.gallery.in_battle(battle_id)
  live rows = @pieces.map(piece => Row(piece))
  live statuses = Status.all.map(status => FilterOption { value: status.name, label: status.label })
  live columns = [
    data_table.column("piece.character", "Character"),
    data_table.column("piece.owner", "Owner"),
    data_table.column("piece.artist", "Drawn by"),
    data_table.column("piece.kind", "Kind", also_shows: ["kind"]),
    data_table.column("piece.logged_at", "Logged", also_shows: ["logged"]),
    data_table.column("piece.status", "Status", options: @statuses),
    data_table.column("piece.points", "Points", cell_class: "card-top", also_shows: ["points"]),
  ]
  live table =
    data_table.table(@rows, row => row.piece.id, @columns, default_sort: "-piece.logged_at")

  <title>"Drawings"</title>
  <DataTable table={@table} label="Drawings" empty="Nothing has been drawn yet." cell={Cell}/>
}

view Cell(row: Row, field: Text) {
  live piece = row.piece

  match field {
    "piece.character" => <a
      class="row-link"
      href="/battles/{@piece.battle_id}/drawings/{@piece.id}"
    >
      {@piece.character}
    </a>
    "piece.owner" => <Who name={@piece.owner} team={@piece.owner_team}/>
    "piece.artist" => <Who name={@piece.artist} team={@piece.artist_team}/>
    "piece.kind" => "{row.kind}"
    "piece.logged_at" => "{row.logged}"
    "piece.status" => <StatusBadge status={@piece.status}/>
    else => <Points piece={@piece}/>
  }
}
