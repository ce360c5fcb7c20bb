// The pieces of a drawing that several screens show.
import icons { Icon }
import extra/data_table/pagination { Pagination }
import widgets/relative_time { RelativeTime }
import ../../share/artwork { Status }
import ../../src/paging { Listing }
import ../../src/pieces { Piece }

// The children are drawn if there are no pieces.
pub view PiecePanel(title: Str, listing: Listing, edit page: Int, children: view(), ...div) {
  <div class="panel" ...>
    <h2>{title}</h2>
    if listing.page_count > 1 {
      <Pagination
        label="Pages of {title}"
        page={listing.page}
        page_count={listing.page_count}
        on.change={@page = value}
      />
    }
    <PieceList pieces={listing.pieces}>children()</PieceList>
  </div>
}

pub view PieceList(pieces: [Piece], children: view()) {
  <ul class="pieces">
    for piece in pieces { <PieceRow piece={piece}/> }
  </ul>
  if pieces.is_empty() { children() }
}

view PieceRow(piece: Piece) {
  <li class="tile">
    <PieceSummary piece={piece}>
      "{piece.kind.label} for {piece.owner} · "
      <RelativeTime at={piece.logged_at} is_past={true}/>
    </PieceSummary>
    if piece.status == :acknowledged {
      <Points piece={piece}/>
    } else {
      <StatusBadge status={piece.status}/>
    }
  </li>
}

// Begins a tile, which then leads to the drawing. The children go in small print.
pub view PieceSummary(piece: Piece, children: view()) {
  <span class="medium tinted team-{piece.artist_team.name}">
    <Icon name={if piece.kind == :sketch { icons.pencil } else { icons.brush }}/>
  </span>
  <div>
    <a class="tile-link" href="/battles/{piece.battle_id}/drawings/{piece.id}">
      "{piece.character}, by {piece.artist}"
    </a>
    <small>children()</small>
  </div>
}

pub view Points(piece: Piece) {
  if piece.points > 0 {
    <strong class="points team-{piece.artist_team.name}">{points_text(piece)}</strong>
  } else {
    <span class="muted">{points_text(piece)}</span>
  }
}

pub fn points_text(piece: Piece) -> Text {
  if piece.is_gift { "Gift" } else if piece.points > 0 { "+{piece.points}" } else { "–" }
}

pub view StatusBadge(status: Status) { <span class="badge {tone(status)}">{status.label}</span> }

table tone(status: Status) -> Literal {
  :pending                   => "warning"
  :disputed                  => "danger"
  :acknowledged              => "success"
  :turned_down or :withdrawn => "muted"
}
