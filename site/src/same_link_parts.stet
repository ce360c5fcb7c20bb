// What a drawing's screen says if its link has been logged more than once.
import locale
import ../../src/pieces { Piece }
import ../../src/same_link { SameLink }
import ./drawing_parts { PieceSummary, StatusBadge }

pub view SameLinkPanel(same_link: SameLink) {
  if not same_link.pieces.is_empty() {
    <div id="same-link" class="panel">
      <h2>"Same link"</h2>
      <ul class="pieces">
        for piece in same_link.pieces {
          <li class="tile">
            <PieceSummary piece={piece}>
              "{piece.kind.label} · {locale.date_time(piece.logged_at)}"
            </PieceSummary>
            <StatusBadge status={piece.status}/>
          </li>
        }
      </ul>
      if same_link.more > 0 {
        <p class="muted">"and {same_link.more.with_commas()} more"</p>
      }
    </div>
  }
}

pub view LoggedFirst(piece: Piece, sees_all: Bool) {
  live first = "{piece.artist} logged this link first, on {locale.date_time(piece.logged_at)}."

  <p id="logged-first" class="alert warning">
    if sees_all {
      {@first}
    } else {
      "Of the drawings that you can see, {@first}"
      " The host can also see any that were withdrawn or turned down."
    }
  </p>
}
