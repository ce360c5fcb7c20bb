// A button for each thing that the user may do with a drawing. Each asks before it does it.
import calls
import widgets/dialog
import ../../share/artwork { Decision }
import ../../src/decisions { Standing }
import ../../src/pieces { Piece }
import ./layout { TextArea }

pub view DecisionButtons(piece: Piece, offered: [Decision]) {
  live standing =
    calls.deciding_on(Standing { id: piece.id, kind: piece.kind, status: piece.status })
  var asking: Decision? = none

  if not offered.is_empty() {
    <div class="row decisions">
      for decision in offered {
        <button class.primary={decision == :acknowledge} on.click={@asking = decision}>
          {label(piece, decision)}
        </button>
      }
    </div>
  }
  if @asking is some(decision) {
    <dialog.Dialog aria-label="Are you sure?" on.close={@asking = none}>
      <form
        on.submit={
          await Server.decisions.decide(@standing.seen, decision, form)
          if @asking == decision { @asking = none }
        }
      >
        <hgroup><h2>"{label(piece, decision)}?"</h2><p>{consequence(decision)}</p></hgroup>
        <TextArea
          label={if decision.needs_reason() { "Why?" } else { "Add a note (optional)" }}
          name="note"
        />
        <footer>
          <button class="primary">"Confirm"</button>
          <button type="button" class="ghost" on.click={@asking = none}>"Cancel"</button>
        </footer>
      </form>
    </dialog.Dialog>
  }
}

fn label(piece: Piece, decision: Decision) -> Text {
  match decision {
    :acknowledge => "Acknowledge it"
    :reclassify => "Count it as a {piece.kind.other().label.lower_ascii()}"
    :dispute => "Dispute it"
    :turn_down => "Turn it down"
    :withdraw => "Withdraw it"
  }
}

table consequence(decision: Decision) -> Str {
  :acknowledge => "It will stand as it was logged. Only the host can change that."
  :reclassify  => "It will be acknowledged as that kind, and keep its place in the order."
  :dispute     => "The host will be asked to settle it. It earns nothing meanwhile."
  :turn_down   => "It will earn nothing, and be hidden from the other players."
  :withdraw    => "This can't be undone. You can log it again, but it loses its place in the order."
}
