// The pieces of a reservation that several screens draw.
import icons { Icon }
import locale
import widgets/dialog
import ../../share/artwork { Kind }
import ../../src/characters { Card }
import ../../src/reservations { Hold, Own }
import ./battle_parts { TimeLeft, WhoLink }
import ./log_form { PriceNote, price }

pub fn by_owner(holds: [Hold]) -> Map<Text, Hold> { Map.of(holds, it => (it.owner_id, it)) }

// Who holds a reservation, and until when.
pub view HeldBy(hold: Hold) {
  <WhoLink
    battle_id={hold.battle_id}
    id={hold.artist_id}
    name={hold.artist}
    team={hold.artist_team}
  />
  " has reserved {hold.character} " <Until hold={hold}/>
}

view Until(hold: Hold) {
  "until {locale.date_time(hold.ends_at)}. That ends "
  <TimeLeft until={hold.ends_at} hours={hold.hours_left}/> "."
}

// For the screen of any of the reserved owner's characters.
pub view ReservedNotice(hold: Hold, card: Card) {
  <div id="reserved" class="card panel">
    <h2>"Reserved"</h2>
    <p><HeldBy hold={hold}/></p>
    <p class="muted">
      if hold.is_yours {
        "Logging any of {hold.owner}'s characters ends it."
      } else if card.relation == :own and card.id == hold.character_id {
        "They're drawing from this sheet, so you can't edit or remove {card.name} until then."
      } else {
        "Until then, no other opponent can log a drawing for {hold.owner}."
      }
    </p>
  </div>
}

pub view ReserveForm(card: Card) {
  <form id="reserve" class="card" on.submit={_ = await Server.reservations.reserve(card.id)}>
    <hgroup>
      <h2>"Taking your time?"</h2>
      <p>
        "Reserve {card.name} for up to 72 hours, and no teammate of yours can log a drawing for {card.owner} meanwhile."
      </p>
    </hgroup>
    <button><Icon name={icons.bookmark}/>"I'm drawing this"</button>
  </form>
}

pub view YourReservation(own: Own) {
  live hold = own.hold

  action give_up() {
    skip if running

    detail = "You won't be able to reserve any of {@hold.owner}'s characters for 24 hours, but can still log a drawing while they're free."
    if await dialog.confirm(
      "Give up {@hold.character}?",
      detail: detail,
      accept: "Give up",
      decline: "Keep it",
      is_destructive: true,
    ) {
      await Server.reservations.end(@hold.id)
    }
  }

  <div id="your-reservation" class="card panel">
    <h2>"Your reservation"</h2>
    <p>"You've reserved {@hold.character} " <Until hold={@hold}/></p>
    <dl class="stats">
      for kind in Kind.all.reversed() {
        <div><dt>{kind.label}</dt><dd>{price(own.card, kind)}</dd></div>
      }
    </dl>
    <PriceNote card={own.card}/>
    <div class="row">
      <a class="button primary" href="/battles/{@hold.battle_id}/characters/{@hold.character_id}">
        "Log your drawing"
      </a>
      <button class="ghost" on.click={give_up()}>"Give it up"</button>
    </div>
  </div>
}
