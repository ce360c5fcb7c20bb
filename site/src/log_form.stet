// The form that logs a drawing of a character.
import widgets/toasts
import ../../share/artwork { Kind }
import ../../share/points { steps, value_of }
import ../../src/characters { Card }
import ../../src/drawings
import ./layout { Field, LinkField }

pub view LogForm(card: Card) {
  live is_gift = card.relation == :teammate

  <form
    class="card"
    on.submit={
      _ = await Server.drawings.log(card.id, form)
      form.reset()
      toasts.show("Logged. It's over to {card.owner} to acknowledge it.", kind: :success)
    }
  >
    <hgroup>
      <h2>"Log a drawing"</h2><p>"Post it wherever you share your work, and link to it here."</p>
    </hgroup>
    if @is_gift {
      <p class="alert warning">
        "{card.owner} is on your team, so this is a gift and earns no points."
      </p>
    }
    <fieldset class="kinds" name="kind">
      <legend class="sr-only">"Kind"</legend>
      for kind in Kind.all {
        <label>
          <input type="radio" name="kind" value={kind.name} aria-label={kind.label} required/>
          {kind.label}
          if not @is_gift { <strong class="end">{price(card, kind)}</strong> }
        </label>
      }
    </fieldset>
    if not @is_gift { <PriceNote card={card}/> }
    <LinkField label="Link to the picture" name="link" required/>
    <Field label="Caption (optional)" name="caption"/>
    <button class="primary">"Log it"</button>
  </form>
}

pub fn price(card: Card, kind: Kind) -> Text {
  value_of(kind, card.owner_tally.received).with_noun("point", "points")
}

pub view PriceNote(card: Card) {
  live tally = card.owner_tally

  <small class="muted">
    "{card.owner} has received {@tally.received.with_noun("drawing", "drawings")}."
    if @tally.on_the_way > 0 and @tally.received < steps {
      " With {@tally.on_the_way} more on the way, yours may end up worth less."
    }
  </small>
}
