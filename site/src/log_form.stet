// The form that logs a drawing of a character.
import widgets/toasts
import ../../share/artwork { Kind }
import ../../src/characters { Card }
import ../../src/drawings
import ./layout { Field }

pub view LogForm(card: Card) {
  <form
    class="card"
    on.submit={
      _ = await Server.drawings.log(card.id, form)
      form.reset()
      toasts.show("Logged. It's over to {card.owner} to acknowledge it.", kind: :success)
    }
  >
    <hgroup>
      <h2>"Log a drawing"</h2><p>"Post it wherever you share your work, and link to it here."</p>
    </hgroup>
    if card.relation == :teammate {
      <p class="alert warning">
        "{card.owner} is on your team, so this is a gift and earns no points."
      </p>
    }
    <fieldset class="kinds" name="kind">
      <legend class="sr-only">"Kind"</legend>
      for kind in Kind.all {
        <label>
          <input type="radio" name="kind" value={kind.name} aria-label={kind.label} required/>
          {kind.label}
        </label>
      }
    </fieldset>
    <Field label="Link to the picture" name="link" type="url" placeholder="https://" required/>
    <Field label="Caption (optional)" name="caption"/>
    <button class="primary">"Log it"</button>
  </form>
}
