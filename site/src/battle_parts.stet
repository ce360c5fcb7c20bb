// The pieces of a battle that several screens draw.
import editing { Draft }
import locale
import ../../share/contest { Setup }
import ../../src/battles { Summary }
import ./layout { Field, TextArea }

pub view Deadline(battle: Summary) {
  live date = locale.date_time(battle.setup.closes_at)

  <p class="deadline">
    match battle.phase {
      :open => {
        <span class="badge success">"Open"</span> <span>"Closes {@date}"</span>
      }
      :closed => {
        <span class="badge warning">"Pencils down"</span> <span>"Closed {@date}"</span>
      }
      :decided => {
        <span class="badge">"Final"</span> <span>"Closed {@date}"</span>
      }
    }
    <span>"Hosted by {battle.host}"</span>
  </p>
}

pub view SetupFields(edit setup: Draft<Setup>) {
  <Field label="Title" value={edit @setup.title} required/>
  <TextArea
    label="Theme and house rules"
    value={edit @setup.theme}
    placeholder="What's this one about? What counts as a finished piece?"
  />
  <div class="pair">
    <Field label="Red team" value={edit @setup.red_name} placeholder="Foxes" required/>
    <Field label="Blue team" value={edit @setup.blue_name} placeholder="Herons" required/>
  </div>
  <Field label="Closing date" type="datetime-local" value={edit @setup.closes_at} required/>
  <small class="muted">"That's in your time zone. Everyone else sees it in theirs."</small>
}
