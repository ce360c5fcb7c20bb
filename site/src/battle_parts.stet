// The pieces of a battle that several screens draw.
import editing { Draft }
import locale
import ../../share/contest { Setup, Team }
import ../../src/battles { Side, Summary }
import ./layout { Field, TextArea }

pub view Deadline(battle: Summary) {
  live date = locale.date_time(battle.setup.closes_at)

  <p class="deadline">
    match battle.phase {
      :open => {
        <span class="badge success">"Open"</span> <span>"Closes {@date}"</span>
      }
      :closed => {
        <span class="badge warning">"Pencils down"</span> <span>"Closed {@date}"</span>
      }
      :decided => {
        <span class="badge">"Final"</span> <span>"Closed {@date}"</span>
      }
    }
    <span>"Hosted by {battle.host}"</span>
  </p>
}

pub view SetupFields(edit setup: Draft<Setup>) {
  <Field label="Title" value={edit @setup.title} required/>
  <TextArea
    label="Theme and house rules"
    value={edit @setup.theme}
    placeholder="What's this one about? What counts as a finished piece?"
  />
  <div class="pair">
    <Field label="Red team" value={edit @setup.red_name} placeholder="Foxes" required/>
    <Field label="Blue team" value={edit @setup.blue_name} placeholder="Herons" required/>
  </div>
  <Field label="Closing date" type="datetime-local" value={edit @setup.closes_at} required/>
  <small class="muted">"That's in your time zone. Everyone else sees it in theirs."</small>
}

pub view YourPart(battle: Summary) {
  if battle.you.is_host {
    <span class="badge">"You're hosting"</span>
  } else if battle.you.team is some(team) {
    <span class="badge tinted team-{team.name}">"You're on {battle.setup.team_name(team)}"</span>
  }
}

// The two teams, face to face.
pub view Versus(battle: Summary) {
  <div class="versus">
    <Corner team={:red} name={battle.setup.red_name} side={battle.red}/>
    <span class="vs" aria-hidden="true">"vs"</span>
    <Corner team={:blue} name={battle.setup.blue_name} side={battle.blue}/>
  </div>
}

view Corner(team: Team, name: Str, side: Side) {
  <div class="corner team-{team.name}">
    <strong>{name}</strong>
    <small>{side.players.with_noun("illustrator", "illustrators")}</small>
  </div>
}

// Someone's name, with a mark that has their team's color and shape.
pub view Who(name: Str, team: Team) { <span class="who team-{team.name}">{name}</span> }
