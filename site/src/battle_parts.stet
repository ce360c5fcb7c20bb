// The pieces of a battle that several screens draw.
import editing { Draft }
import icons { Icon }
import locale
import widgets/relative_time { RelativeTime }
import ../../share/contest { Setup, Team }
import ../../src/battles { Side, Summary }
import ./layout { Field, TextArea }

pub view Deadline(battle: Summary) {
  live date = locale.date_time(battle.setup.closes_at)

  <p class="deadline">
    match battle.phase {
      :open => {
        <span class="badge success">"Open"</span> <span>
          "Closes "
          <strong><TimeLeft until={battle.setup.closes_at} hours={battle.hours_left}/></strong>
          ", on {@date}"
        </span>
      }
      :closed => {
        <span class="badge warning">"Pencils down"</span> <span>"Closed {@date}"</span>
      }
      :decided => {
        <span class="badge">"Final"</span> <span>"Closed {@date}"</span>
      }
    }
    <span>"Hosted by {battle.host}"</span>
  </p>
}

// The server counts the hours, since its clock is the one that decides.
pub view TimeLeft(until: Moment, hours: Int?) {
  if hours is some(count) {
    "in {count.with_noun("hour", "hours")}"
  } else {
    <RelativeTime at={until}/>
  }
}

pub view SetupFields(edit setup: Draft<Setup>) {
  <Field label="Title" value={edit @setup.title} required/>
  <TextArea
    label="Theme and house rules"
    value={edit @setup.theme}
    placeholder="What's this one about? What counts as a finished piece?"
  />
  <div class="pair">
    <Field label="Red team" value={edit @setup.red_name} placeholder="Foxes" required/>
    <Field label="Blue team" value={edit @setup.blue_name} placeholder="Herons" required/>
  </div>
  <Field label="Closing date" type="datetime-local" value={edit @setup.closes_at} required/>
  <small class="muted">"That's in your time zone. Everyone else sees it in theirs."</small>
}

pub view YourPart(battle: Summary) {
  if battle.you.is_host {
    <span class="badge">"You're hosting"</span>
  } else if battle.you.team is some(team) {
    <span class="badge tinted team-{team.name}">"You're on {battle.setup.team_name(team)}"</span>
  }
}

// The two teams, face to face.
pub view Versus(battle: Summary) {
  <div class="versus">
    <Corner team={:red} name={battle.setup.red_name} side={battle.red}/>
    <span class="vs" aria-hidden="true">"vs"</span>
    <Corner team={:blue} name={battle.setup.blue_name} side={battle.blue}/>
  </div>
}

// Who is ahead, in words and as a rope that the teams pull on.
pub view Lead(battle: Summary) {
  // The extra point each keeps the knot in the middle when nobody has scored.
  live red_share = 100 * (battle.red.points + 1) / (battle.red.points + battle.blue.points + 2)

  <div class="lead">
    <div class="rope" aria-hidden="true">
      <span class="team-red" style.width="{@red_share}%"></span><span class="team-blue"></span>
    </div>
    <p>
      if battle.phase == :decided { <Icon name={icons.trophy}/> }
      {lead_in_words(battle)}
    </p>
  </div>
}

fn lead_in_words(battle: Summary) -> Text {
  gap = battle.red.points - battle.blue.points
  is_final = battle.phase == :decided
  if gap == 0 {
    return if is_final { "It ended in a draw" } else { "All square" }
  }

  leader = battle.setup.team_name(if gap > 0 { :red } else { :blue })
  "{leader} {if is_final { "won" } else { "ahead" }} by {gap.abs().with_noun("point", "points")}"
}

view Corner(team: Team, name: Str, side: Side) {
  <div class="corner team-{team.name}">
    <strong>{name}</strong>
    <span class="score">{side.points.with_commas()}</span>
    <small>{side.players.with_noun("illustrator", "illustrators")}</small>
  </div>
}

// Someone's name, with a mark that has their team's color and shape.
pub view Who(name: Str, team: Team) { <span class="who team-{team.name}">{name}</span> }

pub view WhoLink(battle_id: Text, id: Text, name: Str, team: Team) {
  <a class="who team-{team.name}" href="/battles/{battle_id}/illustrators/{id}">{name}</a>
}
