// The lists under the score.
import extra/data_table
import ../../share/artwork { Kind }
import ../../share/contest { Team }
import ../../share/points { steps, value_of }
import ../../src/battles { Summary }
import ../../src/reservations { Hold }
import ../../src/scoreboard { Illustrator, Waiting }
import ./battle_parts { WhoLink }
import ./character_parts { Dab }
import ./reservation_parts { HeldBy, by_owner }

pub view StillWaiting(battle: Summary, waiting: [Waiting], holds: [Hold]) {
  live reserved = by_owner(holds)
  live free_first = waiting.sorted_by(one => @reserved.has(one.owner.id))

  <div class="panel">
    <hgroup>
      <h2>"Still waiting"</h2>
      <p>
        "They have no acknowledged drawing from the other team."
        if battle.phase == :open { " The first pays up to {value_of(:finished, 0)} points." }
      </p>
    </hgroup>
    <div class="pair">
      for team in Team.all {
        <div class="waiting team-{team.name}">
          <h3>{battle.setup.team_name(team)}</h3>
          <ul>
            for one in @free_first if one.owner.team == team key one.owner.id {
              <WaitingRow waiting={one} hold={@reserved.get(one.owner.id)}/>
            }
          </ul>
          if not waiting.any(one => one.owner.team == team) {
            <p class="muted">"Nobody is waiting."</p>
          }
        </div>
      }
    </div>
  </div>
}

view WaitingRow(waiting: Waiting, hold: Hold?) {
  live on_the_way = waiting.owner.tally.on_the_way

  <li>
    <div class="row spread">
      <strong>{waiting.owner.name}</strong>
      if @on_the_way > 0 { <small class="muted">"{@on_the_way} on the way"</small> }
    </div>
    <div class="row">
      for card in waiting.characters {
        <a class="name-tag" href="/battles/{card.battle_id}/characters/{card.id}">
          if card.palette.first() is some(color) { <Dab color={color}/> }
          {card.name}
        </a>
      }
    </div>
    if hold is some(standing) { <p class="held muted"><HeldBy hold={standing}/></p> }
  </li>
}

pub view Ranking(battle_id: Text, illustrators: List<Illustrator>) {
  live columns = [
    data_table.column("name", "Illustrator", cell_class: "wrap"),
    data_table.column("tally.drawn", "Drew"),
    data_table.column("tally.received", "Received"),
    data_table.column("tally.points", "Points"),
  ]
  live table = data_table.table(illustrators, it => it.id, @columns, default_sort: "-tally.points")

  <div class="panel ranking">
    <h2>"Illustrators"</h2>
    <data_table.Table
      table={@table}
      label="Illustrators"
      empty="Nobody has joined yet."
      cards={false}
    >
      view cell(person, field) {
        match field {
          "name" => <WhoLink
            battle_id={battle_id}
            id={person.id}
            name={person.name}
            team={person.team}
          />
          "tally.points" => <strong class="points team-{person.team.name}">
            "{person.tally.points}"
          </strong>
          else => "{@table.cell_text(person, field)}"
        }
      }
    </data_table.Table>
    if @table.page_count > 1 { <data_table.Footer table={@table}/> }
  </div>
}

pub view HowPointsWork() {
  <div class="card panel how">
    <h2>"How points work"</h2>
    <p class="muted">
      "A drawing pays less for each acknowledged one that was logged before it for the same owner."
    </p>
    <table>
      <thead>
        <tr>
          <th>"Before it"</th>
          for earlier in 0..steps { <th>"{earlier}"</th> }
          <th>"{steps}+"</th>
        </tr>
      </thead>
      <tbody>
        for kind in Kind.all.reversed() {
          <tr>
            <th>{kind.label}</th>
            for earlier in 0..=steps { <td>"{value_of(kind, earlier)}"</td> }
          </tr>
        }
      </tbody>
    </table>
    <p class="muted">
      "It counts once the owner or the host acknowledges it. A drawing for a teammate is a gift, which earns nothing and lowers nothing."
    </p>
    <p class="muted">
      "Starting something slow? Reserve one opponent's character at a time, for up to 72 hours. Its sheet stays as it is, and none of your teammates can log a drawing for its owner meanwhile. Reserving earns nothing, and the last 24 hours are open to all."
    </p>
  </div>
}
