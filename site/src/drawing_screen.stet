// One drawing: where to see it, what it's worth, and what's to be done about it.
import icons { Icon }
import locale
import ../../share/artwork { Kind }
import ../../share/links { site_of }
import ../../share/points { steps, value_of }
import ../../share/sheet { Sheet }
import ../../src/gallery { Showing }
import ../../src/talk
import ./battle_layout { BattleLayout }
import ./battle_parts { WhoLink }
import ./character_parts { Description }
import ./conversation { Conversation }
import ./decision_buttons { DecisionButtons }
import ./drawing_parts { StatusBadge }
import ./layout { OutsideLink }
import ./same_link_parts { LoggedFirst, SameLinkPanel }

view DrawingScreen(
  battle_id: Text,
  id: Text,
) at "/battles/{battle_id}/drawings/{id}" in BattleLayout {
  live showing = await Server.gallery.one(battle_id, id)
  live remarks = await Server.talk.about(id)
  live piece = @showing.piece

  <title>"{@piece.character}, by {@piece.artist}"</title>
  <div class="with-aside">
    <div class="panels">
      <Label showing={@showing}/>
      <SameLinkPanel same_link={@showing.same_link}/>
      if @showing.old_sheet is some(sheet) { <OldSheet sheet={sheet}/> }
      if @remarks is some(remarks) { <Conversation drawing_id={id} remarks={remarks}/> }
    </div>
    <Worth showing={@showing}/>
  </div>
}

// Like the label beside a picture in a gallery.
view Label(showing: Showing) {
  live piece = showing.piece

  <article class="card stack label">
    <div class="row spread">
      <span class="eyebrow">"{@piece.kind.label} · {locale.date_time(@piece.logged_at)}"</span>
      <StatusBadge status={@piece.status}/>
    </div>
    <h2>{@piece.character}</h2>
    <p class="row">
      "Drawn by"
      <WhoLink
        battle_id={@piece.battle_id}
        id={@piece.artist_id}
        name={@piece.artist}
        team={@piece.artist_team}
      />
      "for"
      <WhoLink
        battle_id={@piece.battle_id}
        id={@piece.owner_id}
        name={@piece.owner}
        team={@piece.owner_team}
      />
    </p>
    if not showing.caption.is_blank() { <p class="caption">"“{showing.caption}”"</p> }
    <div class="row">
      <OutsideLink link={showing.link} class="button">
        "See it on {site_of(showing.link) else "the web"}"
      </OutsideLink>
      <a class="button ghost" href="/battles/{@piece.battle_id}/characters/{@piece.character_id}">
        <Icon name={icons.drama}/>"Read the description"
      </a>
    </div>
    if showing.same_link.forerunner is some(first) {
      <LoggedFirst piece={first} sees_all={showing.sees_all}/>
    }
    <DecisionButtons piece={@piece} offered={showing.decisions}/>
  </article>
}

view OldSheet(sheet: Sheet) {
  <div id="kept-sheet" class="panel">
    <hgroup>
      <h2>"The sheet has changed"</h2><p>"This is how it stood when the drawing was logged."</p>
    </hgroup>
    <div class="card panel">
      <hgroup><h3>{sheet.name}</h3><p>{sheet.hook}</p></hgroup>
      <Description sheet={sheet}/>
    </div>
  </div>
}

view Worth(showing: Showing) {
  live piece = showing.piece

  <aside class="card stack worth team-{@piece.artist_team.name}">
    if @piece.is_gift {
      <h2>"A gift"</h2>
      <p>"{@piece.artist} and {@piece.owner} are teammates, so it earns no points."</p>
    } else if @piece.status.is_dropped() {
      <h2>"No points"</h2>
      <p>"It doesn't count, and only its artist, the owner and the host can see it."</p>
    } else {
      points = @piece.worth.with_noun("point", "points")
      <h2>
        if @piece.status == :acknowledged {
          "Earns {points}"
        } else {
          "Worth {points}, once acknowledged"
        }
      </h2>
      <p>
        match showing.earlier {
          0 => "No acknowledged drawing for {@piece.owner} was logged before it."
          1 => "1 acknowledged drawing for {@piece.owner} was logged before it."
          else => "{showing.earlier} acknowledged drawings for {@piece.owner} were logged before it."
        }
        " Gifts don't count."
      </p>
      <Ladder kind={@piece.kind} earlier={showing.earlier}/>
      if showing.unsettled_earlier > 0 and @piece.worth > 1 {
        <p class="muted">
          "That may go down, with {showing.unsettled_earlier.with_noun("earlier drawing", "earlier drawings")} still to be settled."
        </p>
      }
    }
  </aside>
}

// Each value that this kind of drawing can have, with its own picked out.
view Ladder(kind: Kind, earlier: Int) {
  <div class="ladder" aria-hidden="true">
    for step in 0..=steps {
      <span class.filled={step == min(earlier, steps)}>"{value_of(kind, step)}"</span>
    }
  </div>
}
