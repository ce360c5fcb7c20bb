// The pieces of a character that several screens draw.
import ../../share/points { value_of }
import ../../share/sheet { Palette, Sheet, rgb }
import ../../src/characters { Card }
import ../../src/reservations { Hold }
import ./battle_parts { Who }
import ./reservation_parts { by_owner }

// The cards have prices while their battle is open.
pub view CharacterCards(cards: [Card], holds: [Hold], is_open: Bool) {
  live reserved = by_owner(holds)

  <ul class="tiles">
    for card in cards {
      <CharacterCard card={card} is_reserved={@reserved.has(card.owner_id)} is_open={is_open}/>
    }
  </ul>
}

view CharacterCard(card: Card, is_reserved: Bool, is_open: Bool) {
  <li class="card tile character">
    <PaintDabs palette={card.palette}/>
    <h3>
      <a class="tile-link" href="/battles/{card.battle_id}/characters/{card.id}">{card.name}</a>
    </h3>
    <p>{card.hook}</p>
    if is_reserved { <span class="badge reserved">"Reserved"</span> }
    <div class="row spread">
      <Who name={card.owner} team={card.team}/>
      if is_open { <PriceTag card={card}/> }
    </div>
  </li>
}

// A character is only words, so its palette stands in for a picture.
pub view PaintDabs(palette: Palette) {
  <div class="dabs" aria-hidden="true">
    if palette.is_empty() { <span class="dab unpainted"></span> }
    for i, color in palette key i { <Dab color={color}/> }
  </div>
}

pub view Dab(color: Str) {
  (red, green, blue) = rgb(color) else return

  <span class="dab" style.background-color="rgb({red} {green} {blue})"></span>
}

view PriceTag(card: Card) {
  if card.relation == :teammate {
    <span class="price">"Teammate"</span>
  } else {
    most = value_of(:finished, card.owner_tally.received)
    <span class="price" class.top={card.owner_tally.received == 0}>
      if most == 1 { "1 point" } else { "Up to {most} points" }
    </span>
  }
}

pub view Description(sheet: Sheet) {
  <dl class="stack">
    <Passage heading="Looks" text={sheet.looks}/>
    <Passage heading="Personality" text={sheet.personality}/>
    <Passage heading="Please avoid" text={sheet.please_avoid}/>
    if not sheet.palette.is_empty() {
      <div>
        <dt class="eyebrow">"Palette"</dt>
        <dd class="row">
          for i, color in sheet.palette key i {
            <span class="swatch"><Dab color={color}/>{color}</span>
          }
        </dd>
      </div>
    }
  </dl>
}

view Passage(heading: Str, text: Str) {
  if not text.is_blank() {
    <div><dt class="eyebrow">{heading}</dt><dd class="prose">{text}</dd></div>
  }
}
