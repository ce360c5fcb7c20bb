// The pieces of a character that several screens draw.
import ../../share/sheet { Palette, rgb }
import ../../src/characters { Card }
import ./battle_parts { Who }

pub view CharacterCards(cards: [Card]) {
  <ul class="tiles">
    for card in cards { <CharacterCard card={card}/> }
  </ul>
}

view CharacterCard(card: Card) {
  <li class="card tile character">
    <PaintDabs palette={card.palette}/>
    <h3>
      <a class="tile-link" href="/battles/{card.battle_id}/characters/{card.id}">{card.name}</a>
    </h3>
    <p>{card.hook}</p>
    <div class="row spread">
      <Who name={card.owner} team={card.team}/>
    </div>
  </li>
}

// A character is only words, so its palette stands in for a picture.
pub view PaintDabs(palette: Palette) {
  <div class="dabs" aria-hidden="true">
    if palette.is_empty() { <span class="dab unpainted"></span> }
    for i, color in palette key i { <Dab color={color}/> }
  </div>
}

pub view Dab(color: Str) {
  (red, green, blue) = rgb(color) else return

  <span class="dab" style.background-color="rgb({red} {green} {blue})"></span>
}
