// Email that tells someone about a drawing or a reservation, so that it doesn't wait for their next
// visit. It never has a message's text, since those are private.
import error
import json { Json }
import smtp
import server/backend { Tx }
import server/jobs
import server/mail
import ./account
import ./mail_settings
import ./names
import ./rows { Drawing }
import ./state { database, State }

// The last two have the character's name, since the character may have been deleted.
pub type Event =
  | drawn(drawing_id: Text)
  | disputed(drawing_id: Text)
  | ruled_on(drawing_id: Text)
  | all_turned_down(battle_id: Text)
  | reservation_ended(battle_id: Text, character: Text)
  | character_removed(battle_id: Text, character: Text)

table Event.subject(self) -> Str {
  :drawn(_)                => "Someone has drawn your character"
  :disputed(_)             => "A drawing has been disputed"
  :ruled_on(_)             => "The host has ruled on your drawing"
  :all_turned_down(_)      => "The host has turned down your unsettled drawings"
  :reservation_ended(_, _) => "The host has ended your reservation"
  :character_removed(_, _) => "The host has removed the character that you reserved"
}

// What the email says, and where its link leads.
fn Event.body(self, db: State, site_url: Href) -> (Text, Href) {
  match self {
    :drawn(id) | :disputed(id) | :ruled_on(id) => {
      drawing = db.drawings.get(id) else panic("a drawing is never deleted")
      (describe(db, drawing), "{site_url}/battles/{drawing.battle_id}/drawings/{id}")
    }
    :all_turned_down(battle_id) =>
      ("The reason is in each drawing's messages.", "{site_url}/battles/{battle_id}/studio")
    :reservation_ended(battle_id, character) | :character_removed(battle_id, character) => (
      "Your reservation of {names.on_one_line(character)} has ended.",
      "{site_url}/battles/{battle_id}/studio",
    )
  }
}

fn describe(db: State, drawing: Drawing) -> Text {
  character = db.characters.get(drawing.character_id) else panic("a drawn character is kept")
  names.on_one_line("{character.sheet.name}, by {account.name_of(db, drawing.artist_id)}")
}

// A letter may wait through an upgrade, so later builds have to be able to read it.
data Letter { user_id: Text, event: Event }

Letter is Json { is_saved = true }

data Outbox {}

Outbox is jobs.Queue {
  name = "outbox"
  Value = Letter
}

pub fn tell(edit tx: Tx, user_id: Str, event: Event) {
  Outbox {}.add(edit tx, user_id, Letter { user_id, event })
}

// Sends the letters until the server stops.
pub fn send_outbox() {
  Outbox {}.run_calls(database, :one_peer, job => send(job.value.user_id, job.value.event))
}

// If this fails, it's called again later.
pub fn send(user_id: Str, event: Event) {
  // A server can run without mail, which account_mail logs once at the start.
  (mailer, site_url) = (mail_settings.mailer(), mail_settings.site_url()) catch _ { return }
  member = database.members().get(user_id) else return
  if member.disabled or database.state().profiles.get(member.id)?.wants_mail == false { return }

  (about, link) = event.body(database.state(), site_url)
  settings: Href = "{site_url}/account"
  address =
    smtp.Address.parse_international(member.name) else fail jobs.give_up(error.other("bad address"))
  email = smtp.Mail {
    sender: smtp.Mailbox { name: "Swap Battle", address: mailer.sender },
    to: [smtp.Mailbox { name: "", address }],
    subject: event.subject(),
    text: "{about}\n{link}\n\nYou can turn these emails off at {settings}\n",
  }

  jobs.require_sent(mail.try_send_smtp(mailer.relay, "", email))
}
