// Email that tells someone about a drawing or a reservation, so that it doesn't wait for their next
// visit. It never has a message's text, since those are private.
import error
import json { Json }
import smtp
import server/backend { Tx }
import server/jobs
import server/mail
import ./account
import ./mail_settings
import ./names
import ./rows { Character, Drawing }
import ./state { database, State }

pub table Occasion | subject: Str {
  drawn            | "Someone has drawn your character"
  disputed         | "A drawing has been disputed"
  ruled_on         | "The host has ruled on your drawing"
  all_turned_down  | "The host has turned down your unsettled drawings"
}

data Notice { user_id: Text, drawing_id: Text, occasion: Occasion }

Notice is Json { is_saved = true }

data Notices {}

Notices is jobs.Queue {
  name = "notices"
  Value = Notice
}

pub fn tell(edit tx: Tx, user_id: Str, occasion: Occasion, drawing_id: Str) {
  Notices {}.add(edit tx, user_id, Notice { user_id, drawing_id, occasion })
}

// Sends the notices until the server stops.
pub fn send_all() {
  Notices {}.run_calls(database, :one_peer, job => send(job.value))
}

fn send(notice: Notice) {
  db = database.state()
  drawing = db.drawings.get(notice.drawing_id) else panic("a drawing is never deleted")
  (about, drawing_id): (Text, Text?) = if notice.occasion == :all_turned_down {
    ("The reason is in each drawing's messages.", none)
  } else {
    (describe(db, drawing), notice.drawing_id)
  }

  deliver(notice.user_id, notice.occasion.subject, about, drawing.battle_id, drawing_id)
}

// How the host has ended a reservation.
pub table Cause | subject: Str {
  ended         | "The host has ended your reservation"
  removed       | "The host has removed the character that you reserved"
}

// This has the character's name, since the character may have been deleted.
data Loss { user_id: Text, battle_id: Text, character: Text, cause: Cause }

Loss is Json { is_saved = true }

data Losses {}

Losses is jobs.Queue {
  name = "lost_reservations"
  Value = Loss
}

pub fn tell_of_loss(edit tx: Tx, user_id: Str, cause: Cause, character: Character) {
  loss = Loss { user_id, battle_id: character.battle_id, character: character.sheet.name, cause }
  Losses {}.add(edit tx, user_id, loss)
}

// Tells artists of their lost reservations until the server stops.
pub fn send_losses() {
  Losses {}.run_calls(database, :one_peer, job => {
    Loss { user_id, battle_id, character, cause } = job.value
    about = "Your reservation of {names.on_one_line(character)} has ended."
    deliver(user_id, cause.subject, about, battle_id, none)
  })
}

// The email links to that drawing, or else to the studio. If this fails, it's called again later.
fn deliver(user_id: Str, subject: Str, about: Str, battle_id: Str, drawing_id: Text?) {
  // A server can run without mail, which account_mail logs once at the start.
  (mailer, site_url) = (mail_settings.mailer(), mail_settings.site_url()) catch _ { return }
  member = database.members().get(user_id) else return
  if member.disabled or database.state().profiles.get(member.id)?.wants_mail == false { return }

  battle: Href = "{site_url}/battles/{battle_id}"
  link: Href = if drawing_id is some(id) { "{battle}/drawings/{id}" } else { "{battle}/studio" }
  settings: Href = "{site_url}/account"
  address =
    smtp.Address.parse_international(member.name) else fail jobs.give_up(error.other("bad address"))
  email = smtp.Mail {
    sender: smtp.Mailbox { name: "Swap Battle", address: mailer.sender },
    to: [smtp.Mailbox { name: "", address }],
    subject,
    text: "{about}\n{link}\n\nYou can turn these emails off at {settings}\n",
  }

  jobs.require_sent(mail.try_send_smtp(mailer.relay, "", email))
}

fn describe(db: State, drawing: Drawing) -> Text {
  character = db.characters.get(drawing.character_id) else panic("a drawn character is kept")
  names.on_one_line("{character.sheet.name}, by {account.name_of(db, drawing.artist_id)}")
}
