// Email that tells someone about a drawing, so that it doesn't wait for their next visit. It never
// has a message's text, since those are private.
import error
import json { Json }
import smtp
import server/backend { Tx }
import server/jobs
import server/mail
import ./account
import ./mail_settings
import ./names
import ./rows { Drawing }
import ./state { database, State }

pub table Occasion | subject: Str {
  drawn            | "Someone has drawn your character"
  disputed         | "A drawing has been disputed"
  ruled_on         | "The host has ruled on your drawing"
  all_turned_down  | "The host has turned down your unsettled drawings"
}

data Notice { user_id: Text, drawing_id: Text, occasion: Occasion }

Notice is Json { is_saved = true }

data Notices {}

Notices is jobs.Queue {
  name = "notices"
  Value = Notice
}

pub fn tell(edit tx: Tx, user_id: Str, occasion: Occasion, drawing_id: Str) {
  Notices {}.add(edit tx, user_id, Notice { user_id, drawing_id, occasion })
}

// Sends the notices until the server stops.
pub fn send_all() {
  Notices {}.run_calls(database, :one_peer, job => send(job.value))
}

// If this fails, it's called again later.
fn send(notice: Notice) {
  // A server can run without mail, which account_mail logs once at the start.
  (mailer, site_url) = (mail_settings.mailer(), mail_settings.site_url()) catch _ { return }
  db = database.state()
  member = database.members().get(notice.user_id) else return
  if member.disabled or db.profiles.get(member.id)?.wants_mail == false { return }

  drawing = db.drawings.get(notice.drawing_id) else panic("a drawing is never deleted")
  battle: Href = "{site_url}/battles/{drawing.battle_id}"
  (about, link): (Text, Href) = if notice.occasion == :all_turned_down {
    ("The reason is in each drawing's messages.", "{battle}/studio")
  } else {
    (describe(db, drawing), "{battle}/drawings/{notice.drawing_id}")
  }

  settings: Href = "{site_url}/account"
  address =
    smtp.Address.parse_international(member.name) else fail jobs.give_up(error.other("bad address"))
  email = smtp.Mail {
    sender: smtp.Mailbox { name: "Swap Battle", address: mailer.sender },
    to: [smtp.Mailbox { name: "", address }],
    subject: notice.occasion.subject,
    text: "{about}\n{link}\n\nYou can turn these emails off at {settings}\n",
  }

  jobs.require_sent(mail.try_send_smtp(mailer.relay, "", email))
}

fn describe(db: State, drawing: Drawing) -> Text {
  character = db.characters.get(drawing.character_id) else panic("a drawn character is kept")
  names.on_one_line("{character.sheet.name}, by {account.name_of(db, drawing.artist_id)}")
}
