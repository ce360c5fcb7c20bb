// Earlier builds kept their notices in these two queues, and may have left some waiting. Nothing is
// added to them now. This file can go, with test/old_mail.*, once no server has any left.
import json { Json }
import tasks
import server/jobs
import ./notices { Event }
import ./state { database }

type Occasion = drawn | disputed | ruled_on | all_turned_down

data Notice { user_id: Text, drawing_id: Text, occasion: Occasion }

Notice is Json { is_saved = true }

data Notices {}

Notices is jobs.Queue {
  name = "notices"
  Value = Notice
}

fn Notice.send(self) {
  event: Event = match @occasion {
    :drawn => :drawn(@drawing_id)
    :disputed => :disputed(@drawing_id)
    :ruled_on => :ruled_on(@drawing_id)
    :all_turned_down => {
      drawing = database.state().drawings.get(@drawing_id) else panic("a drawing is never deleted")
      :all_turned_down(drawing.battle_id)
    }
  }

  notices.send(@user_id, event)
}

type Cause = ended | removed

data Loss { user_id: Text, battle_id: Text, character: Text, cause: Cause }

Loss is Json { is_saved = true }

data Losses {}

Losses is jobs.Queue {
  name = "lost_reservations"
  Value = Loss
}

fn Loss.send(self) {
  event: Event = match @cause {
    :ended => :reservation_ended(@battle_id, @character)
    :removed => :character_removed(@battle_id, @character)
  }

  notices.send(@user_id, event)
}

// Sends what's left in both, until the server stops.
pub fn drain() {
  _ = tasks.all(
    () => Notices {}.run_calls(database, :one_peer, job => job.value.send()),
    () => Losses {}.run_calls(database, :one_peer, job => job.value.send()),
  )
}
