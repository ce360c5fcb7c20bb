// The terms of the contest, which the server and the page both use.

// The host gives each team a name of its own. These are their colors.
pub type Team = red | blue

pub table Team.rival(self) -> Team {
  :red  => :blue
  :blue => :red
}

// A battle is open until its closing date. What was logged is then settled, and the battle is
// decided once the host has announced the result.
pub type Phase = open | closed | decided

// From 72 hours down to one, the time that's left is given in whole hours. This is none otherwise.
pub fn hours_left(until: Moment, now: Moment) -> Int? {
  claim (result is not none) == (1h <= until - now <= 72h)
  claim if result is some(hours) { 1h * hours <= until - now < 1h * (hours + 1) }

  left = until - now
  if 1h <= left <= 72h { left / 1h } else { none }
}

// A form shows the message that follows each `where`.
pub type Title = Text
  where not it.is_blank() and it.char_count() <= 80, "Enter a title of up to 80 characters."

pub type Theme = Text where it.char_count() <= 1_000, "Keep this to 1,000 characters."

pub type TeamName = Text
  where not it.is_blank() and it.char_count() <= 24, "Enter a name of up to 24 characters."

// What the host chooses for a battle.
pub data Setup {
  title: Title,
  theme: Theme,
  red_name: TeamName,
  blue_name: TeamName,
  closes_at: Moment,
}

pub fn Setup.team_name(self, team: Team) -> Text {
  match team {
    :red => @red_name
    :blue => @blue_name
  }
}
