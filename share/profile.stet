// What an illustrator tells the others about themselves.
import ./links { Link }

pub type About = Text where it.char_count() <= 500, "Keep this to 500 characters."

pub data Profile { about: About = "", portfolio: Link? = none, takes_commissions: Bool = false }
