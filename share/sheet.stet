// A character's reference sheet, which is all that an artist has to go on.

// This is how many characters one illustrator may have in play in a battle.
pub const max_characters = 5
pub const max_colors = 5

pub type Name = Text
  where not it.is_blank() and it.char_count() <= 60, "Enter a name of up to 60 characters."

pub type Hook = Text
  where not it.is_blank() and it.char_count() <= 120, "Sum them up in up to 120 characters."

pub type Looks = Text
  where not it.is_blank() and it.char_count() <= 2_000, "Describe them in up to 2,000 characters."

pub type Detail = Text where it.char_count() <= 1_000, "Keep this to 1,000 characters."
pub type Color = Text where rgb(it) is not none, "Choose a color, such as #c5381f."
pub type Palette = List<Color> where it.size <= max_colors, "Choose up to five colors."

pub data Sheet {
  name: Name,
  hook: Hook,
  looks: Looks,
  personality: Detail = "",
  please_avoid: Detail = "",
  palette: Palette = [],
}

// Reads a color as a color field writes it.
pub fn rgb(color: Str) -> (Int, Int, Int)? {
  digits = try color.strip_prefix("#")
  if digits.size != 6 { return none }
  number = try digits.parse_digits(16)
  (number / 65_536, number / 256 % 256, number % 256)
}

expect rgb("#c5381f") == some((197, 56, 31))
expect rgb(each("", "c5381f", "#c53", "#c5381g", "#-5381f")) is none
