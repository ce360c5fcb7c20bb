// Links to other sites, which a drawing and a portfolio each have.
import unicode
import url

// A form shows the message of the first test that fails. The last two refuse the same thing, a link
// with no site, but the earlier one picks out a site that fails only for its letters, to say so.
pub type Link = Text
  where it.size <= 500, "That link is too long. Use a shorter one.",
    site_of(it) is not none or not has_site_in_other_letters(it),
    "A site's name can't have accents, or letters other than a to z. Use its xn-- form.",
    site_of(it) is not none, "Paste a full link, starting with https://."

// A link is saved as it was pasted, so whatever reads one drops the spaces around it first. The
// last two here have no width.
fn trimmed(link: Str) -> Str {
  unicode.trim_where(link, c => c.is_space() or c is '\u{200b}' | '\u{feff}')
}

// Where a link leads.
pub fn href_of(link: Str) -> Href? { safe_href(trimmed(link)) }

// Returns the name of the site that a link leads to, or none if it isn't a link to a web page.
pub fn site_of(link: Str) -> Text? {
  escaped = try url.repair(trimmed(link))
  parts = try url.parse(escaped)
  scheme = try parts.normalized_scheme()
  if scheme is not "http" | "https" or href_of(link) is none { return none }
  host = try parts.normalized_host()
  Text(host.strip_prefix("www.") else host)
}

expect site_of("https://WWW.Gallery.example/ann/1?size=2#top") == "gallery.example"
expect site_of("https://gallery.example/@zoé/狐") == "gallery.example"
expect site_of(each("", "gallery.example/1", "https://", "javascript:alert(1)")) is none
expect site_of("https://gallery.example@elsewhere.example/") is none

// Cuts a link after its scheme and site.
fn cut_after_site(link: Str) -> (Str, Str) {
  rest = link.cut_text("://").1 else ""
  site_size = rest.find_in(ends_a_site) else rest.size
  end = link.size - rest.size + site_size
  (link[..end], link[end..])
}

const ends_a_site = ascii_set("/?#")

// Whether a link has a site's name that isn't ASCII, but would do if it were.
fn has_site_in_other_letters(link: Str) -> Bool {
  (start, _) = cut_after_site(trimmed(link))
  var plain = ""
  for byte in start.bytes {
    plain.push(if byte < 128 { byte } else { 'x' })
  }

  plain != start and site_of(plain) is not none
}

// Two links are the same if their keys are. Only the spaces around a link, and the capitals in its
// scheme and site, make no difference.
pub fn link_key(link: Str) -> Text {
  (start, rest) = cut_after_site(trimmed(link))
  start.lower_ascii() + rest
}

expect link_key(" HTTPS://Gallery.Example/A?b=C\u{a0}") == "https://gallery.example/A?b=C"
