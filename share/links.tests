import json { Json }

data Pasted { link: Link }

Pasted is Json

// Returns why a link is refused, or "" if it's taken.
fn refusal(link: Str) -> Text {
  _ = json.decode<Pasted>(json.fill(`{"link": ?}`, link)) catch e { return e.reason }
  ""
}

test "a link is refused for what's really wrong with it" {
  scheme = each("https://", "HTTP://", " https://", "", "ftp://", "https://zoé@", "https://ann@")
  plain_site = each("a.example", "xn--zo-cja.example", "a.example:8080")
  odd_letter = each("", "é", "e\u{301}", "狐", "🐸", "\u{430}")
  rest = each("", "/", "/é", "?é", "#é")

  reason = refusal("{scheme}{odd_letter}{plain_site}{rest}")
  if scheme is not "https://" | "HTTP://" | " https://" {
    expect reason.contains("Paste a full link")
  } else if odd_letter != "" {
    expect reason.contains("letters other than a to z")
  } else {
    expect reason == ""
  }
}

// All that Unicode calls white space, and the two spaces that have no width.
const spaces: List<Char> = (
  "\t\n\u{b}\u{c}\r \u{85}\u{a0}\u{1680}\u{2000}\u{2001}\u{2002}\u{2003}"
    + "\u{2004}\u{2005}\u{2006}\u{2007}\u{2008}\u{2009}\u{200a}\u{2028}\u{2029}\u{202f}\u{205f}"
    + "\u{3000}\u{200b}\u{feff}"
).chars.list()

const good_links: [Str] = [
  "https://a.example",
  "HTTP://www.A.example:8080",
  "https://a.example/",
  "https://a.example/x\u{a0}y",
  "https://a.example/狐?à#à",
  "https://a.example/?%",
]

const bad_links: [Str] = [
  "", "https://", "a.example/x", "https://zoé.example", "javascript:alert(1)",
]

fn expect_no_difference(before: Str, after: Str) {
  for link in good_links {
    expect refusal("{before}{link}{after}") == ""
    expect href_of("{before}{link}{after}") is some(href) and href == link
  }

  for link in good_links + bad_links {
    spaced = "{before}{link}{after}"
    expect refusal(spaced) == refusal(link)
    expect site_of(spaced) == site_of(link) and link_key(spaced) == link_key(link)
  }
}

test "no kind of space around a link changes where it leads, or whether it's taken" {
  space = "{spaces[each(0..spaces.size)]}"
  expect_no_difference(space, "")
  expect_no_difference("", space)
}

test "nor does any run of them" (before: [u8; 4], after: [u8; 4]) {
  runs = [before, after].map(picks => picks.map(it => "{spaces[it % spaces.size]}").join(""))
  expect_no_difference(runs[0], runs[1])
}

// Saved links are tested again when they're read, so one that failed would stop the server.
fn was_taken_before_trimming(link: Str) -> Bool {
  escaped = url.repair(link) else return false
  parts = url.parse(escaped) else return false
  parts.normalized_scheme() is some("http" | "https")
    and parts.normalized_host() is not none
    and safe_href(link) is not none
}

test "every link that an earlier build took is still taken" {
  pieces: [Str] = ["", "/", "?", "#", "%", "%a", ":", ".", "@", "[", "\\", " ", "\t", "\u{a0}"]
  start = each("https://a.example", " http://[::a]:80", "https://1.2.3.4", "https://", "https:")
  for space in spaces {
    for first in pieces {
      for second in pieces {
        for third in pieces {
          link = "{start}{first}{second}{third}{space}"
          if was_taken_before_trimming(link) { expect Link.of(link) is not none }
        }
      }
    }
  }
}
