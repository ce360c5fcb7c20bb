import json { Json }

data Pasted { link: Link }

Pasted is Json

// Returns why a link is refused, or "" if it's taken.
fn refusal(link: Str) -> Text {
  _ = json.decode<Pasted>(json.fill(`{"link": ?}`, link)) catch e { return e.reason }
  ""
}

test "a link is refused for what's really wrong with it" {
  scheme = each("https://", "HTTP://", " https://", "", "ftp://", "https://zoé@", "https://ann@")
  plain_site = each("a.example", "xn--zo-cja.example", "a.example:8080")
  odd_letter = each("", "é", "e\u{301}", "狐", "🐸", "\u{430}")
  rest = each("", "/", "/é", "?é", "#é")

  reason = refusal("{scheme}{odd_letter}{plain_site}{rest}")
  if scheme is not "https://" | "HTTP://" | " https://" {
    expect reason.contains("Paste a full link")
  } else if odd_letter != "" {
    expect reason.contains("letters other than a to z")
  } else {
    expect reason == ""
  }
}
