// What the scenes share. A scene starts on Monday 2027-03-01, just after 09:00 UTC.
import time
import ../share/contest { Setup }

pub fn moment(text: Str) -> Moment { time.parse(text) else panic("not a time") }

// It closes two days into a scene.
pub fn spring_swap() -> Setup {
  Setup {
    title: "Spring Swap",
    theme: "Things that wake up in March.",
    red_name: "Foxes",
    blue_name: "Herons",
    closes_at: moment("2027-03-03T09:00:00Z"),
  }
}
