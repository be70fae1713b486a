// What the server and the page both know about badges.

pub type BadgeNumber = Int where 1 <= it <= 999_999, "Enter a badge number from 1 to 999999."

pub table Status | title: Str {
  ready          | "Ready"
  out            | "Out"
  to_clear       | "Waiting to be cleared"
  lost           | "Lost"
}

// How much time the chart of badges shows.
pub table Zoom | title: Str | days: Int {
  day          | "Day"      | 1
  week         | "Week"     | 7
  month        | "4 weeks"  | 28
}
