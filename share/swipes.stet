// What the server and the page both know about the door log.

// What became of the rows of a file.
pub data RowCounts { added: Int, repeated: Int, skipped: Int }

pub fn RowCounts.summary(self) -> Text {
  "{@added.with_commas()} added, {@repeated.with_commas()} repeated and {@skipped.with_commas()} skipped"
}

// The badge, the minute, and the door without its case.
pub type SwipeKey = (Int, Moment, Text)

// Where the record puts a badge in the minute of a swipe. A worker goes by their staff number, so
// that a rename changes no finding.
pub type Finding = held(Text) | uncleared(Text) | lost | at_desk

// Which swipes are listed.
pub table Scope | title: Str {
  to_review     | "To review"
  every_swipe   | "All swipes"
}

pub type ReviewNote = Text
  where not it.is_blank() and it.char_count() <= 500, "Write a note, in up to 500 characters."
