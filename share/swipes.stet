// What the server and the page both know about the door log.

// What became of the rows of a file.
pub data RowCounts { added: Int, repeated: Int, skipped: Int }

pub fn RowCounts.summary(self) -> Text {
  "{@added.with_commas()} added, {@repeated.with_commas()} repeated and {@skipped.with_commas()} skipped"
}
