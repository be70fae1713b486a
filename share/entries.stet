// The kinds of thing that the log records.

pub table Kind        | title: Str {
  added               | "Added to stock"
  handed_out          | "Handed out"
  returned            | "Returned"
  lost                | "Lost"
  cleared             | "Cleared from the doors"
  missed_loan         | "Missed loan added"
  corrected           | "Loan corrected"
  struck_out          | "Loan struck out"
  clearance_withdrawn | "Clearance withdrawn"
  loss_withdrawn      | "Loss withdrawn"
  checked             | "Change checked"
  renamed             | "Worker renamed"
  imported            | "Door log imported"
  opened_door         | "Opened a door"
  reviewed            | "Swipes reviewed"
}

pub type Note = Text where it.char_count() <= 500, "Keep the note to 500 characters."

pub type Reason = Text
  where not it.is_blank() and it.char_count() <= 500, "Give a reason, in up to 500 characters."
