// How a worker is named. A form shows the message that follows each `where`.

pub type WorkerName = Text
  where not it.is_blank() and it.char_count() <= 100, "Enter a name of up to 100 characters."

// It's plain ASCII so that two which look alike are alike.
pub type StaffNumber = Text
  where is_staff_number(it.trim()), "Enter a staff number of up to 20 letters, digits or hyphens."

fn is_staff_number(text: Str) -> Bool {
  1 <= text.size <= 20 and text.bytes.all(c => c is 'a'..='z' | 'A'..='Z' | '0'..='9' | '-')
}

// Two workers may have the same name, so they're shown with their staff numbers.
pub data Named { staff_number: Text, name: Text }

pub fn Named.label(self) -> Text { "{@name} ({@staff_number})" }
