// A dialog keeps its record as it was, so that nobody acts on a change that they haven't noticed.
// Once a refusal has told them of one, its screen gives it the record as it is now.
import calls { CallError }

// `Seen.check_unchanged` gives its refusals this code too.
const code = "changed_elsewhere"

// For the server, where it notices such a change by itself.
pub fn outdated(message: Str) -> CallError { calls.invalid(message).with_code(code) }

pub fn is_outdated(refusal: CallError) -> Bool {
  refusal.code == code or refusal.kind is :not_found
}
