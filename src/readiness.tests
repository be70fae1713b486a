import ./helpers { hour, loan_of }

fn cleared_at(hours: [Int]) -> Badge { Badge { clearances: hours.map(n => hour(n)) } }

test "a new badge is ready, and one that someone has is out" {
  expect status_of(Badge {}, [], none) is :ready
  expect status_of(cleared_at([9]), [loan_of(1, "A", 2, 4), loan_of(1, "B", 6)], none) is :out
}

test "only a clearance after the latest return counts, whatever order the loans are in" {
  (early, late) = (loan_of(1, "A", 2, 4), loan_of(1, "B", 6, 8))
  history = each([early, late], [late, early])
  expect status_of(cleared_at([]), history, none) is :to_clear
  expect status_of(cleared_at([5, 7]), history, none) is :to_clear
  expect status_of(cleared_at([5, 9]), history, none) is :ready
}

test "a clearance doesn't bring back a lost badge" {
  expect status_of(Badge { ..cleared_at([9]), lost_at: hour(5) }, [loan_of(1, "A", 2, 4)], none)
    is :lost
}

test "a badge isn't ready if it has a swipe that no clearance has followed" {
  expect status_of(Badge {}, [], hour(6)) is :to_clear
  expect status_of(cleared_at([5]), [], hour(6)) is :to_clear
  expect status_of(cleared_at([5, 6]), [], hour(6)) is :ready
}
