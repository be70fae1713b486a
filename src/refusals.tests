// A form shows the times in a refusal as the device's clock would.
import test_tabs { BrowserTab, css }
import server/scenarios
import ./helpers { center_with_three_loans, tab_in_new_york }
import ./main { play }

with scenarios, test_tabs

fn refusal_of(tab: BrowserTab, button: Str) -> Text {
  tab.click(button)
  refusal = tab.texts(css("dialog .form-error")).join(" | ")
  tab.click("Cancel")
  refusal
}

test "a return and a loss are refused in the device's zone" {
  play(() => {
    _ = center_with_three_loans()
    tab = tab_in_new_york("cleo", "/")
    tab.click("Badge 3")
    tab.click("Earlier")
    tab.type("When it happened", "2027-03-01T10:59")
    expect refusal_of(tab, "Take back badge 3")
      == "That's before the badge was handed out, on Mar 1, 11:00 AM."

    for target in ["Badge 1", "Report lost", "Earlier"] { tab.click(target) }
    tab.type("When it happened", "2027-03-01T06:59")
    expect refusal_of(tab, "Report badge 1 lost")
      == "Badge 1 was returned on Mar 1, 7:00 AM, so it can't have been lost before then."
  })
}

test "a missed loan and a correction are refused in the device's zone" {
  play(() => {
    _ = center_with_three_loans()
    tab = tab_in_new_york("cleo", "/loans")
    tab.click("Add a missed loan")
    tab.type(css("dialog [name=worker]"), "Cy (C)")
    tab.type("Badge number", "1")
    tab.type("Handed out at", "2027-03-01T06:00")
    tab.type("Returned at", "2027-03-01T06:30")
    tab.type("Reason", "On paper")
    expect refusal_of(tab, "Add the loan")
      == "Ann had badge 1 from Mar 1, 4:00 AM to Mar 1, 7:00 AM. A badge can't have two holders at once."

    tab.click("Correct Ann's loan of badge 1")
    tab.type("Returned at", "2027-03-01T03:59")
    tab.type("Reason", "Misread")
    expect refusal_of(tab, "Save the correction")
      == "That's before the badge was handed out, on Mar 1, 4:00 AM."
  })
}
