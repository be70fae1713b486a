// The page shows and reads times, even those in a refusal, as the device's clock would.
import test_tabs { BrowserTab, css }
import time
import server/scenarios
import ./desk
import ./helpers { at, center_with_three_loans, open_center, tab_in_new_york }
import ./main { play }
import ./screen_helpers { start_hand_out }

with scenarios, test_tabs

test "times are typed, and refusals are worded, in the device's zone" {
  play(() => {
    center = open_center()
    center.lend(1, "A", "06:00", "08:00")
    tab = tab_in_new_york("cleo", "/")
    start_hand_out(tab, 2, "ann", earlier: "2027-03-01T02:30")
    tab.click("Hand out badge 2")
    expect tab.texts(css(".form-error")) == [
      "Ann had badge 1 from Mar 1, 1:00 AM to Mar 1, 3:00 AM. A worker can't have two badges at once.",
    ]
    tab.type("When it happened", "2027-03-01T03:30")
    tab.click("Hand out badge 2")
    expect center.card(2).since == at("08:30")
  })
}

test "either pass through the hour that repeats can be entered" {
  play(() => {
    center = open_center()
    tab = tab_in_new_york("cleo", "/")
    (is_second, utc) = each((false, "2026-11-01T05:30:00Z"), (true, "2026-11-01T06:30:00Z"))
    start_hand_out(tab, 1, "ann", earlier: "2026-11-01T01:30")
    if is_second { tab.click("After the clocks went back") }
    tab.click("Hand out badge 1")
    expect center.card(1).since == time.parse(utc)
  })
}

test "a time from another season shows its year" {
  play(() => {
    center = open_center()
    center.clerk.send(Server.desk.hand_out(1, "A", time.parse("2026-10-20T08:00:00Z")))
    expect center.clerk.open_tab("/").is_visible("Oct 20, 2026, 8:00 AM")
  })
}

fn refusal_of(tab: BrowserTab, button: Str) -> Text {
  tab.click(button)
  refusal = tab.texts(css("dialog .form-error")).join(" | ")
  tab.click("Cancel")
  refusal
}

test "a return and a loss are refused in the device's zone" {
  play(() => {
    _ = center_with_three_loans()
    tab = tab_in_new_york("cleo", "/")
    tab.click("Badge 3")
    tab.click("Earlier")
    tab.type("When it happened", "2027-03-01T10:59")
    expect refusal_of(tab, "Take back badge 3")
      == "That's before the badge was handed out, on Mar 1, 11:00 AM."

    for target in ["Badge 1", "Report lost", "Earlier"] { tab.click(target) }
    tab.type("When it happened", "2027-03-01T06:59")
    expect refusal_of(tab, "Report badge 1 lost")
      == "Badge 1 was returned on Mar 1, 7:00 AM, so it can't have been lost before then."
  })
}

test "a missed loan and a correction are refused in the device's zone" {
  play(() => {
    _ = center_with_three_loans()
    tab = tab_in_new_york("cleo", "/loans")
    tab.click("Add a missed loan")
    tab.type(css("dialog [name=worker]"), "Cy (C)")
    tab.type("Badge number", "1")
    tab.type("Handed out at", "2027-03-01T06:00")
    tab.type("Returned at", "2027-03-01T06:30")
    tab.type("Reason", "On paper")
    expect refusal_of(tab, "Add the loan")
      == "Ann had badge 1 from Mar 1, 4:00 AM to Mar 1, 7:00 AM. A badge can't have two holders at once."

    tab.click("Correct Ann's loan of badge 1")
    tab.type("Returned at", "2027-03-01T03:59")
    tab.type("Reason", "Misread")
    expect refusal_of(tab, "Save the correction")
      == "That's before the badge was handed out, on Mar 1, 4:00 AM."
  })
}
