import test_tabs { BrowserTab, css }
import server/scenarios { wait }
import ./helpers { Center, open_center, tab_in_new_york }
import ./main { play }
import ./screen_helpers { rows }

with scenarios

// It's 18:00. The times are multiples of three hours, which is 12.5% of a day.
fn evening() -> Center {
  center = open_center()
  center.lend(1, "A", "03:00", "06:00")
  center.hand_out(2, "B", "06:00")
  center.clear(1)
  wait(9h)
  center.hand_out(1, "C", "12:00")
  center.lose(2, "15:00")
  center
}

fn place_of(tab: BrowserTab, label: Str) -> Text? {
  tab.attribute(css("[aria-label^='{label}']"), "style")
}

test "the chart puts each bar at its time, and names who had each badge" with test_tabs {
  play(() => {
    tab = evening().officer.open_tab("/lookup?at=2027-03-01T12:00:00Z")
    expect tab.texts(css(".holder")) == ["Cy", "Bo", "—", "—"]
      and tab.count(css(".track .bar")) == 5
    expect place_of(tab, "Ann,") == "left: 12.5%; width: 12.5%;"
    expect place_of(tab, "Waiting to be cleared,") == "left: 25%; width: 12.5%;"
    expect place_of(tab, "Cy, since") == "left: 50%; width: 25%;"
    expect place_of(tab, "Bo,") == "left: 25%; width: 37.5%;"
    expect place_of(tab, "Lost, since") == "left: 62.5%; width: 12.5%;"
    expect tab.attribute(css(".lane:last-child .cursor"), "style") == "left: 50%;"

    tab.click("Week")
    expect tab.texts(css(".axis .tick"))
      == ["Feb 23", "Feb 24", "Feb 25", "Feb 26", "Feb 27", "Feb 28", "Mar 1"]
    tab.click("Earlier")
    expect tab.texts(css(".axis .tick"))[3] == "Feb 22" and tab.count(css(".track .bar")) == 0
  })
}

test "the chart's day is the device's, and a loan from the day before is cut at midnight"
    with test_tabs {
  play(() => {
    _ = evening()
    tab = tab_in_new_york("otto", "/lookup?at=2027-03-01T17:00:00Z")
    expect tab.attribute(css(".lane:last-child .cursor"), "style") == "left: 50%;"
    expect (place_of(tab, "Ann,") else "").starts_with("left: 0%; width: 4.16")
  })
}

test "a correction that reveals a missed clearance is put before the officer" with test_tabs {
  play(() => {
    center = evening()
    expect center.officer.send(Server.overview.lapses()).is_empty()
    center.correct(center.loan(1, "A"), "A", "03:00", "09:01")
    expect rows(center.officer.open_tab("/clearing"), within: ".lapses")
      == ["Cy (C) 1 Mar 1, 12:00 PM"]
  })
}
