import test_tabs { BrowserTab, css }
import server/scenarios { wait }
import ./helpers { at, open_center, tab_in_new_york }
import ./main { play }
import ./overview
import ./timeline

with scenarios

// The answer's lines, without the first, which repeats the question.
fn ask(tab: BrowserTab, number: Int, clock: Str) -> Text {
  tab.type("Badge number", "{number}")
  tab.type("Date and time", "2027-03-01T{clock}")
  tab.click("Find the holder")
  tab.texts(css(".answer hgroup > *"))[1..].join(" | ")
}

test "an officer asks about each stage of a badge's day" with test_tabs {
  play(() => {
    center = open_center()
    center.lend(1, "A", "06:00", "08:00")
    center.hand_out(2, "C", "05:00")
    center.clear(1)
    wait(2h)
    center.hand_out(1, "B", "09:30")
    center.lose(1, "10:00")

    tab = center.officer.open_tab("/lookup")
    uncleared = "Nobody, but it hadn't been cleared | Ann (A) returned it Mar 1, 8:00 AM."
    expect ask(tab, 1, "05:59") == "Nobody"
    expect ask(tab, 1, "06:00") == "Ann (A) | Had it Mar 1, 6:00 AM to 8:00 AM."
    expect ask(tab, 1, "07:59") == "Ann (A) | Had it Mar 1, 6:00 AM to 8:00 AM."
    expect ask(tab, 1, "08:00")
      == "{uncleared} | Ann (A) had it until some time in that same minute."
    expect ask(tab, 1, "08:59") == uncleared
    expect ask(tab, 1, "09:00") == "Nobody"
    expect ask(tab, 1, "09:45") == "Bo (B) | Had it Mar 1, 9:30 AM to 10:00 AM."
    expect ask(tab, 1, "10:30")
      == "Unknown: it was lost | It has been missing since Mar 1, 10:00 AM."
    expect ask(tab, 2, "11:00") == "Cy (C) | Has had it since Mar 1, 5:00 AM."
    expect ask(tab, 2, "11:30") == "That time hasn't come yet"
    expect ask(tab, 9, "10:00") == "There's no badge with that number"
  })
}

test "the answer follows late corrections, and shows what it used to be" with test_tabs {
  play(() => {
    center = open_center()
    center.lend(1, "A", "06:00", "08:00")
    wait(1h)
    center.correct(center.loan(1, "A"), "B", "06:00", "08:00")
    wait(1h)
    center.correct(center.loan(1, "B"), "B", "06:00", "07:30")

    tab = tab_in_new_york("otto", "/lookup")
    expect ask(tab, 1, "02:00") == "Bo (B) | Had it Mar 1, 1:00 AM to 2:30 AM."
    tab.reload()
    expect tab.is_visible("Badge 1 · Monday, March 1, 2027 at 2:00 AM")
    expect tab.texts(css(".answer li")) == [
      "Until Mar 1, 5:00 AM, it named Ann (A). Changed by cleo · Loan corrected: “Misread”",
      "Until Mar 1, 4:00 AM, it named nobody. Changed by cleo · Handed out",
    ]
    expect ask(tab, 1, "02:45").starts_with("Nobody, but")
    expect tab.texts(css(".answer li"))[0].starts_with("Until Mar 1, 6:00 AM, it named Bo (B).")
  })
}

test "a clerk can't look up a holder" with test_tabs {
  play(() => {
    tab = open_center().clerk.open_tab("/")
    expect not tab.is_visible("Look up")
    tab.visit("/lookup?badge=1")
    expect tab.is_visible("Only a security officer or a supervisor can see that.")
  })
}

test "a badge that changes hands within a minute isn't a lapse, a revision or cleared"
    with test_tabs {
  play(() => {
    center = open_center()
    center.lend(1, "A", "08:00", "09:00")
    center.clear(1)
    center.lend(1, "B", "09:00", "09:00")
    wait(1h)

    tab = center.officer.open_tab("/lookup")
    expect ask(tab, 1, "09:30")
      == "Nobody, but it hadn't been cleared | Bo (B) returned it Mar 1, 9:00 AM."
    answer = ask(tab, 1, "09:00")
    expect answer.contains("Ann (A) had it until") and answer.contains("Bo (B) had it until")
    expect not tab.is_visible("What the record said before")
      and tab.count(css(".track .lapse")) == 0
  })
}

test "one clearance doesn't count for two returns in the same minute" {
  play(() => {
    center = open_center()
    center.lend(1, "A", "08:00", "09:00")
    center.clear(1)
    center.lend(1, "B", "09:00", "09:00")
    wait(1h)
    if each(true, false) {
      center.clear(1)
    } else {
      center.add_missed(1, "C", "09:40", "09:50")
      expect center.officer.send(Server.overview.lapses()).map(it => it.worker.name) == ["Cy"]
      events = center.officer.send(Server.timeline.of_badge(1)).events
      expect events.filter(it => it.is_lapse).map(it => it.at) == [at("09:40")]
    }

    expect center.whereabouts(1, at("09:30")) is some(:uncleared(worker, _)) and worker.name == "Bo"
  })
}

test "a clearance that was saved before a return doesn't count, even once there's another" {
  play(() => {
    center = open_center()
    center.lend(1, "A", "07:00", "08:00")
    center.clear(1)
    center.correct(center.loan(1, "A"), "A", "07:00", "09:00")
    wait(1h)
    center.add_missed(1, "B", "09:40", "09:50")
    center.clear(1)

    expect center.whereabouts(1, at("09:30")) is some(:uncleared(worker, _))
      and worker.name == "Ann"
    expect center.officer.send(Server.overview.lapses()).map(it => it.worker.name) == ["Bo"]
    expect center.officer.send(Server.timeline.of_badge(1)).events.map(it => it.kind)
      == [:handed_out, :cleared, :returned, :handed_out, :returned, :cleared]
  })
}

test "a clearance in the minute of a return still counts after the badge is lost" {
  play(() => {
    center = open_center()
    center.lend(1, "A", "08:00", "09:00")
    center.clear(1)
    wait(1h)
    center.lose(1)
    expect center.whereabouts(1, at("09:30")) == :nobody
  })
}

test "a clearance after two returns in one minute is for the second" {
  play(() => {
    center = open_center()
    center.lend(1, "A", "08:00", "09:00")
    center.add_missed(1, "B", "09:00", "09:00")
    center.clear(1)
    wait(1h)
    center.hand_out(1, "C")
    expect center.officer.send(Server.overview.lapses()).map(it => it.worker.name) == ["Bo"]
    expect center.whereabouts(1, at("09:30")) == :nobody
  })
}
