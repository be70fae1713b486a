// A badge's "Correct a loan" and "Its log", which list just that badge's rows.
import calls { Edit }
import test_tabs { BrowserTab, css }
import server/scenarios { wait }
import ./helpers { Center, door_center }
import ./main { play }
import ./roster

with scenarios, test_tabs

// Badge 4's loan and badge 1's loss both have a 3 in them.
fn center_with_threes() -> Center {
  center = door_center()
  center.clerk.send(Server.roster.add("Di", "T-3"))
  center.hand_out(3, "C", "16:00")
  center.hand_out(4, "T-3", "17:00")
  center.lose(1, "17:30", note: "Last seen at dock 3")
  center
}

fn follow_to_loans(tab: BrowserTab, number: Int) {
  tab.visit("/")
  tab.click("Badge {number}")
  tab.click("Correct a loan")
}

fn follow_to_log(tab: BrowserTab, number: Int) {
  tab.visit("/badges/{number}")
  tab.click("Its log")
}

fn search_for(tab: BrowserTab, typed: Str) {
  tab.type("Search", typed)
  wait(2s)
}

fn badges(tab: BrowserTab) -> List<Text> { tab.texts(css("tbody .tag")) }

fn workers(tab: BrowserTab) -> List<Text> { tab.texts(css("tbody span:has(> small)")) }

fn kinds(tab: BrowserTab) -> List<Text> { tab.texts(css("tbody td > strong")) }

test "a badge's link to its loans lists no other's, even after a reload" {
  play(() => {
    tab = center_with_threes().clerk.open_tab("/")
    follow_to_loans(tab, 3)
    expect workers(tab) == ["Cy C"] and tab.is_visible("1–1 of 1")
    tab.reload()
    expect workers(tab) == ["Cy C"] and tab.is_visible("1–1 of 1")
    follow_to_loans(tab, 4)
    expect workers(tab) == ["Di T-3"]
  })
}

test "a badge's log has no other's entries, even in a search, and a clerk is refused it" {
  play(() => {
    center = center_with_threes()
    tab = center.officer.open_tab("/")
    follow_to_log(tab, 3)
    expect kinds(tab) == ["Handed out", "Added to stock"]
    refused = center.clerk.open_tab(tab.address())
    expect refused.texts(css("h1")) == ["Only a security officer or a supervisor can see that."]

    search_for(tab, "Cy")
    expect kinds(tab) == ["Handed out"]
    search_for(tab, "dock")
    expect kinds(tab).is_empty()
    tab.reload()
    expect kinds(tab).is_empty() and tab.value("Search") == "dock"
  })
}

test "a badge's log has its checks and reviews, but no renames or imports" {
  play(() => {
    center = center_with_threes()
    _ = center.clerk.send(Server.roster.rename("T-3", Edit.of("Di", "Dee")))
    center.swipe(3, "15:30")
    center.review(3, "15:30", :at_desk)
    center.correct(center.loan(3, "C"), "A", "16:00", none)
    center.mark_checked(0)

    tab = center.officer.open_tab("/")
    follow_to_log(tab, 3)
    expect kinds(tab)
      == ["Change checked", "Loan corrected", "Swipes reviewed", "Handed out", "Added to stock"]
  })
}

test "paging, filtering and sorting stay within the badge" {
  play(() => {
    center = center_with_threes()
    for _ in 0..10 {
      center.take_back(3)
      center.clear(3)
      center.hand_out(3, "C")
    }

    tab = center.boss.open_tab("/")
    follow_to_log(tab, 3)
    expect badges(tab) == List.filled(25, "3") and tab.is_visible("1–25 of 32")
    tab.click("Next page")
    expect badges(tab) == List.filled(7, "3")
    tab.click("Filter by Entry")
    tab.click("Returned")
    expect kinds(tab) == List.filled(10, "Returned") and badges(tab) == List.filled(10, "3")
    tab.click("Reset")
    expect tab.is_visible("1–25 of 32")

    follow_to_loans(tab, 3)
    tab.click("Worker")
    expect badges(tab) == List.filled(11, "3")
    tab.click("Filter by Outcome")
    tab.click("Still out")
    expect workers(tab) == ["Cy C"]
  })
}

test "the menu's lists have every badge, where a number finds whatever shows it" {
  play(() => {
    tab = center_with_threes().boss.open_tab("/")
    if each(true, false) { follow_to_loans(tab, 3) } else { follow_to_log(tab, 3) }
    tab.click("Loans")
    expect badges(tab) == ["4", "3", "2", "1"]
    search_for(tab, "3")
    expect workers(tab) == ["Di T-3", "Cy C"]

    follow_to_log(tab, 3)
    tab.click("Log")
    search_for(tab, "3")
    expect kinds(tab) == ["Lost", "Handed out", "Handed out", "Added to stock"]
    expect badges(tab) == ["1", "4", "3", "3"]
  })
}
