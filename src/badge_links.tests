// A badge's "Correct a loan" and "Its log", which list just that badge's rows.
import calls { Edit }
import random
import test_tabs { BrowserTab, css }
import server/scenarios { wait }
import ../share/swipes { Finding }
import ./corrections
import ./helpers { Center, at, door_center, open_center }
import ./main { play }
import ./people { invited }
import ./reviews
import ./roster
import ./screen_helpers { badges, kinds, rows, workers }
import ./stock

with scenarios, test_tabs

// Badge 4's loan and badge 1's loss both have a 3 in them.
fn center_with_threes() -> Center {
  center = door_center()
  center.clerk.send(Server.roster.add("Di", "T-3"))
  center.hand_out(3, "C", "16:00")
  center.hand_out(4, "T-3", "17:00")
  center.lose(1, "17:30", note: "Last seen at dock 3")
  center
}

fn follow_to_loans(tab: BrowserTab, number: Int) {
  tab.visit("/")
  tab.click("Badge {number}")
  tab.click("Correct a loan")
}

fn follow_to_log(tab: BrowserTab, number: Int) {
  tab.visit("/badges/{number}")
  tab.click("Its log")
}

fn search_for(tab: BrowserTab, typed: Str) {
  tab.type("Search", typed)
  wait(2s)
}

test "a badge's link to its loans lists no other's, even after a reload" {
  play(() => {
    tab = center_with_threes().clerk.open_tab("/")
    follow_to_loans(tab, 3)
    expect workers(tab) == ["Cy C"] and tab.is_visible("1–1 of 1")
    tab.reload()
    expect workers(tab) == ["Cy C"] and tab.is_visible("1–1 of 1")
    follow_to_loans(tab, 4)
    expect workers(tab) == ["Di T-3"]
  })
}

test "a badge's log has no other's entries, even in a search, and a clerk is refused it" {
  play(() => {
    center = center_with_threes()
    tab = center.officer.open_tab("/")
    follow_to_log(tab, 3)
    expect kinds(tab) == ["Handed out", "Added to stock"]
    refused = center.clerk.open_tab(tab.address())
    expect refused.texts(css("h1")) == ["Only a security officer or a supervisor can see that."]

    search_for(tab, "Cy")
    expect kinds(tab) == ["Handed out"]
    search_for(tab, "dock")
    expect kinds(tab).is_empty()
    tab.reload()
    expect kinds(tab).is_empty() and tab.value("Search") == "dock"
  })
}

test "a badge's log has its checks and reviews, but no renames or imports" {
  play(() => {
    center = center_with_threes()
    _ = center.clerk.send(Server.roster.rename("T-3", Edit.of("Di", "Dee")))
    center.swipe(3, "15:30")
    center.review(3, "15:30", :at_desk)
    center.correct(center.loan(3, "C"), "A", "16:00", none)
    center.mark_checked(0)

    tab = center.officer.open_tab("/")
    follow_to_log(tab, 3)
    expect kinds(tab)
      == ["Change checked", "Loan corrected", "Swipes reviewed", "Handed out", "Added to stock"]
  })
}

test "paging, filtering and sorting stay within the badge" {
  play(() => {
    center = center_with_threes()
    for _ in 0..10 {
      center.take_back(3)
      center.clear(3)
      center.hand_out(3, "C")
    }

    tab = center.boss.open_tab("/")
    follow_to_log(tab, 3)
    expect badges(tab) == List.filled(25, "3") and tab.is_visible("1–25 of 32")
    tab.click("Next page")
    expect badges(tab) == List.filled(7, "3")
    tab.click("Filter by Entry")
    tab.click("Returned")
    expect kinds(tab) == List.filled(10, "Returned") and badges(tab) == List.filled(10, "3")
    tab.click("Reset")
    expect tab.is_visible("1–25 of 32")

    follow_to_loans(tab, 3)
    tab.click("Worker")
    expect badges(tab) == List.filled(11, "3")
    tab.click("Filter by Outcome")
    tab.click("Still out")
    expect workers(tab) == ["Cy C"]
  })
}

test "the menu's lists have every badge, where a number finds whatever shows it" {
  play(() => {
    tab = center_with_threes().boss.open_tab("/")
    if each(true, false) { follow_to_loans(tab, 3) } else { follow_to_log(tab, 3) }
    tab.click("Loans")
    expect badges(tab) == ["4", "3", "2", "1"]
    search_for(tab, "3")
    expect workers(tab) == ["Di T-3", "Cy C"]

    follow_to_log(tab, 3)
    tab.click("Log")
    search_for(tab, "3")
    expect kinds(tab) == ["Lost", "Handed out", "Handed out", "Added to stock"]
    expect badges(tab) == ["1", "4", "3", "3"]
  })
}

test "a list names its badge, and offers the whole list with nothing left over from a search" {
  play(() => {
    tab = center_with_threes().boss.open_tab("/")
    (name, count) = each(("Loans", 4), ("Log", 12))
    if name == "Loans" { follow_to_loans(tab, 3) } else { follow_to_log(tab, 3) }
    search_for(tab, "Cy")
    expect tab.texts(css("h1")) == ["{name} of badge 3"] and tab.title() == "{name} of badge 3"

    tab.click("Show every badge")
    expect tab.texts(css("h1")) == [name] and not tab.is_visible("Show every badge")
    expect badges(tab).size == count and tab.value("Search") == ""
    tab.back()
    expect tab.texts(css("h1")) == ["{name} of badge 3"] and badges(tab) == ["3"]
  })
}

test "a loan that's ticked in its badge's list can be swapped with another badge's" {
  play(() => {
    center = center_with_threes()
    tab = center.clerk.open_tab("/")
    follow_to_loans(tab, 3)
    tab.click("Swap Cy's loan of badge 3")
    tab.click("Show every badge")
    expect badges(tab) == ["4", "3", "2", "1"] and tab.is_checked("Swap Cy's loan of badge 3")

    tab.click("Swap Di's loan of badge 4")
    tab.click("Swap workers")
    tab.type("Reason", "Mixed up")
    tab.click("Swap them")
    expect center.card(3).last_holder?.name == "Di" and center.card(4).last_holder?.name == "Cy"
  })
}

test "a badge's empty list doesn't say that the whole list is empty" {
  play(() => {
    center = center_with_threes()
    tab = center.boss.open_tab("/")
    follow_to_loans(tab, 3)
    tab.click("Strike out Cy's loan of badge 3")
    tab.type("Reason", "Never collected")
    tab.click("Strike it out")
    expect tab.is_visible("This badge has no loans.")
    tab.visit("/log?badge=99")
    expect tab.is_visible("This badge has no entries.")
  })
}

// The last has the digits of two others.
const in_stock = [1, 2, 3, 4, 13]

// Each badge gets most kinds of entry, and each text that's typed has a random badge's number.
fn center_with_stray_numbers(seed: Int) -> Center {
  var rng = random.new(seed)
  center = Center { ..open_center(), officer: invited(stray(edit rng, "otto"), :officer).0 }
  Center { boss, clerk, officer } = center
  _ = boss.send(Server.stock.add(13, none))
  var holders = List<Text>()
  for i, number in in_stock {
    (name, holder) = (stray(edit rng, "Di"), stray(edit rng, "T".repeat(i + 1)))
    clerk.send(Server.roster.add(name, holder))
    center.add_missed(number, "A", "0{i}:00", "0{i}:30")
    center.add_missed(number, "B", "07:00", none)
    loan = center.loan(number, "B")
    clerk.send(Server.corrections.correct(loan, holder, at("07:00"), none, stray(edit rng, "Why")))
    center.mark_checked(0)
    center.swipe(number, "06:00")
    swipe = ((number, at("06:00"), "dock"), Finding.uncleared("A"))
    officer.send(Server.reviews.accept(number, [swipe], stray(edit rng, "Seen")))
    _ = clerk.send(Server.roster.rename(holder, Edit.of(name, stray(edit rng, "Dee"))))
    holders.push(holder)
  }

  (first, second) = (center.loan(1, holders[0]), center.loan(2, holders[1]))
  clerk.send(Server.corrections.swap_workers(first, second, stray(edit rng, "Mixed up")))
  clerk.send(Server.corrections.strike_out(center.loan(3, "A"), stray(edit rng, "Never")))
  for number in 1..=4 {
    center.lose(number, note: stray(edit rng, "Dock"))
    center.clear(number)
    center.swipe(number, "09:00")
    center.withdraw_clearance(number, reason: stray(edit rng, "Row"))
  }

  center
}

fn stray(edit rng: random.Rng, word: Str) -> Text { "{word}-{in_stock[rng.below(in_stock.size)]}" }

// The whole list's rows, by the number in their Badge column.
fn rows_by_badge(tab: BrowserTab, path: Str) -> Map<Text, List<Text>> {
  tab.visit("{path}?page_size=100")
  expect rows(tab).size < 100
  tagged = tab.texts(css("tbody tr:has(.tag)"))
  var found = Map<Text, List<Text>>()
  for i, number in badges(tab) { found.get_or_insert(number, []).push(tagged[i]) }
  found
}

test "a badge's links list just its rows of the whole lists, whatever anyone has typed" {
  set_time_limit(2m)
  seed = each(0..5)
  play(() => {
    tab = center_with_stray_numbers(seed).boss.open_tab("/")
    (loans, entries) = (rows_by_badge(tab, "/loans"), rows_by_badge(tab, "/log"))
    for number in in_stock {
      follow_to_loans(tab, number)
      expect rows(tab) == loans.get("{number}")
      follow_to_log(tab, number)
      expect rows(tab) == entries.get("{number}")
    }
  })
}
