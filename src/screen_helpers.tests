// What the tests of several screens share. Most read a table back, as text.
import test_tabs { BrowserTab, css }
import server/scenarios { wait }
import ../share/badges { Status }

// Each row of a table. If the screen has several, `within` is a selector for the one to read.
pub fn rows(tab: BrowserTab, within: Str = "") -> List<Text> { tab.texts(css("{within} tbody tr")) }

// The first column is 1.
pub fn column(tab: BrowserTab, position: Int) -> List<Text> {
  tab.texts(css("tbody tr > :nth-child({position})"))
}

// The number in each row that has a badge.
pub fn badges(tab: BrowserTab) -> List<Text> { tab.texts(css("tbody .tag")) }

// The name and staff number in each row of Loans.
pub fn workers(tab: BrowserTab) -> List<Text> { tab.texts(css("tbody span:has(> small)")) }

// What kind of entry each row of the log is.
pub fn kinds(tab: BrowserTab) -> List<Text> { tab.texts(css("tbody td > strong")) }

// The numbers in each of the desk's trays, from Ready to Lost.
pub fn trays(tab: BrowserTab) -> List<Text> {
  Status.all.map(status => tab.texts(css(".tray.is-{status.name} strong")).join(" "))
}

// Opens a badge at the Desk and fills in its form, but doesn't send it.
pub fn start_hand_out(tab: BrowserTab, number: Int, worker: Str, earlier: Str? = none) {
  tab.click("Badge {number}")
  tab.type("Worker", worker)
  tab.press("enter")
  if earlier is some(typed) {
    tab.click("Earlier")
    tab.type("When it happened", typed)
  }
}

// Imports a file on the Doors screen.
pub fn pick_file(tab: BrowserTab, text: Str) {
  tab.add_file("doors.csv", "text/csv", text.bytes)
  tab.type(css("input[type=file]"), "doors.csv")
  wait(1s)
}
