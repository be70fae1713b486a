// README.md's "Try it", step by step, through the page.
import test_tabs { css, open_tab }
import server/scenarios { checkpoint }
import ./account { mailed_code, sign_in_by_form }
import ./main { play }
import ./screen_helpers { badges, pick_file, start_hand_out, trays }

const door_file = """
  badge,time,door
  1,2027-03-01T09:00Z,Dock
  2,2027-03-01T09:00Z,Hall
  99,2027-03-01T09:00Z,Dock
  """

test "from a first start, a badge is handed out, taken back, cleared and looked up"
    with scenarios, test_tabs {
  set_time_limit(2m)
  play(() => {
    you = open_tab("/")
    sign_in_by_form(you, "admin", "a-password")
    you.click("Add badges")
    you.type("First number", "1")
    you.type("Last number", "4")
    you.click("Add to stock")

    you.click("Workers")
    you.type("Full name", "Ann")
    you.type("Their staff number", "A")
    you.click("Add worker")

    before_inviting = checkpoint()
    you.click("Accounts")
    you.type("Their name", "Otto")
    you.type("Their email", "otto@example.com")
    you.type("Their role", "Security officer")
    you.click("Invite")
    otto = open_tab("/reset#{mailed_code("otto", before_inviting)}", browser: "private")
    otto.type("Password", "a-password")
    otto.click("Set password")
    otto.click("Sign in with it")
    sign_in_by_form(otto, "otto", "a-password")

    you.click("Desk")
    start_hand_out(you, 1, "Ann", earlier: "2027-03-01T08:00")
    you.click("Hand out badge 1")

    otto.click("Doors")
    pick_file(otto, door_file)
    expect otto.is_visible("Imported: 2 added, 0 repeated and 1 skipped.") and badges(otto) == ["2"]

    you.click("Badge 1")
    you.click("Take back badge 1")
    expect trays(you) == ["3 4", "", "1 2", ""] and you.is_visible("Opened a door")

    otto.visit("/clearing")
    otto.click("Confirm cleared: badge 1")
    otto.click("Desk")
    expect trays(otto) == ["1 3 4", "", "2", ""]

    otto.click("Look up")
    otto.type("Badge number", "1")
    otto.type("Date and time", "2027-03-01T08:30")
    otto.click("Find the holder")
    expect otto.texts(css(".answer h2")) == ["Ann (A)"]
    otto.click("See its timeline")
    expect otto.texts(css(".event strong"))
      == ["Cleared from the doors", "Returned by Ann (A)", "Handed out to Ann (A)"]
  })
}
