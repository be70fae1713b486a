import test_tabs { css }
import server/scenarios
import ./main { play }
import ./people { invited }

test "a clerk adds workers, renames one and marks one as having left" with scenarios, test_tabs {
  play(() => {
    tab = invited("cleo").0.open_tab("/workers")
    expect tab.is_visible("No workers have been added yet.")
    for (name, staff_number) in [("Bo", "w1"), (" Ann ", " W2 "), ("Cy", "W1")] {
      tab.type("Full name", name)
      tab.type("Their staff number", staff_number)
      tab.click("Add worker")
    }

    expect tab.is_visible("Bo already has that staff number.")
    expect tab.texts(css("tbody tr > :nth-child(2)")) == ["W2", "W1"]
    tab.click("Rename Ann")
    tab.type("New name", "Zoe")
    tab.click("Save")
    tab.click("Mark as left: Bo")
    expect tab.texts(css("tbody tr > :first-child")) == ["Bo Left", "Zoe"]
  })
}
