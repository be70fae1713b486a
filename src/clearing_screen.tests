// The Clearing screen's lists of clearances, as each role sees them.
import test_tabs { css }
import server/scenarios
import ./helpers { Center, center_with_three_loans }
import ./main { play }

with scenarios, test_tabs

// Badge 1 was cleared at 15:00, and then lost badge 2 and returned badge 4 at 18:00.
fn center_with_three_cleared() -> Center {
  center = center_with_three_loans()
  center.clear(2)
  center.lend(4, "A", "16:00", "17:00")
  center.clear(4)
  center
}

test "every role sees the same cleared badges, newest first, and only an officer can withdraw" {
  play(() => {
    Center { boss, clerk, officer } = center_with_three_cleared()
    cleared: [Str] = [
      "4 Ready Cleared Mar 1, 6:00 PM",
      "2 Lost Cleared Mar 1, 6:00 PM",
      "1 Ready Cleared Mar 1, 3:00 PM",
    ]
    for (person, button, links) in [(officer, " Withdraw", 3), (boss, "", 3), (clerk, "", 0)] {
      tab = person.open_tab("/clearing")
      expect tab.texts(css(".cleared > h2, .cleared > p")) == ["Cleared, and not used since"]
      expect tab.texts(css(".cleared li")) == cleared.map(row => "{row}{button}")
      expect tab.count(css(".cleared a[href^='/badges/']")) == links
    }
  })
}

test "once they've all opened doors, only an officer sees their clearances, in a second list" {
  play(() => {
    center = center_with_three_cleared()
    swipes = [1, 2, 4].map(number => "{number},2027-03-01 18:00,Dock")
    _ = center.import_file("badge,time,door\n{swipes.join("\n")}")
    shown = css(".cleared > h2, .cleared > p, .cleared .tag")
    for other in [center.clerk, center.boss] {
      expect other.open_tab("/clearing").texts(shown)
        == ["Cleared, and not used since", "None right now."]
    }

    expect center.officer.open_tab("/clearing").texts(shown) == [
      "Cleared, and not used since",
      "None right now.",
      "Cleared earlier, and waiting again",
      "4",
      "2",
      "1",
    ]
  })
}
