// Choosing a worker in a form.
import test_tabs { BrowserTab, css }
import server/scenarios
import ../share/workers { Named }
import ./helpers { open_center }
import ./main { play }
import ./roster
import ./screen_helpers { start_hand_out }

with scenarios

test "only workers who need a badge are offered one" with test_tabs {
  play(() => {
    center = open_center()
    center.hand_out(4, "B")
    center.clerk.send(Server.roster.set_left("C", true))
    tab = center.clerk.open_tab("/")
    tab.click("Badge 1")
    tab.press_in("Worker", "down")
    expect tab.texts(css("[role=option]")) == ["Ann (A)"]
  })
}

test "a whole staff number picks its worker, and not one whose number is longer" with test_tabs {
  play(() => {
    center = open_center()
    center.clerk.send(Server.roster.add("Zoe", "W1"))
    center.clerk.send(Server.roster.add("Dan", "W10"))
    tab = center.clerk.open_tab("/")
    start_hand_out(tab, 1, "W1")
    tab.click("Hand out badge 1")
    expect center.card(1).last_holder?.name == "Zoe"
  })
}

// Each name or number here is part of another.
const lookalikes: List<Named> = [
  Named { name: "Joanna", staff_number: "21" },
  Named { name: "Jo", staff_number: "121" },
  Named { name: "Jo", staff_number: "W12" },
  Named { name: "Marjorie", staff_number: "W1" },
]

test "Enter picks the worker who was meant or nobody, whoever else is listed or has a badge"
    with test_tabs {
  set_time_limit(2m)
  play(() => {
    center = open_center()
    for worker in lookalikes {
      center.clerk.send(Server.roster.add(worker.name, worker.staff_number))
    }

    holder = lookalikes[each(0..lookalikes.size)]
    center.hand_out(2, holder.staff_number)
    tab = center.clerk.open_tab("/")
    tab.click("Badge 1")
    for meant in lookalikes {
      for length in 2..=meant.name.size {
        typed = meant.name.first_bytes(length)
        picked = after_enter(tab, typed)
        expect picked == typed or picked == meant.label()
      }

      for typed in [meant.staff_number, " {meant.staff_number.lower_ascii()} "] {
        expect after_enter(tab, typed)
          == if meant == holder { typed.trim_start() } else { meant.label() }
      }
    }

    // A whole label is already a choice, so then Enter sends the form.
    chosen = lookalikes.first_where(worker => worker != holder) else panic("there are four")
    tab.type("Worker", chosen.label())
    tab.press("enter")
    expect center.card(1).last_holder == chosen
  })
}

fn after_enter(tab: BrowserTab, typed: Str) -> Text {
  tab.type("Worker", typed)
  tab.press("enter")
  tab.value("Worker")
}
