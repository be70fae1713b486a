// The rule for a search, in all three lists.
import calls { Edit }
import server/scenarios
import ./helpers { Center, at, open_center }
import ./loan_list
import ./log_list
import ./main { play }
import ./people { invited }
import ./reviews
import ./roster
import ./swipe_list

// Each text that someone can type has its own word, and its own number beside that.
fn numbered_center() -> Center {
  center = Center { ..open_center(), officer: invited("qa111", :officer).0 }
  center.clerk.send(Server.roster.add("Qb 121", "QC-131"))
  center.clerk.send(Server.roster.add("Qd141", "151QE"))
  center.hand_out(1, "QC-131", "06:00")
  center.swipe(1, "07:00", "Qf 161")
  center.correct(center.loan(1, "QC-131"), "151QE", "06:00", none)
  center.mark_checked(0)
  center.officer.send(
    Server.reviews.accept(1, [((1, at("07:00"), "qf 161"), :held("151QE"))], "qg#171")
  )
  _ = center.clerk.send(Server.roster.rename("151QE", Edit.of("Qd141", "Qh (181)")))
  center.lose(2, note: "qi 191.")
  center
}

// The ids of the rows that the log, Loans and Doors each find.
fn found(center: Center, search: Str) -> List<List<Text>> {
  (query, officer) = (Query { search }, center.officer)
  [
    officer.send(Server.log_list.page(query)).rows.map(row => row.id),
    officer.send(Server.loan_list.page(query)).rows.map(row => row.id),
    officer.send(Server.swipe_list.page(query, :every_swipe)).rows.map(row => row.id),
  ]
}

test "a whole number is found wherever a word is, and part of one isn't" with scenarios {
  play(() => {
    center = numbered_center()
    for (word, number) in [
      ("qa", "111"), ("qb", "121"), ("qc", "131"), ("qd", "141"), ("qe", "151"),
      ("qf", "161"), ("qg", "171"), ("qh", "181"), ("qi", "191"),
    ] {
      by_word = found(center, word)
      expect by_word.any(ids => not ids.is_empty()) and found(center, number) == by_word
      for part in [number[..2], number[1..]] {
        expect found(center, part).all(ids => ids.is_empty())
      }
    }

    // Every one of those numbers has a 1 in it, but that only finds the badge.
    entries = center.officer.send(Server.log_list.page(Query {})).rows
    of_badge = entries.filter(row => row.badge == 1).map(row => row.id)
    expect found(center, "1") == [of_badge] + found(center, "")[1..]
  })
}
