import ./games { good_year, idle_year }

test "the way back ends at the last day of the term before" {
  (today, earliest) = each((0, 0), (1, 0), (12, 0), (13, 12), (24, 12), (25, 24), (36, 24))
  for day in -1..=37 { expect can_go_back(today, day) == (earliest <= day < today) }
}

test "going back keeps the decisions before that evening, and hands back its own" {
  seen = good_year()[..17].list()
  var saved = Saved { decisions: seen }
  expect saved.go_back(seen, 15) == Papers {
    after: seen[..15],
    draft: Rule { thing: :only(:mortarboard), hour: :all_but(:noon) },
    repeals: [8],
  }

  expect saved.decisions == seen[..15]
}

test "going back is refused for today, for an earlier term, and for a year that wasn't seen" {
  decisions = good_year()[..17].list()
  (seen, day) = each(
    (decisions, 17),
    (decisions, 11),
    (good_year()[..16].list(), 15),
    (good_year()[..18].list(), 15),
    (idle_year()[..17].list(), 15),
  )

  var saved = Saved { decisions }
  expect saved.go_back(seen, day) is none
  expect saved.decisions == decisions
}
