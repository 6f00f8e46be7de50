part of briefing

spec fn is_in_given_order(listed: [Entry], notices: [(Text, Notice)]) -> Bool {
  every j in 0..listed.size {
    every i in 0..j {
      appears_before(
        notices,
        (listed[i].notice_id, listed[i].notice),
        (listed[j].notice_id, listed[j].notice),
      )
    }
  }
}

proof fn sorting_keeps_given_order(sorted: [Entry], unsorted: [Entry], notices: [(Text, Notice)]) {
  require is_in_given_order(unsorted, notices)
  require keeps_ties(sorted, unsorted, (a, b) => a.first_met() < b.first_met())
  claim if notices.all_distinct(given => given.0) { sorted.all_distinct(entry => entry.notice_id) }

  claim every j in 0..sorted.size {
    every i in 0..j {
      if sorted[i].passages[0].from == sorted[j].passages[0].from {
        appears_before(
          notices,
          (sorted[i].notice_id, sorted[i].notice),
          (sorted[j].notice_id, sorted[j].notice),
        )
      }
    }
  }
}
