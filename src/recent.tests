test "room is made by age, then by the latest miss, and then by the tie-break" {
  (first, dropped) = each(
    (Entry { rewrite: 0, used_at: 4 }, 0),
    (Entry { rewrite: 0, used_at: 5, missed_at: 4 }, 0),
    (Entry { rewrite: 0, used_at: 5, missed_at: 2 }, recent_count - 1),
    (Entry { rewrite: 0, used_at: 5, missed_at: 3 }, recent_count - 1),
  )
  var recent = Recent {
    entries: List.filled_by(recent_count, rewrite => Entry { rewrite, used_at: 5, missed_at: 3 }),
  }

  recent.entries[0] = first
  tie_break = List.filled_by(recent_count + 1, rewrite => -rewrite)
  expect recent.add(recent_count, 6, tie_break) == dropped
}
