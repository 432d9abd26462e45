expect ["0", " 1204 ", "1,204", "999,999,999"].filter_map(read_count)
  == [0, 1204, 1204, 999_999_999]

expect ["", "-1", "1,2", "1.204", ",204", "1204,000", "12a", "1000000000"].filter_map(read_count)
  .is_empty()
