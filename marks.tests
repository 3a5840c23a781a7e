test "flags and a set both have just what was marked" (first: [u8; 3], later: List<u8>) {
  lookups = each(0, 256)
  var marks = Marks.of(first.map(group => Size(group)), 256, lookups)
  expect (marks is :set(_)) == (lookups == 0)

  for group in later { marks.add(group) }
  for group in 0..256 {
    expect marks.has(group) == (first.has(u8(group)) or later.has(u8(group)))
  }
}
