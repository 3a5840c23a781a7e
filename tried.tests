fn after_dropping_4_to_6(start: Size, end: Size) -> List<(Size, Size)> {
  var tried = Tried.new()
  tried.add(Chunk { start, end })
  tried.follow_drop(Chunk { start: 4, end: 6 })
  tried.chunks.map(chunk => (chunk.start, chunk.end))
}

test after_dropping_4_to_6 {
  2, 9 => [(2, 7)]
  4, 7 => [(4, 5)]
  3, 6 => [(3, 4)]
  4, 6 => []
  4, 5 => []
  3, 5 => []
  5, 9 => []
  0, 4 => []
  6, 8 => []
}
