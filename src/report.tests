// Each pair says how much longer than 1 a run is, and the gap after it.
test "a set is worded as just its runs" (start: u8, sizes: List<(u8, u8)>) {
  var corrections = BitSet.new(), runs = List<Text>(), next = Int(start) + 1
  for (extra, gap) in sizes {
    for number in next..=next + extra { corrections.add(number - 1) }
    runs.push(if extra == 0 { "#{next}" } else { "#{next}-{next + extra}" })
    next += Int(extra) + gap + 2
  }

  expect numbers(corrections) == runs.join(" ")
}

test "a correction on no sheet is waiting, or else cancelled, or else turned away" {
  (waiting, cancelled) = (BitSet.of([0, 1]), BitSet.of([1, 2]))
  expect List.filled_by(4, c => why_on_no_sheet(c, waiting, cancelled))
    == [:waiting, :waiting, :cancelled, :turned_away]
}
