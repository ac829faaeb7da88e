// The verdict on each heading, with a tolerance of 2°.
fn verdicts(headings: [Value]) -> List<Verdict> {
  vote = Vote(:compass, 2, copy headings)
  headings.map(heading => vote.verdict(heading))
}

expect verdicts([10]) == [:unchecked]

test "two sensors agree up to the tolerance, and are disputed beyond it" {
  expect verdicts([359, 1]) == [:agreed, :agreed]
  expect verdicts([359, 1.000001]) == [:disputed, :disputed]
}

test "a third sensor settles a dispute, unless it agrees with neither" {
  expect verdicts([359.5, 180, 0.5]) == [:agreed, :outvoted, :agreed]
  expect verdicts([0, 120, 240]) == [:disputed, :disputed, :disputed]
}

test "a sensor in the middle backs those on both sides" {
  expect verdicts([358, 0, 2]) == [:agreed, :agreed, :agreed]
}

test "half isn't a majority" {
  expect verdicts([10, 10, 50, 50]).all(verdict => verdict is :disputed)
  expect verdicts([10, 10, 50, 90]).all(verdict => verdict is :disputed)
}
