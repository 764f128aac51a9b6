import ./helpers { between, cut_using, shot_with }

test "a shot is measured against the approved version that covers it, even an older one" {
  shot = shot_with([(1001, 1064, :approved), (1009, 1056, :approved), (990, 1100, :pending)])
  standing = Standing(shot, [cut_using([(1003, 1020), (1040, 1064)])])
  expect standing.version?.number == 1
  expect standing.spare() == (2, 0)
  expect standing.missing().is_empty()
}

test "only frames that are used count as missing" {
  standing = Standing(shot_with([]), [cut_using([(1009, 1056), (1070, 1072)])])
  expect standing.spare() == (8, -8)
  expect standing.missing() == [between(1070, 1072)]
}
