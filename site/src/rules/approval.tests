import ./helpers { Small, clip, cut_using, day, shot_with }

test "an approval reaches to the last frame of each handle, and no further" {
  shot = shot_with([(1001, 1064, :approved)])
  expect status(shot, [cut_using([(1001, 1064)])]) == :approved
  expect status(shot, [cut_using([(1000, 1064)])]) == :needs_extension
  expect status(shot, [cut_using([(1001, 1065)])]) == :needs_extension
}

test "two approved versions can't share the frames between them" {
  shot = shot_with([(1001, 1064, :approved), (1040, 1100, :approved)])
  (feature, trailer) = (cut_using([(1009, 1056)]), cut_using([(1060, 1090)]))
  expect status(shot, [feature]) == :approved
  expect status(shot, [trailer]) == :approved
  expect status(shot, [feature, trailer]) == :needs_extension
  expect status(shot, [feature, Cut { ..trailer, is_active: false }]) == :approved
}

test "a longer version counts only once it's approved" {
  longer = [cut_using([(1009, 1070)])]
  expect status(shot_with([(1001, 1064, :approved), (1001, 1078, :pending)]), longer) == :in_review
  expect status(shot_with([(1001, 1064, :approved), (1001, 1078, :rejected)]), longer)
    == :needs_extension
  expect status(shot_with([(1001, 1064, :approved), (1001, 1078, :approved)]), longer) == :approved
}

test "a shot with nothing usable is compared with its order" {
  shot = shot_with([(900, 1200, :rejected)])
  expect status(shot, [cut_using([(1001, 1064)])]) == :in_progress
  expect status(shot, [cut_using([(1001, 1065)])]) == :needs_extension
}

test "a shot can't be dropped before it has been in a cut" {
  var shot = shot_with([(1001, 1064, :approved)])
  others = [Cut { name: "Feature", clips: [clip("B", 1009, 1056)] }]
  expect status(shot, others) == :not_cut_in
  shot.history.push(shots.Entry {
    day,
    event: :recut("Feature", "Week 1", [], [shot.brief.frames]),
  })

  expect status(shot, others) == :dropped
}
