import ../rules/helpers { cut_using, shot_with }

fn instruction_for(used: [(Int, Int)]) -> Text? {
  instruction(try work.job_for(shot_with([(1001, 1064, :approved)]), [cut_using(used)]))
}

test "an instruction names each end that grows, or says that no frame can be kept" {
  expect instruction_for([(1000, 1065)]) == "Extend v001: head 992–1000, tail 1065–1073"
  expect instruction_for([(2001, 2010)]) == "Remake v001 for another part of the take"
}
