import ./helpers { Small, between, cut_using, day, shot_with }
import ./shots { Brief, Review }

fn job_with(delivered: [(Int, Int, Review)], used: [(Int, Int)]) -> Job {
  job_for(shot_with(delivered), [cut_using(used)]) else panic("there should be a job")
}

test "only the short end grows, and it gets a fresh handle" {
  job = job_with([(1001, 1064, :approved)], [(1001, 1070)])
  expect job.deliver == between(1001, 1078)
  expect job.new_frames == [between(1065, 1078)]
  expect job.frame_count() == 14
}

test "two uses can make both ends short" {
  job = job_with([(1001, 1064, :approved)], [(1060, 1065), (1000, 1010)])
  expect job.new_frames == [between(992, 1000), between(1065, 1073)]
  expect job.frame_count() == 18
}

test "a move to another part of the take doesn't order the frames in between" {
  job = job_with([(1001, 1064, :approved)], [(2001, 2010)])
  expect job.new_frames == [between(1993, 2018)]
}

test "the nearest version is extended, unless it was rejected" {
  job = job_with(
    [(1001, 1064, :approved), (1001, 1080, :pending), (1001, 1089, :rejected)],
    [(1009, 1090)],
  )
  expect job.kind is :extend(Version { number: 2, .. })
  expect job.frame_count() == 18
}

test "of versions that are equally near, the newest approved one is extended" {
  job = job_with(
    [(1001, 1064, :approved), (1001, 1064, :approved), (1001, 1064, :pending)],
    [(1009, 1090)],
  )
  expect job.kind is :extend(Version { number: 2, .. })
}

test "frames that are already awaiting review aren't ordered again" {
  job = job_with([(1001, 1064, :approved), (1001, 1080, :pending)], [(1009, 1080)])
  expect job.kind is :review(Version { number: 2, .. })
  expect job.frame_count() == 0
}

test "a shot with nothing usable is made whole" {
  job = job_with([(1001, 1064, :rejected)], [(1009, 1070)])
  expect job.kind == :make
  expect job.new_frames == [between(1001, 1078)]
}

test "doing a job and approving it approves the shot" (
  delivered: [(Small, Small, Review)],
  used: [(Small, Small)],
  handles: Small,
) {
  var shot = shot_with(delivered.map(((a, b, review)) => (Int(a), Int(b), review)))
  shot.brief = Brief { frames: between(10, 14), handles }
  all_cuts = [cut_using(used.map(((a, b)) => (Int(a), Int(b))))]
  job = job_for(shot, all_cuts) else return
  shot.versions.push(Version { number: 99, frames: job.deliver, day, review: :approved })
  expect approval.status(shot, all_cuts) == :approved
}
