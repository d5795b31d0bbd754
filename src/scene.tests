import ./helpers { pole, wall }

test "the camera leaves the scaffolder only to show the reason for a refusal" {
  job = Job.new(wall)
  high = Highlight { breaking: [:piece(pole(2, 11))] }
  expect 1 <= camera_for(job, high, 20).row(11) < 20
  expect camera_for(job, Highlight { ..high, is_lasting: true }, 20).row(0) == 19
  expect camera_for(job, Highlight { breaking: [:piece(pole(2, 5))] }, 20).row(0) == 19
}
