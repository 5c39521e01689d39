import ./helpers { all_poses, pose_of }
import ./pose { Pose }

test "every pose looks different, and fills the same frame" {
  figures = all_poses().map(pose => figure(Sight(pose, :nothing), :nothing))
  expect Set.of(figures).size == figures.size
  expect figures.all(rows => rows.all(row => row.size == 10))
}

test "the basket hides both tails" {
  yours = Sight(pose_of([:flat, :wrapped, :staring]), :basket)
  hers = Sight(pose_of([:forward, :lashing]), :basket)
  expect standoff(yours, hers, :basket) == [
    `    ###=-___-=       |\_|\ ###`,
    `    ###( O.O )      ( o.o )###`,
    `    ###(_m_m_)      (_m_m_)###`,
  ]
}

test "the paw isn't drawn" {
  pointing = Sight(Pose { paw: each(:hallway, :radiator, :bowl) }, :nothing)
  expect figure(pointing, :nothing) == figure(Sight(Pose {}, :nothing), :nothing)
}
