import file_details
import io
import system { FakeDisk }
import unix { FileInfo }

with Fs, Disk, FileInfo, FileControl = FakeDisk.new()

// Surveys a tree with passes a second apart, while `write` acts in each of the first pauses.
fn survey_beside(
  limit: PassLimit,
  busy_pauses: Int,
  write: concurrent fn(Int) fails io.Error,
) -> History {
  // The clock starts on a whole second, which would look like a coarse disk.
  _ = tasks.sleep(100ms)
  io.make_folders("tree/quiet")
  (history, _) = tasks.all(
    () => survey("tree", limit, 1s),
    () => {
      _ = tasks.sleep(500ms)
      for turn in 0..busy_pauses {
        write(turn)
        _ = tasks.sleep(1s)
      }
    },
  )

  history
}

test "the passes stop as soon as two agree" {
  busy_pauses = each(0..3)
  history = survey_beside(9, busy_pauses, turn => io.save("tree/log", "{turn}"))
  expect history.passes.size == busy_pauses + 2
  expect history.conclude().verdicts.all(verdict => verdict is :settled)
}

test "the passes stop at the limit if the writer doesn't" {
  limit = each(2, 5)
  history = survey_beside(limit, 9, turn => io.save("tree/log", "{turn}"))
  expect history.passes.size == limit
  expect history.conclude().verdicts[root] is not :settled
}

test "a top folder that's away for a while is waited for" {
  history = survey_beside(9, 3, turn => {
    if turn == 0 { io.rename("tree", "away") }
    if turn == 2 { io.rename("away", "tree") }
  })

  expect history.passes.size == 5
  expect history.conclude().verdicts == [:settled, :settled]
}

test "the pause outlasts a tick of the disk's clock, however short a one is asked for" {
  (nanos, expected) = each((123_456_789, 20ms), (0, 2010ms))
  Fs.time = 1_700_000_000_000_000_000 + nanos
  Fs.files["tree/file"] = []
  start = Clock.monotonic()
  expect survey("tree", 2, 0s).passes.size == 2
  expect expected <= Clock.monotonic() - start <= expected + 5ms
}

test "a top folder that can no longer be read is flagged as unreadable" {
  history = survey_beside(9, 1, _ => file_details.chmod("tree", 0))
  expect history.passes.size == 3
  expect history.conclude().verdicts == [:unreadable, :in_other_passes]
}

test "an entry that the disk keeps refusing as busy is unreadable, and isn't retried" {
  io.make_folders("tree/quiet")
  for _ in 0..2 { FileInfo.stat.answer_next(:failed(:busy)) }
  history = survey("tree", 5, 0s)
  expect history.passes.size == 2
  expect history.conclude().verdicts == [:unsettled_inside, :unreadable]
}
