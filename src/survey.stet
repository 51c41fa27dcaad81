// Repeats passes over a tree until two in a row agree, or the limit is reached.
import system { FileTime }
import tasks
import ./birth_times { has_births_read }
import ./births { Births }
import ./exclusions { Exclusions }
import ./history { History }
import ./passes { Pass }
import ./paths { root }
import ./suspects { Suspects }
import ./walk

pub type PassLimit = Int where it >= 2

// Linux stamps files from a clock that ticks at least every 10 ms. Some disks keep only whole
// seconds, and FAT only even ones.
const fine_tick = 10ms
const coarse_tick = 2s

// Two changes within one tick get the same change time, so a pass that follows too soon could take
// a file that's still being written for one that's holding still. Waiting out the tick rules that
// out.
fn shortest_pause(history: History) -> Duration {
  claim result >= 20ms
  claim (result >= 2010ms)
    == (history.passes.last() is some(pass) and any id in 0..history.paths.count() {
      pass.at(id) is :found(stamp) and stamp.changed.subsecond_nanos == 0
    })

  last = history.passes.last() else panic("a pause follows a pass")
  for id in 0..history.paths.count() {
    sighting = last.at(id)
    if sighting.stamp() is some(stamp) and stamp.changed.subsecond_nanos == 0 {
      return coarse_tick + fine_tick
    }
  }

  fine_tick * 2
}

// Nothing cancels this task, so it always sleeps in full. A claim can't name tasks.sleep itself.
fn sleep(time: Duration) { _ = tasks.sleep(time) }

// Fails only if the first pass can't list the top folder.
pub fn survey(
  top: Path,
  limit: PassLimit,
  pause: Duration,
  exclusions: Exclusions = Exclusions.new(),
) -> History {
  claim walk.read_pass.calls.size <= limit
  claim if fails { walk.read_pass.calls.size == 1 and walk.read_pass failed }
  claim if succeeds { 2 <= result.passes.size <= limit }
  claim if succeeds { walk.read_pass.calls.size == result.passes.size }

  claim before walk.read_pass(exclusions: used) { identical(used, exclusions) }

  // Whatever a pass saw has a number, and so gets a verdict.
  claim if succeeds {
    every pass in result.passes { pass.is_within(result.paths.count()) }
  }

  // It stops as soon as two passes agree, and short of the limit it stops for nothing else.
  claim if succeeds {
    every later in 1..result.passes.size - 1 { not result.agreed_at(later) }
  }

  claim if succeeds {
    result.agreed_at(result.passes.size - 1) or result.passes.size == limit
  }

  // It pauses before each pass but the first, for as long as was asked or as the last pass needs.
  claim before walk.read_pass { sleep.calls.size == walk.read_pass.calls.size }
  claim before sleep(time) {
    any shortest_pause(so_far) returned shortest {
      so_far.passes.size == walk.read_pass.calls.size and time == max(pause, shortest)
    }
  }

  // Each pass starts out knowing all that the earlier ones saw.
  claim before walk.read_pass(suspects: known, previous: previous) {
    known.has_noted_all(previous)
      and every walk.read_pass returned pass { known.has_noted_all(pass) }
  }

  // The births that it goes by are just those that it read, from a tick before its start onward.
  claim before walk.read_pass(suspects: known) {
    Clock.now.calls.size == 1
      and any Clock.now returned start { known.since == FileTime.of(start - 20ms) }
  }

  claim if succeeds {
    any Suspects.new(since) returned _ { has_births_read(result.births, Births.new(), since) }
  }

  // A file's times can be up to a tick behind the clock.
  var history = History.new(), suspects = Suspects.new(FileTime.of(Clock.now() - fine_tick * 2))
  history.add_pass((edit paths, edit births, previous) => {
    walk.read_pass(top, edit paths, edit births, edit suspects, previous, exclusions)
  })

  while history.passes.size < limit and not history.is_quiet() {
    invariant history.passes.last() is some(last) and suspects.has_noted_all(last)
    invariant walk.read_pass.calls.size == history.passes.size
    invariant sleep.calls.size == history.passes.size - 1

    sleep(max(pause, shortest_pause(history)))
    history.add_pass((edit paths, edit births, previous) => {
      walk.read_pass(top, edit paths, edit births, edit suspects, previous, exclusions) catch e {
        // A writer may be swapping the top folder, which is churn like any other.
        var pass = Pass.empty()
        if e.reason is not (:missing | :not_folder) {
          pass.record(root, walk.after_failure(e.reason), previous)
        }

        pass
      }
    })
  }

  history
}
