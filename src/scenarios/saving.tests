// Runs the whole program with --output.
import file_details
import io
import json
import sim
import unix { Metadata }
import server/scenarios {
  CommandResult, main_host, read_file, run_command, start_command, wait, write_file,
}
import ../main { with_machine }
import ./helpers {
  as_writer, flagged, keep_busy, metadata, names_in, run_with, saved, set_mode, settled, text_at,
}

const last_good = "last good\n"

// Beside the tree, latest.json is a link to out/report.json, which has mode 600.
pub fn with_last_report(scene: fn()) {
  with_machine(() => {
    write_file("tree/a/x", "old\n")
    write_file("out/report.json", last_good)
    set_mode("out/report.json", 0o600)
    as_writer(() => {
      file_details.make_symlink("out/report.json", "latest.json")
      io.sync_parent("latest.json")  // So the link outlasts a power loss.
    })

    scene()
  })
}

// Runs a command that has to end with 2 and change nothing, and returns its message. With this
// pause, it wouldn't end in time if it made its passes.
fn refusal(arguments: Str) -> Text {
  watched: List<Path> = [".", "out", "out/report.json", "tree", "tree/a", "tree/a/x"]
  before = watched.map(path => metadata(path))
  wait(1s)
  process = start_command("{arguments} --pause 1h")
  expect process.wait_for_exit(1m) == 2 and process.stdout() == ""
  expect watched.map(path => metadata(path)) == before and read_file("out/report.json") == last_good
  process.stderr()
}

// The report is then longer than a save's buffer, so it's written in several pieces.
fn grow_tree() {
  for number in 0..200 { write_file("tree/{"n".repeat(200)}{number}", "") }
}

const top_unlisted = CommandResult {
  exit_code: 3,
  stderr: "held-still: --output 'out/report.json': nothing was saved, as a pass couldn't list 'tree'\n",
}

fn link_last_report(path: Path) {
  as_writer(() => file_details.make_hard_link("out/report.json", path))
}

const file_kept = CommandResult {
  exit_code: 3,
  stderr: "held-still: --output 'out/report.json': it has another name in DIR, which is never changed\n",
}

table Spot | path: Path {
  at_top   | "tree/twin"
  below    | "tree/a/twin"
  excluded | "tree/cache/twin"
  outside  | "out/twin"
}

// Each makes the spot another name for the last report or for a file of its own, or empties it.
type Relink = link(Spot) | copy_to(Spot) | unlink(Spot)
type Relinks = List<Relink> where it.size <= 4

fn relink(change: Relink) {
  (:link(spot) | :copy_to(spot) | :unlink(spot)) = change
  as_writer(() => {
    io.remove(spot.path)
    if change is :link(_) { file_details.make_hard_link("out/report.json", spot.path) }
    if change is :copy_to(_) { io.save(spot.path, last_good) }
  })
}

// A fault in a pass gives another report, as when it takes a third pass, but that has to be whole
// too.
fn is_whole_report(text: Str) -> Bool {
  _ = json.parse(text) catch _ { return false }
  text.starts_with(`{"all_settled":`) and text.ends_with("]}}\n")
}

test "--output saves just what would have been printed" with scenarios {
  with_last_report(() => {
    names = names_in(".")
    expect run_command("tree --output tree.json") == CommandResult {}
    expect saved("tree.json") == run_command("tree")
    expect names_in(".") == names + ["tree.json"]
  })
}

test "-o replaces the last report, and leaves no other file" with scenarios {
  with_last_report(() => {
    write_file("tree/app.log", "line\n")
    expect run_command("tree --exclude '*.log' -o out/report.json") == CommandResult {}
    result = saved("out/report.json")
    expect result == run_command("tree --exclude '*.log'")
    expect settled(result) == [".", "a", "a/x"] and flagged(result) == ["app.log excluded"]
    expect names_in("out") == ["report.json"]
  })
}

test "if --output is given twice, only the last FILE is saved" with scenarios {
  with_last_report(() => {
    expect run_command("tree -o out/report.json --output second.json") == CommandResult {}
    expect settled(saved("second.json")) == [".", "a", "a/x"]
    expect read_file("out/report.json") == last_good
  })
}

test "FILE's path may go through the tree, if it leads out again" with scenarios {
  with_last_report(() => {
    printed = run_command("tree")
    expect run_command("tree -n 2 --pause 0s -o tree/a/../../report.json") == CommandResult {}
    result = saved("report.json")
    expect settled(result) == [".", "a", "a/x"] and result.stdout.contains(`"passes":2,`)
    expect result == printed and run_command("tree") == printed
  })
}

test "a partly settled report is saved through a link, and keeps its mode" with scenarios {
  with_last_report(() => {
    write_file("tree/log", "")
    link = metadata("latest.json")
    result = run_with("-o latest.json", 3, pause => {
      keep_busy("tree/log", pause)
      expect read_file("out/report.json") == last_good and names_in("out") == ["report.json"]
    })

    expect result
      == CommandResult { exit_code: 1, stderr: "held-still: 2 of 4 paths settled in 3 passes\n" }
    expect metadata("latest.json") == link and metadata("out/report.json")?.mode == 0o600
    expect settled(saved("out/report.json")) == ["a", "a/x"]
  })
}

test "a save keeps the file's permissions, but not a set-ID or sticky bit" with scenarios {
  (before, after) = each((0o200, 0o200), (0o640, 0o640), (0o666, 0o666), (0o7755, 0o755))
  with_last_report(() => {
    set_mode("out/report.json", before)
    expect run_command("tree -o latest.json") == CommandResult {}
    expect metadata("out/report.json")?.mode == after
  })
}

test "FILE may be a link to a file that's yet to be made, or out of the tree" with scenarios {
  link: Path = each("latest.json", "tree/latest.json")
  with_last_report(() => {
    scenarios.remove_file("out/report.json")
    as_writer(() => file_details.make_symlink("../latest.json", "tree/latest.json"))
    expect run_command("tree -o {link}") == CommandResult {}
    expect saved("out/report.json") == run_command("tree") and metadata(link)?.kind == :link
  })
}

test "a run with no tree to list leaves the last report, and says the same as without --output"
    with scenarios {
  top = each("nowhere", "no/where", "tree/a/x", "tree/a/x/y")
  with_last_report(() => {
    expect refusal("{top} --output out/report.json") == refusal(top)
  })
}

test "if neither DIR nor FILE will do, the message is about DIR" with scenarios {
  with_last_report(() => {
    expect refusal("nowhere -o missing/report.json")
      == "held-still: \"nowhere\": no such file or folder\n"
  })
}

test "a FILE that won't do is refused before any pass" with scenarios {
  (file, reason) = each(
    ("missing/report.json", "no such file or folder"),
    ("missing/../report.json", "no such file or folder"),
    ("tree/missing/report.json", "no such file or folder"),
    (`back\slash/report.json`, "no such file or folder"),
    ("out", "it's a folder"),
    ("out/", "it's a folder"),
    (".", "it's a folder"),
    ("out/report.json/x", "it isn't a folder"),
    ("pipe", "it's a pipe, a socket or a device that can't be used here"),
    ("/dev/null", "it's a pipe, a socket or a device that can't be used here"),
    ("locked/report.json", "access is denied"),
    ("read_only", "access is denied"),
    ("loop", "the path or the operation is invalid"),
  )

  with_last_report(() => {
    as_writer(() => {
      file_details.make_pipe("pipe", 0o644)
      file_details.make_folder("locked", 0o555)
      file_details.make_symlink("loop", "loop")
      io.save("read_only", last_good)
    })

    set_mode("read_only", 0o444)
    expect refusal("tree -o '{file}'") == "held-still: --output '{file}': {reason}\n"
  })
}

test "an empty name for FILE, a dash or no name is refused before any pass" with scenarios {
  file = each("''", "-", "")
  with_last_report(() => {
    expect refusal("tree -o {file}").starts_with("held-still: --output")
  })
}

test "a FILE in the tree is refused before any pass, however it's reached" with scenarios {
  top = each("tree", "current", "tree --exclude '*'", "tree --exclude cache/")
  file = each(
    "tree/new",
    "tree/a/x",
    "tree/cache/report.json",
    "out/../tree/new",
    "current/new",
    "to_old",
    "to_new",
    "to_link",
  )
  with_last_report(() => {
    write_file("tree/cache/c", "c\n")
    as_writer(() => {
      file_details.make_symlink("tree", "current")
      file_details.make_symlink("tree/a/x", "to_old")
      file_details.make_symlink("tree/a/new", "to_new")
      file_details.make_symlink("to_new", "to_link")
    })

    expect refusal("{top} -o {file}")
      == "held-still: --output '{file}': it's inside DIR, which is never changed\n"
  })
}

test "a disk that fills partway through leaves the last report, and no other file" with scenarios {
  with_last_report(() => {
    grow_tree()
    size = run_command("tree").stdout.size
    expect size > 70_000

    room = each(0, 1, 70_000, size - 1)
    main_host().edit_disk(disk => disk.free_bytes = room)
    expect run_command("tree --exclude '*.log' -o out/report.json") == CommandResult {
      exit_code: 3,
      stderr: "held-still: --output 'out/report.json': the disk is full\n",
    }

    expect read_file("out/report.json") == last_good and names_in("out") == ["report.json"]
  })
}

test "a FILE that stops being fit during the passes ends the run with 3" with scenarios {
  (target, reason): (Path, Str) = each(
    ("tree/a/x", "it's inside DIR, which is never changed"),
    ("tree/new", "it's inside DIR, which is never changed"),
    ("out", "it's a folder"),
    ("/dev/null", "it's a pipe, a socket or a device that can't be used here"),
  )

  with_last_report(() => {
    report = run_command("tree")
    result = run_with("-o latest.json", 2, _ => as_writer(() => {
      io.remove("latest.json")
      file_details.make_symlink(target, "latest.json")
    }))

    expect result
      == CommandResult { exit_code: 3, stderr: "held-still: --output 'latest.json': {reason}\n" }
    expect run_command("tree") == report and read_file("out/report.json") == last_good
  })
}

test "a tree that goes away, or can't be read any more, leaves the last report" with scenarios {
  (is_gone, is_back) = each((true, false), (true, true), (false, false))
  with_last_report(() => {
    result = run_with("-o out/report.json", 5, pause => {
      if pause == 1 and is_gone { as_writer(() => io.rename("tree", "away")) }
      if pause == 1 and not is_gone { set_mode("tree", 0) }
      if pause == 4 and is_back { as_writer(() => io.rename("away", "tree")) }
    })

    expect result == top_unlisted
    expect read_file("out/report.json") == last_good and names_in("out") == ["report.json"]
  })
}

test "a manifest from before the tree went away is saved" with scenarios {
  with_last_report(() => {
    write_file("tree/log", "")
    result = run_with("-o out/report.json", 5, pause => {
      if pause <= 2 { keep_busy("tree/log", pause) }
      if pause == 3 { as_writer(() => io.rename("tree", "away")) }
    })

    report = saved("out/report.json")
    expect result.exit_code == 1 and names_in("out") == ["report.json"]
    expect report.stdout.contains(`"agreed_passes":[2,3]`) and settled(report) == ["a", "a/x"]
  })
}

test "a report with nothing settled is saved, if the top was swapped for another" with scenarios {
  with_last_report(() => {
    result = run_with("-o out/report.json", 2, _ => as_writer(() => {
      io.rename("tree", "away")
      io.make_folders("tree")
    }))

    expect result
      == CommandResult { exit_code: 1, stderr: "held-still: 0 of 3 paths settled in 2 passes\n" }
    expect settled(saved("out/report.json")).is_empty()
  })
}

test "a FILE with a hard link in the tree isn't replaced" with scenarios {
  (link, made_after): (Path, Int) = each(("tree/a/x", 0), ("tree/a/kept", 1))
  with_last_report(() => {
    if made_after == 0 {
      as_writer(() => io.remove(link))
      link_last_report(link)
    }

    var before = metadata(link)
    result = run_with("-o out/report.json", 5, pause => if pause == made_after {
      link_last_report(link)
      before = metadata(link)
    })

    expect result == file_kept and names_in("out") == ["report.json"]
    expect text_at("out/report.json") == last_good and text_at(link) == last_good
    expect metadata(link)?.links == 2 and metadata(link)?.changed == before?.changed
  })
}

test "a FILE whose other hard link is outside the tree is replaced" with scenarios {
  with_last_report(() => {
    link_last_report("out/monday.json")
    expect run_command("tree -o out/report.json") == CommandResult {}
    expect saved("out/report.json") == run_command("tree")
    expect read_file("out/monday.json") == last_good
    expect names_in("out") == ["monday.json", "report.json"]
  })
}

test "a save changes nothing that's kept, and is refused only if it would" (
  changes: Relinks,
  is_by_link: Bool,
) with scenarios {
  file = if is_by_link { "latest.json" } else { "out/report.json" }
  kept: List<Path> = ["tree", "tree/a", "tree/a/x", Spot.at_top.path, Spot.below.path]
  with_last_report(() => {
    as_writer(() => io.make_folders("tree/cache"))
    var before = List<Metadata?>(), last_report: Metadata? = none
    result = run_with("--exclude cache -o {file}", changes.size + 2, pause => {
      keep_busy("tree/log", pause)
      if changes.get(pause - 1) is some(change) { relink(change) }
      (before, last_report) = (kept.map(path => metadata(path)), metadata("out/report.json"))
    })

    expect kept.map(path => metadata(path)?.changed) == before.map(entry => entry?.changed)
    is_in_tree = before.any(entry => entry?.inode == last_report?.inode)
    expect result.exit_code == if is_in_tree { 3 } else { 1 }
    expect (text_at("out/report.json") == last_good) == is_in_tree
  })
}

test "whatever fails, FILE is as it was or whole, and 0 or 1 means it's saved" with scenarios {
  is_first_run = each(false, true)
  with_last_report(() => {
    if is_first_run { scenarios.remove_file("out/report.json") }
    before = read_file("out/report.json")
    report = run_command("tree").stdout
    var exit_code = 0
    simulate(() => { exit_code = run_command("tree -o latest.json").exit_code })
    scenarios.power_loss()

    now = read_file("out/report.json")
    if now == before {
      expect exit_code is 2 | 3 | 137 | 143  // The last two are from SIGKILL and SIGTERM.
    } else {
      expect now is some(text) and is_whole_report(text)
    }

    // The next run removes any hidden file that this one left.
    expect run_command("tree -o latest.json") == CommandResult {}
    expect read_file("out/report.json") == report and names_in("out") == ["report.json"]
  })
}

test "if any one change to the disk fails, the run makes up for it or says so" with scenarios {
  passing = each(0..=12)
  with_last_report(() => {
    set_mode("out/report.json", 0o640)
    report = run_command("tree").stdout
    main_host().edit_disk(disk => disk.failing_changes = [passing])
    result = run_command("tree -o out/report.json")
    main_host().edit_disk(disk => {
      if passing == 12 { expect not disk.failing_changes.is_empty() }  // So none was left out.
    })

    // A save gets over some failures, such as one to remove the trial's file.
    now = read_file("out/report.json")
    mode = metadata("out/report.json")?.mode
    if mode != 0o640 {
      expect result.exit_code == 3 and now == report and mode == 0o600
      expect result.stderr.contains("--output 'out/report.json': the report was saved, but")
    } else if result.exit_code == 0 {
      expect result == CommandResult {} and now == report
    } else {
      expect result.exit_code is 2 | 3 and result.stdout == ""
      expect result.stderr.starts_with("held-still: --output 'out/report.json': ")
      expect now == last_good or (now == report and result.exit_code == 3)
    }

    expect names_in("out") == ["report.json"]
  })
}

test "a reader and a second run, at any moment of a run, meet only whole reports" with scenarios {
  operation = each(1..=150)
  with_last_report(() => {
    (first_report, second_report) = (run_command("tree").stdout, run_command("tree/a").stdout)
    (first, second) = sim.pause_at_file_operation(
      operation,
      1m,
      () => run_command("tree -o latest.json"),
      _ => {
        seen = read_file("out/report.json")
        expect seen == last_good or seen == first_report
        expect run_command("tree/a -o out/report.json") == CommandResult {}
        expect read_file("out/report.json") == second_report
      },
    )

    if operation == 150 { expect second is none }  // So no moment was left out.

    now = read_file("out/report.json")
    expect first == CommandResult {} and (now == first_report or now == second_report)
    expect names_in("out") == ["report.json"]
  })
}
