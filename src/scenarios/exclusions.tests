// Runs the whole program with --exclude and --one-file-system.
import file_details
import io
import server/scenarios { CommandResult, run_command, write_file }
import ../main { with_machine, with_tree }
import ./helpers {
  as_writer, churn_lines, flagged, keep_busy, mount, run_with, saved, set_mode, settled,
}
import ./saving { with_last_report }

const usual = "--exclude '*.log' --exclude cache/"
const usually_settled: List<Text> = [".", "data", "data/a", "data/cache", "data/old"]

const usually_flagged: List<Text> = [
  "app.log excluded",
  "cache excluded",
  "data/old/b.log excluded",
]

fn with_logs_and_cache(scene: fn()) {
  with_machine(() => {
    for path in ["app.log", "cache/x", "data/a", "data/cache", "data/old/b.log"] {
      write_file("tree/{path}", "")
    }

    scene()
  })
}

fn turn_into_folder(pause: Int) {
  if pause != 1 { return }
  scenarios.remove_file("tree/data/cache")
  as_writer(() => io.make_folders("tree/data/cache"))
}

test "a bad pattern is refused, and named as it was given" with scenarios {
  pattern = each("../a", "log[0-9]", "a//x", `spool\`, "")
  others = each("", "--exclude '*.log'", "--one-file-system")
  with_tree(() => {
    result = run_command("tree {others} --exclude '{pattern}'")
    expect result.exit_code == 2 and result.stdout == ""
    expect result.stderr.starts_with("held-still: --exclude '{pattern}': ")
  })
}

test "a tree that's busy only where it's excluded settles in two passes" with scenarios {
  mode = each(0o755, 0o300)
  (is_mounted, options, echo) = each(
    (false, usual, `"exclude":["*.log","cache/"],"one_file_system":false,`),
    (true, "--exclude '*.log' --one-file-system", `"exclude":["*.log"],"one_file_system":true,`),
  )

  with_logs_and_cache(() => {
    if is_mounted { mount("tree/cache") }
    set_mode("tree/cache", mode)
    result = run_with(options, 5, pause => {
      keep_busy("tree/app.log", pause)
      write_file("tree/cache/{pause}", "")
    })

    expect result.exit_code == 0
    expect result.stdout.lines()[..2]
      == [`{"all_settled":true,"passes":2,"agreed_passes":[1,2],`, echo]
    expect settled(result) == usually_settled and flagged(result) == usually_flagged
    expect result.stdout.count(`"why":"excluded","seen_in":[1,2]}`) == 3
    expect churn_lines(result, "moves") == [] and churn_lines(result, "restless") == []
  })
}

test "a pattern excludes what it matches, and all the rest settles" with scenarios {
  (pattern, words) = each(
    ("cache", "cache data/cache"),
    ("/cache", "cache"),
    ("./*.log", "app.log"),
    ("data/**/*.log", "data/old/b.log"),
    ("data/**/a", "data/a"),
    ("data/?", "data/a"),
    ("data/**", "data/a data/cache data/old"),
    ("data/**/", "data/old"),
    ("*", "app.log cache data"),
    ("*/", "cache data"),
    (`\*`, ""),
    ("APP.LOG", ""),
    ("tree", ""),
    ("-n", ""),
  )

  excluded = words.words().list()
  paths = ". app.log cache cache/x data data/a data/cache data/old data/old/b.log".words()
    .map(path => copy path)
  with_logs_and_cache(() => {
    result = run_command("tree --exclude '{pattern}'")
    expect result.exit_code == 0
    expect flagged(result) == excluded.map(path => "{path} excluded")
    expect settled(result)
      == paths.filter(path => not excluded.any(top => "{path}/".starts_with("{top}/")))
  })
}

test "plain patterns of each kind exclude just what they name, beside a wild one" with scenarios {
  patterns = ["/a/x", "y", "cache/", `./b/\*`, "*.log"].map(pattern => "--exclude '{pattern}'")
  with_last_report(() => {
    for path in ["a/y", "b/x", "b/*", "b/cache", "b/app.log", "cache/c"] {
      write_file("tree/{path}", "old\n")
    }

    expect run_command("tree {patterns.join(" ")} -o out/report.json") == CommandResult {}
    result = saved("out/report.json")
    expect settled(result) == [".", "a", "b", "b/cache", "b/x"]
    expect flagged(result)
      == ["a/x", "a/y", "b/*", "b/app.log", "cache"].map(path => "{path} excluded")
  })
}

test "a dash and braces are plain in a pattern, and the report echoes each option" with scenarios {
  options = `--exclude -n --exclude 'a/**/?.log' --exclude '{b,c}' --one-file-system`
  with_machine(() => {
    for path in ["a/x", "-n", "1.log", "a/1.log", "a/12.log", "a/d/2.log", "b", `{b,c}`] {
      write_file("tree/{path}", "old\n")
    }

    expect run_command("tree {options} -o report.json") == CommandResult {}
    result = saved("report.json")
    expect settled(result) == [".", "1.log", "a", "a/12.log", "a/d", "a/x", "b"]
    expect flagged(result) == ["-n", "a/1.log", "a/d/2.log", `{b,c}`].map(path => "{path} excluded")
    expect result.stdout.contains(`"exclude":["-n","a/**/?.log","{b,c}"],"one_file_system":true,`)
  })
}

test "what's moved to or from an excluded place has vanished or appeared" with scenarios {
  with_logs_and_cache(() => {
    result = run_with(usual, 2, _ => as_writer(() => {
      io.rename("tree/data/a", "tree/cache/a")
      io.rename("tree/cache/x", "tree/data/old/x")
    }))

    expect result.exit_code == 1
    expect settled(result) == ["data/cache"]
    expect flagged(result) == [
      ". unsettled_inside",
      "app.log excluded",
      "cache excluded",
      "data changed",
      "data/a vanished",
      "data/old changed",
      "data/old/b.log excluded",
      "data/old/x appeared",
    ]
    expect churn_lines(result, "moves") == []
    expect churn_lines(result, "restless") == [
      `{"folder":"data","changed_in":[2],"never_still":true}`,
      `{"folder":"data/old","changed_in":[2],"never_still":true}`,
    ]
  })
}

test "a file that becomes an excluded folder is excluded once two passes agree" with scenarios {
  with_logs_and_cache(() => {
    result = run_with(usual, 5, turn_into_folder)
    expect result.exit_code == 0
    expect result.stdout.contains(`"passes":3,"agreed_passes":[2,3]`)
    expect result.stdout.contains(`{"path":"data/cache","why":"excluded","seen_in":[1,2,3]}`)
    expect churn_lines(result, "restless")
      == [`{"folder":"data","changed_in":[2],"never_still":false}`]
  })
}

test "a file that becomes an excluded folder has vanished until two passes agree" with scenarios {
  with_logs_and_cache(() => {
    result = run_with(usual, 2, turn_into_folder)
    expect result.exit_code == 1
    expect settled(result) == ["data/a", "data/old"]
    expect result.stdout.contains(`{"path":"data/cache","why":"vanished","seen_in":[1,2]}`)
    expect flagged(result).has("data changed")
  })
}

test "renaming an excluded entry changes its folder, and both names stay excluded" with scenarios {
  passes = each(2, 3)
  with_logs_and_cache(() => {
    result = run_with(usual, passes, pause => {
      if pause == 1 { as_writer(() => io.rename("tree/app.log", "tree/old.log")) }
    })

    expect flagged(result).has(". changed") == (passes == 2)
    expect flagged(result).filter(line => line != ". changed")
      == usually_flagged + ["old.log excluded"]
    expect result.stdout.contains(`{"path":"app.log","why":"excluded","seen_in":[1]}`)
    expect churn_lines(result, "moves") == []
  })
}

test "a kept file that's written through an excluded hard link has changed" with scenarios {
  with_logs_and_cache(() => {
    as_writer(() => file_details.make_hard_link("tree/data/a", "tree/cache/twin"))
    result = run_with(usual, 2, _ => as_writer(() => io.append_lines("tree/cache/twin", "line\n")))
    expect flagged(result).has("data/a changed") and churn_lines(result, "moves") == []
  })
}

test "what's excluded doesn't count toward the largest pair" with scenarios {
  with_logs_and_cache(() => {
    result = run_with(usual, 4, pause => {
      keep_busy("tree/data/a", pause)
      if pause == 2 { scenarios.remove_file("tree/data/old/b.log") }
    })

    expect result.stdout.contains(`"passes":4,"agreed_passes":[3,4]`)
  })
}

test "another disk is excluded only if that's asked, and never if it's the top" with scenarios {
  with_tree(() => {
    as_writer(() => io.make_folders("tree/b/inner"))
    mount("tree/b")
    result = run_command("tree --one-file-system")
    expect flagged(result) == ["b excluded"]
    expect result.stdout.contains(`"exclude":[],"one_file_system":true,`)
    expect flagged(run_command("tree")) == [] and flagged(run_command("tree --exclude z")) == []
    expect settled(run_command("tree/b --one-file-system")) == [".", "inner", "y"]
  })
}
