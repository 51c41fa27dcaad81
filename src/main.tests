// These tests run the real main on a simulated machine.
import file_details
import io
import json
import sim
import unix { Metadata }
import server/scenarios {
  CommandResult, main_host, read_file, run_command, start_command, wait, write_file,
}
import ./scenarios/helpers {
  as_writer, churn_lines, flagged, keep_busy, metadata, mount, names_in, run_beside, run_with,
  saved, set_mode, settled, text_at,
}

fn with_tree(scene: fn()) {
  files = [("tree/a/x", "one".bytes), ("tree/b/y", "two".bytes), ("tree/logs/app", "".bytes)]
  scenarios.run(main, autostart: false, files: files, scene)
}

test "a quiet tree settles in two passes" with scenarios {
  times = `"modified_ns":"1803891599998000000","changed_ns":"1803891599998000000"}`
  lines = [
    `{"all_settled":true,"passes":2,"agreed_passes":[1,2],`,
    `"settled":[`,
    `{"path":".","kind":"folder","id":"1:8","size":4096,"mode":"0755","user":0,"group":0,"links":2,`
      + times
      + ",",
    `{"path":"x","kind":"file","id":"1:9","size":3,"mode":"0644","user":0,"group":0,"links":1,`
      + times,
    `],`,
    `"churn":{`,
    `"flagged":[`,
    `],`,
    `"moves":[`,
    `],`,
    `"restless":[`,
    `]}}`,
  ]

  with_tree(() => {
    expect run_command("tree/a") == CommandResult { stdout: lines.join("\n") + "\n" }
  })
}

test "a branch that never settles is marked off from the rest" with scenarios {
  with_tree(() => {
    result = run_beside(3, pause => keep_busy("tree/logs/app", pause))
    expect result.exit_code == 1
    expect result.stderr == "held-still: 4 of 7 paths settled in 3 passes\n"
    expect settled(result) == ["a", "a/x", "b", "b/y"]
    expect flagged(result) == [". unsettled_inside", "logs unsettled_inside", "logs/app changed"]
  })
}

test "a file that came and went is flagged, and the tree still settles" with scenarios {
  with_tree(() => {
    result = run_beside(5, pause => {
      if pause == 1 { write_file("tree/a/draft", "") }
      if pause == 2 { scenarios.remove_file("tree/a/draft") }
    })

    expect result.exit_code == 0
    expect settled(result) == [".", "a", "a/x", "b", "b/y", "logs", "logs/app"]
    expect flagged(result) == ["a/draft in_other_passes"]
    expect result.stdout.contains(`"passes":4,"agreed_passes":[3,4]`)
    expect result.stdout.contains(`"seen_in":[2]`)
  })
}

test "a move unsettles the folder that it left and the one that it entered" with scenarios {
  with_tree(() => {
    result = run_beside(2, _ => as_writer(() => io.rename("tree/a/x", "tree/b/x")))
    expect settled(result) == ["b/y", "logs", "logs/app"]
    expect flagged(result)
      == [". unsettled_inside", "a changed", "a/x moved", "b changed", "b/x moved"]
    expect result.stdout.contains(`{"pass":2,"was_at":["a/x"],"now_at":["b/x"],"intact":true}`)
  })
}

test "both folders settle again once two later passes agree" with scenarios {
  with_tree(() => {
    result =
      run_beside(3, pause => if pause == 1 { as_writer(() => io.rename("tree/a/x", "tree/b/x")) })
    expect settled(result) == [".", "a", "b", "b/x", "b/y", "logs", "logs/app"]
    expect flagged(result) == ["a/x in_other_passes"]
    expect result.stdout.contains(`{"pass":2,"was_at":["a/x"],"now_at":["b/x"],"intact":true}`)
  })
}

test "a move at any moment of a run never leaves a file listed twice, or lost" with scenarios {
  (from, to, name) = each(("a", "b", "x"), ("b", "a", "y"))
  operation = each(1..=70)
  with_tree(() => {
    (result, move) = sim.pause_at_file_operation(
      operation,
      1m,
      () => run_command("tree --passes 2"),
      _ => as_writer(() => io.rename("tree/{from}/{name}", "tree/{to}/{name}")),
    )

    if operation == 70 { expect move is none }  // So no moment was left out.

    paths = settled(result)
    copies = paths.count(path => path.ends_with("/{name}"))
    expect copies <= 1

    // The first pass can miss the file or see only its name, and then no move can be seen.
    if result.stdout.contains("was_at") {
      expect copies == 0 and not paths.has(from) and not paths.has(to)
    }

    seen_in = [from, to].filter(folder => result.stdout.contains("\"{folder}/{name}\""))
    expect seen_in.size >= 1
    for folder in seen_in { expect paths.has("{folder}/{name}") or not paths.has(folder) }
    expect paths.has("logs")
  })
}

test "a burst at the end doesn't spoil what an earlier pair settled" with scenarios {
  with_tree(() => {
    result = run_beside(4, pause => {
      keep_busy("tree/logs/app", pause)
      if pause == 3 { write_file("tree/a/new", "") }
    })

    expect result.stdout.contains(`"passes":4,"agreed_passes":[2,3]`)
    expect settled(result) == ["a", "a/x", "b", "b/y"]
    expect flagged(result).has("a/new in_other_passes")
  })
}

test "a move that's seen after the best pair still unsettles both folders" with scenarios {
  with_tree(() => {
    result = run_beside(3, pause => {
      if pause == 1 { write_file("tree/b/y", "changed") }
      if pause == 2 {
        as_writer(() => io.rename("tree/a/x", "tree/b/x"))
        write_file("tree/logs/app", "line")
      }
    })

    expect result.stdout.contains(`"passes":3,"agreed_passes":[1,2]`)
    expect settled(result) == ["logs", "logs/app"]
    expect flagged(result).has("a unsettled_inside")
  })
}

test "a whole tree that settles is preferred to a larger part from before" with scenarios {
  with_tree(() => {
    result = run_beside(5, pause => {
      if pause == 1 { write_file("tree/logs/app", "line") }
      if pause == 2 {
        as_writer(() => for name in ["a", "b"] { io.remove_tree("tree/{name}") })
      }
    })

    expect result.exit_code == 0
    expect settled(result) == [".", "logs", "logs/app"]
  })
}

test "the restless folders are listed, with the most restless first" with scenarios {
  with_tree(() => {
    result = run_beside(4, pause => {
      keep_busy("tree/logs/app", pause)
      if pause == 2 { write_file("tree/a/new", "") }
    })

    expect result.stdout.ends_with(
      [
        `"restless":[`,
        `{"folder":"logs","changed_in":[2,3,4],"never_still":true},`,
        `{"folder":"a","changed_in":[3],"never_still":false}`,
        `]}}`,
        "",
      ].join("\n")
    )
  })
}

test "a folder that's removed is the churn of the one that it was in" with scenarios {
  with_tree(() => {
    as_writer(() => io.make_folders("tree/a/empty"))
    result = run_beside(2, _ => as_writer(() => io.remove("tree/a/empty")))
    restless = json.parse(result.stdout).at("churn").at("restless").items()
    expect restless.map(line => line.at("folder").text()) == ["a"]
  })
}

test "a settled line has the owner and size that the agreed passes saw" with scenarios {
  with_tree(() => {
    main_host().edit_disk(disk => { disk.ignores_modes = true })
    as_writer(() => file_details.chown("tree/a/x", 7, 8))
    result = run_beside(3, pause => {
      keep_busy("tree/logs/app", pause)
      if pause == 2 { write_file("tree/a/x", "much longer") }
    })

    expect result.stdout.contains(`"passes":3,"agreed_passes":[1,2]`)
    line = result.stdout.lines().first_where(each => each.starts_with(`{"path":"a/x",`)) else ""
    expect line.contains(`"size":3,"mode":"0644","user":7,"group":8,"links":1,`)
  })
}

test "a move lists each of a file's hard links, and the flagged paths are sorted" with scenarios {
  with_tree(() => {
    as_writer(() => file_details.make_hard_link("tree/a/x", "tree/b/twin"))
    result = run_beside(2, _ => as_writer(() => io.rename("tree/b/twin", "tree/a/twin")))
    expect result.stdout.contains(`"was_at":["a/x","b/twin"],"now_at":["a/x","a/twin"]`)
    expect flagged(result) == [
      ". unsettled_inside", "a changed", "a/twin moved", "a/x changed", "b changed", "b/twin moved",
    ]
  })
}

test "a quiet branch settles though a folder with a hard link to its file is moved" with scenarios {
  with_tree(() => {
    as_writer(() => file_details.make_hard_link("tree/a/x", "tree/b/twin"))
    result = run_beside(2, _ => as_writer(() => io.rename("tree/b", "tree/c")))
    expect settled(result) == ["a", "a/x", "logs", "logs/app"]
    expect flagged(result).has("b/twin moved") and flagged(result).has("c/twin moved")
  })
}

test "a folder that can't be read is flagged, and isn't retried" with scenarios {
  with_tree(() => {
    main_host().edit_disk(disk => { disk.denied = ["tree/b"] })
    result = run_command("tree")
    expect result.exit_code == 1
    expect result.stderr == "held-still: 4 of 6 paths settled in 2 passes\n"
    expect flagged(result) == [". unsettled_inside", "b unreadable"]
    expect result.stdout.starts_with(`{"all_settled":false,`)
    expect result.stdout.contains(`"seen_in":[1,2],"error":"access is denied"`)
  })
}

// a/x and z/x are hard links to one file, and b is empty.
fn with_twins(scene: fn()) {
  scenarios.run(main, autostart: false, () => {
    write_file("tree/a/x", "old\n")
    as_writer(() => {
      io.make_folders("tree/b")
      io.make_folders("tree/z")
      file_details.make_hard_link("tree/a/x", "tree/z/x")
    })

    scene()
  })
}

test "a hard link that becomes unreadable hasn't moved" with scenarios {
  with_twins(() => {
    result = run_beside(5, pause => if pause == 1 { set_mode("tree/z", 0) })
    expect churn_lines(result, "moves") == []
    expect result.exit_code == 1 and result.stdout.contains(`"passes":3,"agreed_passes":[2,3]`)
    expect settled(result) == ["a", "a/x", "b"]
  })
}

test "nor has one that becomes readable" with scenarios {
  with_twins(() => {
    set_mode("tree/z", 0)
    result = run_beside(5, pause => if pause == 1 { set_mode("tree/z", 0o755) })
    expect churn_lines(result, "moves") == []
    expect result.exit_code == 0 and result.stdout.contains(`"passes":3,`)
    expect settled(result) == [".", "a", "a/x", "b", "z", "z/x"]
  })
}

test "not at any moment of a run" with scenarios {
  (before, after) = each((0o755, 0), (0, 0o755))
  operation = each(1..=70)
  with_twins(() => {
    set_mode("tree/z", before)
    (result, change) = sim.pause_at_file_operation(
      operation,
      1m,
      () => run_command("tree"),
      _ => set_mode("tree/z", after),
    )

    if operation == 70 { expect change is none }  // So no moment was left out.

    expect churn_lines(result, "moves") == []
  })
}

test "so beside a busy log, its folder is still settled by the passes before" with scenarios {
  with_twins(() => {
    write_file("tree/log", "")
    result = run_beside(3, pause => {
      keep_busy("tree/log", pause)
      if pause == 2 { set_mode("tree/z", 0) }
    })

    expect churn_lines(result, "moves") == []
    expect result.exit_code == 1 and result.stdout.contains(`"agreed_passes":[1,2]`)
    expect settled(result) == ["a", "a/x", "b", "z", "z/x"]
  })
}

test "but a link that's renamed or deleted meanwhile is still a move" with scenarios {
  is_renamed = each(true, false)
  with_twins(() => {
    result = run_beside(5, pause => if pause == 1 {
      as_writer(() => if is_renamed {
        io.rename("tree/a/x", "tree/b/x")
      } else {
        io.remove("tree/z/x")
      })

      set_mode("tree/z", 0)
    })

    now_at = if is_renamed { `["b/x"]` } else { `["a/x"]` }
    expect churn_lines(result, "moves")
      == [`{"pass":2,"was_at":["a/x","z/x"],"now_at":` + now_at + `,"intact":true}`]
  })
}

const spooled: List<Text> = ["spool/1", "spool/2", "spool/3", "spool/4"]

// The tree has a log, the spooled files, and the empty folders done and lost+found.
fn with_volume(lost_and_found_mode: Int, scene: fn()) {
  scenarios.run(main, autostart: false, () => {
    for path in spooled + ["log"] { write_file("tree/{path}", "") }
    as_writer(() => {
      io.make_folders("tree/done")
      file_details.make_folder("tree/lost+found", lost_and_found_mode)
    })

    scene()
  })
}

fn pack_spool() {
  write_file("tree/done/batch", "packed")
  for path in spooled { scenarios.remove_file("tree/{path}") }
}

fn log_then_pack(pause: Int) {
  if pause == 1 { write_file("tree/log", "line") }
  if pause == 2 { pack_spool() }
}

test "an unreadable folder doesn't make the manifest out of date" with scenarios {
  passes = each(5, 4)
  with_volume(0, () => {
    result = run_beside(passes, log_then_pack)
    expect result.exit_code == 1
    expect settled(result) == ["done", "done/batch", "log", "spool"]
    expect result.stdout.starts_with(`{"all_settled":false,"passes":4,"agreed_passes":[3,4],`)
    expect flagged(result)
      == [". unsettled_inside", "lost+found unreadable"]
        + spooled.map(path => "{path} in_other_passes")
    expect result.stdout.contains(`"unreadable","seen_in":[1,2,3,4],"error":"access is denied"`)
    expect result.stdout.count(`"in_other_passes","seen_in":[1,2]}`) == 4
  })
}

test "nor does a folder that can't be searched, or an entry that can't be examined" with scenarios {
  passes = each(5, 4)
  (mode, unreadable) = each((0o444, "lost+found"), (0o755, "lost+found/orphan"))
  with_volume(0o755, () => {
    write_file("tree/lost+found/orphan", "")
    set_mode("tree/lost+found", mode)
    main_host().edit_disk(disk => { disk.denied = ["tree/lost+found/orphan"] })
    result = run_beside(passes, log_then_pack)
    expect result.exit_code == 1
    expect result.stdout.contains(
      "\"{unreadable}\"," + `"why":"unreadable","seen_in":[1,2,3,4],"error":"access is denied"`
    )
    expect settled(result) == ["done", "done/batch", "log", "spool"]
    expect result.stdout.starts_with(`{"all_settled":false,"passes":4,"agreed_passes":[3,4],`)
  })
}

test "a folder that has become unreadable isn't settled by the passes before that" with scenarios {
  with_volume(0, () => {
    result = run_beside(5, pause => {
      if pause == 1 { write_file("tree/log", "line") }
      if pause == 2 { set_mode("tree/spool", 0) }
    })

    expect result.exit_code == 1
    expect settled(result) == ["done", "log"]
    expect result.stdout.starts_with(`{"all_settled":false,"passes":4,"agreed_passes":[3,4],`)
    expect result.stdout.contains(
      `{"path":"spool","why":"unreadable","seen_in":[1,2,3,4],"error":"access is denied"}`
    )
    expect flagged(result)[3..] == spooled.map(path => "{path} in_other_passes")
  })
}

test "if the passes never agree, the largest part wins though the tree has shrunk" with scenarios {
  with_volume(0, () => {
    result = run_beside(4, pause => {
      keep_busy("tree/log", pause)
      if pause == 2 { pack_spool() }
    })

    expect result.exit_code == 1
    expect settled(result) == ["done", "spool"] + spooled
    expect result.stdout.starts_with(`{"all_settled":false,"passes":4,"agreed_passes":[1,2],`)
  })
}

test "a readable tree that has shrunk settles in full" with scenarios {
  with_volume(0o755, () => {
    result = run_beside(5, log_then_pack)
    expect result.exit_code == 0
    expect settled(result) == [".", "done", "done/batch", "log", "lost+found", "spool"]
    expect result.stdout.starts_with(`{"all_settled":true,"passes":4,"agreed_passes":[3,4],`)
  })
}

test "a top folder that goes away has vanished, and isn't seen after that" with scenarios {
  with_tree(() => {
    result = run_beside(2, _ => as_writer(() => io.remove_tree("tree")))
    expect result.exit_code == 1
    expect result.stdout.contains(`{"path":".","why":"vanished","seen_in":[1]}`)
  })
}

test "a path is seen in just the passes that it was there for" with scenarios {
  path: Path = each("tree", "tree/a", "tree/a/x")
  is_there = [true, each(true, false), each(true, false), false]
  with_tree(() => {
    result = run_beside(4, pause => as_writer(() => {
      if not is_there[pause - 1] { io.rename("away", path) }
      io.save("tree/a/x", "{pause}")
      if not is_there[pause] { io.rename(path, "away") }
    }))

    name = "{path}".cut('/').1 else "."
    lines = json.parse(result.stdout).at("churn").at("flagged").items()
    line = lines.first_where(each => each.at("path").text() == name) else panic("it never settles")
    expect line.at("seen_in").items().map(pass => pass.int())
      == [1, 2, 3, 4].filter(pass => is_there[pass - 1])
    expect result.stdout.contains(`"passes":4,`)
  })
}

test "a bad command line or a missing tree ends with 2" with scenarios {
  with_tree(() => {
    expect run_command("nowhere")
      == CommandResult { exit_code: 2, stderr: "held-still: \"nowhere\": no such file or folder\n" }
    for arguments in ["", "tree/a/x", "tree --passes 1", "tree --pause -1s"] {
      result = run_command(arguments)
      expect result.exit_code == 2 and result.stdout == ""
    }
  })
}

test "a refusal says what was wrong" with scenarios {
  (arguments, word) = each(
    ("", "DIR"),
    ("tree tree/a", "DIR"),
    ("tree/a/x", "folder"),
    ("tree --passes 1", "--passes"),
    ("tree --passes two", "--passes"),
    ("tree --passes", "--passes"),
    ("tree --pause 5", "--pause"),
  )

  with_tree(() => {
    result = run_command(arguments)
    expect result.exit_code == 2 and result.stdout == "" and result.stderr.contains(word)
  })
}

test "a reader that goes away ends the tool with 141" with scenarios {
  with_tree(() => {
    process = start_command("tree")
    process.close_output()
    expect process.wait_for_exit(1m) == 141
  })
}

const usual = "--exclude '*.log' --exclude cache/"
const usually_settled: List<Text> = [".", "data", "data/a", "data/cache", "data/old"]

const usually_flagged: List<Text> = [
  "app.log excluded",
  "cache excluded",
  "data/old/b.log excluded",
]

fn with_logs_and_cache(scene: fn()) {
  scenarios.run(main, autostart: false, () => {
    for path in ["app.log", "cache/x", "data/a", "data/cache", "data/old/b.log"] {
      write_file("tree/{path}", "")
    }

    scene()
  })
}

test "a bad pattern is refused, and named as it was given" with scenarios {
  pattern = each("../a", "log[0-9]", "a//x", `spool\`, "")
  others = each("", "--exclude '*.log'", "--one-file-system")
  with_tree(() => {
    result = run_command("tree {others} --exclude '{pattern}'")
    expect result.exit_code == 2 and result.stdout == ""
    expect result.stderr.starts_with("held-still: --exclude '{pattern}': ")
  })
}

test "a tree that's busy only where it's excluded settles in two passes" with scenarios {
  mode = each(0o755, 0o300)
  (is_mounted, options, echo) = each(
    (false, usual, `"exclude":["*.log","cache/"],"one_file_system":false,`),
    (true, "--exclude '*.log' --one-file-system", `"exclude":["*.log"],"one_file_system":true,`),
  )

  with_logs_and_cache(() => {
    if is_mounted { mount("tree/cache") }
    set_mode("tree/cache", mode)
    result = run_with(options, 5, pause => {
      keep_busy("tree/app.log", pause)
      write_file("tree/cache/{pause}", "")
    })

    expect result.exit_code == 0
    expect result.stdout.lines()[..2]
      == [`{"all_settled":true,"passes":2,"agreed_passes":[1,2],`, echo]
    expect settled(result) == usually_settled and flagged(result) == usually_flagged
    expect result.stdout.count(`"why":"excluded","seen_in":[1,2]}`) == 3
    expect churn_lines(result, "moves") == [] and churn_lines(result, "restless") == []
  })
}

test "a pattern excludes what it matches, and all the rest settles" with scenarios {
  (pattern, words) = each(
    ("cache", "cache data/cache"),
    ("/cache", "cache"),
    ("./*.log", "app.log"),
    ("data/**/*.log", "data/old/b.log"),
    ("data/**/a", "data/a"),
    ("data/?", "data/a"),
    ("data/**", "data/a data/cache data/old"),
    ("data/**/", "data/old"),
    ("*", "app.log cache data"),
    ("*/", "cache data"),
    (`\*`, ""),
    ("APP.LOG", ""),
    ("tree", ""),
    ("-n", ""),
  )

  excluded = words.words().list()
  paths = ". app.log cache cache/x data data/a data/cache data/old data/old/b.log".words()
    .map(path => copy path)
  with_logs_and_cache(() => {
    result = run_command("tree --exclude '{pattern}'")
    expect result.exit_code == 0
    expect flagged(result) == excluded.map(path => "{path} excluded")
    expect settled(result)
      == paths.filter(path => not excluded.any(top => "{path}/".starts_with("{top}/")))
  })
}

test "a move over the border has vanished or appeared, and unsettles what's kept" with scenarios {
  with_logs_and_cache(() => {
    result = run_with(usual, 2, _ => as_writer(() => {
      io.rename("tree/data/a", "tree/cache/a")
      io.rename("tree/cache/x", "tree/data/old/x")
    }))

    expect result.exit_code == 1
    expect settled(result) == ["data/cache"]
    expect flagged(result) == [
      ". unsettled_inside",
      "app.log excluded",
      "cache excluded",
      "data changed",
      "data/a vanished",
      "data/old changed",
      "data/old/b.log excluded",
      "data/old/x appeared",
    ]
    expect churn_lines(result, "moves") == []
    expect churn_lines(result, "restless") == [
      `{"folder":"data","changed_in":[2],"never_still":true}`,
      `{"folder":"data/old","changed_in":[2],"never_still":true}`,
    ]
  })
}

fn turn_into_folder(pause: Int) {
  if pause != 1 { return }
  scenarios.remove_file("tree/data/cache")
  as_writer(() => io.make_folders("tree/data/cache"))
}

test "a file that becomes an excluded folder is excluded once two passes agree" with scenarios {
  with_logs_and_cache(() => {
    result = run_with(usual, 5, turn_into_folder)
    expect result.exit_code == 0
    expect result.stdout.contains(`"passes":3,"agreed_passes":[2,3]`)
    expect result.stdout.contains(`{"path":"data/cache","why":"excluded","seen_in":[1,2,3]}`)
    expect churn_lines(result, "restless")
      == [`{"folder":"data","changed_in":[2],"never_still":false}`]
  })
}

test "until then it has vanished" with scenarios {
  with_logs_and_cache(() => {
    result = run_with(usual, 2, turn_into_folder)
    expect result.exit_code == 1
    expect settled(result) == ["data/a", "data/old"]
    expect result.stdout.contains(`{"path":"data/cache","why":"vanished","seen_in":[1,2]}`)
    expect flagged(result).has("data changed")
  })
}

test "renaming an excluded entry changes its folder, and both names stay excluded" with scenarios {
  passes = each(2, 3)
  with_logs_and_cache(() => {
    result = run_with(usual, passes, pause => {
      if pause == 1 { as_writer(() => io.rename("tree/app.log", "tree/old.log")) }
    })

    expect flagged(result).has(". changed") == (passes == 2)
    expect flagged(result).filter(line => line != ". changed")
      == usually_flagged + ["old.log excluded"]
    expect result.stdout.contains(`{"path":"app.log","why":"excluded","seen_in":[1]}`)
    expect churn_lines(result, "moves") == []
  })
}

test "a kept file that's written through an excluded hard link has changed" with scenarios {
  with_logs_and_cache(() => {
    as_writer(() => file_details.make_hard_link("tree/data/a", "tree/cache/twin"))
    result = run_with(usual, 2, _ => as_writer(() => io.append_lines("tree/cache/twin", "line\n")))
    expect flagged(result).has("data/a changed") and churn_lines(result, "moves") == []
  })
}

test "what's excluded doesn't count toward the largest pair" with scenarios {
  with_logs_and_cache(() => {
    result = run_with(usual, 4, pause => {
      keep_busy("tree/data/a", pause)
      if pause == 2 { scenarios.remove_file("tree/data/old/b.log") }
    })

    expect result.stdout.contains(`"passes":4,"agreed_passes":[3,4]`)
  })
}

test "another disk is excluded only if that's asked, and never if it's the top" with scenarios {
  with_tree(() => {
    as_writer(() => io.make_folders("tree/b/inner"))
    mount("tree/b")
    result = run_command("tree --one-file-system")
    expect flagged(result) == ["b excluded"]
    expect result.stdout.contains(`"exclude":[],"one_file_system":true,`)
    expect flagged(run_command("tree")) == [] and flagged(run_command("tree --exclude z")) == []
    expect settled(run_command("tree/b --one-file-system")) == [".", "inner", "y"]
  })
}

const last_good = "last good\n"

// Beside the tree, latest.json is a link to out/report.json, which has mode 600.
fn with_last_report(scene: fn()) {
  scenarios.run(main, autostart: false, () => {
    write_file("tree/a/x", "old\n")
    write_file("out/report.json", last_good)
    set_mode("out/report.json", 0o600)
    as_writer(() => {
      file_details.make_symlink("out/report.json", "latest.json")
      io.sync_parent("latest.json")  // So the link outlasts a power loss.
    })

    scene()
  })
}

test "--output saves just what would have been printed" with scenarios {
  with_last_report(() => {
    names = names_in(".")
    expect run_command("tree --output tree.json") == CommandResult {}
    expect saved("tree.json") == run_command("tree")
    expect names_in(".") == names + ["tree.json"]
  })
}

test "-o replaces the last report, and leaves no other file" with scenarios {
  with_last_report(() => {
    write_file("tree/app.log", "line\n")
    expect run_command("tree --exclude '*.log' -o out/report.json") == CommandResult {}
    result = saved("out/report.json")
    expect result == run_command("tree --exclude '*.log'")
    expect settled(result) == [".", "a", "a/x"] and flagged(result) == ["app.log excluded"]
    expect names_in("out") == ["report.json"]
  })
}

test "plain patterns of each kind exclude just what they name, beside a wild one" with scenarios {
  patterns = ["/a/x", "y", "cache/", `./b/\*`, "*.log"].map(pattern => "--exclude '{pattern}'")
  with_last_report(() => {
    for path in ["a/y", "b/x", "b/*", "b/cache", "b/app.log", "cache/c"] {
      write_file("tree/{path}", "old\n")
    }

    expect run_command("tree {patterns.join(" ")} -o out/report.json") == CommandResult {}
    result = saved("out/report.json")
    expect settled(result) == [".", "a", "b", "b/cache", "b/x"]
    expect flagged(result)
      == ["a/x", "a/y", "b/*", "b/app.log", "cache"].map(path => "{path} excluded")
  })
}

test "a partly settled report is saved through a link, and keeps its mode" with scenarios {
  with_last_report(() => {
    write_file("tree/log", "")
    link = metadata("latest.json")
    result = run_with("-o latest.json", 3, pause => {
      keep_busy("tree/log", pause)
      expect read_file("out/report.json") == last_good and names_in("out") == ["report.json"]
    })

    expect result
      == CommandResult { exit_code: 1, stderr: "held-still: 2 of 4 paths settled in 3 passes\n" }
    expect metadata("latest.json") == link and metadata("out/report.json")?.mode == 0o600
    expect settled(saved("out/report.json")) == ["a", "a/x"]
  })
}

test "the permissions are kept, but not a set-ID or sticky bit" with scenarios {
  (before, after) = each((0o200, 0o200), (0o640, 0o640), (0o666, 0o666), (0o7755, 0o755))
  with_last_report(() => {
    set_mode("out/report.json", before)
    expect run_command("tree -o latest.json") == CommandResult {}
    expect metadata("out/report.json")?.mode == after
  })
}

test "a link may lead to a file that's yet to be made, or out of the tree" with scenarios {
  link: Path = each("latest.json", "tree/latest.json")
  with_last_report(() => {
    scenarios.remove_file("out/report.json")
    as_writer(() => file_details.make_symlink("../latest.json", "tree/latest.json"))
    expect run_command("tree -o {link}") == CommandResult {}
    expect saved("out/report.json") == run_command("tree") and metadata(link)?.kind == :link
  })
}

// Runs a command that has to end with 2 and change nothing, and returns its message. With this
// pause, it wouldn't end in time if it made its passes.
fn refusal(arguments: Str) -> Text {
  watched: List<Path> = [".", "out", "out/report.json", "tree", "tree/a", "tree/a/x"]
  before = watched.map(path => metadata(path))
  wait(1s)
  process = start_command("{arguments} --pause 1h")
  expect process.wait_for_exit(1m) == 2 and process.stdout() == ""
  expect watched.map(path => metadata(path)) == before and read_file("out/report.json") == last_good
  process.stderr()
}

test "a run with no tree to list leaves the last report, and says what it always did"
    with scenarios {
  top = each("nowhere", "no/where", "tree/a/x", "tree/a/x/y")
  with_last_report(() => {
    expect refusal("{top} --output out/report.json") == refusal(top)
  })
}

test "a file that won't do is refused before any pass" with scenarios {
  (file, reason) = each(
    ("missing/report.json", "no such file or folder"),
    ("missing/../report.json", "no such file or folder"),
    (`back\slash/report.json`, "no such file or folder"),
    ("out", "it's a folder"),
    ("out/", "it's a folder"),
    (".", "it's a folder"),
    ("out/report.json/x", "it isn't a folder"),
    ("pipe", "it's a pipe, a socket or a device that can't be used here"),
    ("/dev/null", "it's a pipe, a socket or a device that can't be used here"),
    ("locked/report.json", "access is denied"),
    ("read_only", "access is denied"),
    ("loop", "the path or the operation is invalid"),
  )

  with_last_report(() => {
    as_writer(() => {
      file_details.make_pipe("pipe", 0o644)
      file_details.make_folder("locked", 0o555)
      file_details.make_symlink("loop", "loop")
      io.save("read_only", last_good)
    })

    set_mode("read_only", 0o444)
    expect refusal("tree -o '{file}'") == "held-still: --output '{file}': {reason}\n"
  })
}

test "so is an empty name, or none" with scenarios {
  file = each("''", "-", "")
  with_last_report(() => {
    expect refusal("tree -o {file}").starts_with("held-still: --output")
  })
}

test "so is a file in the tree, however it's reached" with scenarios {
  top = each("tree", "current", "tree --exclude '*'", "tree --exclude cache/")
  file = each(
    "tree/new",
    "tree/a/x",
    "tree/cache/report.json",
    "out/../tree/new",
    "current/new",
    "to_old",
    "to_new",
    "to_link",
  )
  with_last_report(() => {
    write_file("tree/cache/c", "c\n")
    as_writer(() => {
      file_details.make_symlink("tree", "current")
      file_details.make_symlink("tree/a/x", "to_old")
      file_details.make_symlink("tree/a/new", "to_new")
      file_details.make_symlink("to_new", "to_link")
    })

    expect refusal("{top} -o {file}")
      == "held-still: --output '{file}': it's inside DIR, which is never changed\n"
  })
}

// The report is then longer than a save's buffer, so it's written in several pieces.
fn grow_tree() {
  for number in 0..200 { write_file("tree/{"n".repeat(200)}{number}", "") }
}

test "a disk that fills partway through leaves the last report, and no other file" with scenarios {
  with_last_report(() => {
    grow_tree()
    size = run_command("tree").stdout.size
    expect size > 70_000

    room = each(0, 1, 70_000, size - 1)
    main_host().edit_disk(disk => disk.free_bytes = room)
    expect run_command("tree --exclude '*.log' -o out/report.json") == CommandResult {
      exit_code: 3,
      stderr: "held-still: --output 'out/report.json': the disk is full\n",
    }

    expect read_file("out/report.json") == last_good and names_in("out") == ["report.json"]
  })
}

test "a file that stops being fit during the passes ends the run with 3" with scenarios {
  (target, reason): (Path, Str) = each(
    ("tree/a/x", "it's inside DIR, which is never changed"),
    ("tree/new", "it's inside DIR, which is never changed"),
    ("out", "it's a folder"),
    ("/dev/null", "it's a pipe, a socket or a device that can't be used here"),
  )

  with_last_report(() => {
    report = run_command("tree")
    result = run_with("-o latest.json", 2, _ => as_writer(() => {
      io.remove("latest.json")
      file_details.make_symlink(target, "latest.json")
    }))

    expect result
      == CommandResult { exit_code: 3, stderr: "held-still: --output 'latest.json': {reason}\n" }
    expect run_command("tree") == report and read_file("out/report.json") == last_good
  })
}

const top_unlisted = CommandResult {
  exit_code: 3,
  stderr: "held-still: --output 'out/report.json': nothing was saved, as a pass couldn't list 'tree'\n",
}

test "a tree that goes away, or can't be read any more, leaves the last report" with scenarios {
  (is_gone, is_back) = each((true, false), (true, true), (false, false))
  with_last_report(() => {
    result = run_with("-o out/report.json", 5, pause => {
      if pause == 1 and is_gone { as_writer(() => io.rename("tree", "away")) }
      if pause == 1 and not is_gone { set_mode("tree", 0) }
      if pause == 4 and is_back { as_writer(() => io.rename("away", "tree")) }
    })

    expect result == top_unlisted
    expect read_file("out/report.json") == last_good and names_in("out") == ["report.json"]
  })
}

test "but a manifest from before it went away is saved" with scenarios {
  with_last_report(() => {
    write_file("tree/log", "")
    result = run_with("-o out/report.json", 5, pause => {
      if pause <= 2 { keep_busy("tree/log", pause) }
      if pause == 3 { as_writer(() => io.rename("tree", "away")) }
    })

    report = saved("out/report.json")
    expect result.exit_code == 1 and names_in("out") == ["report.json"]
    expect report.stdout.contains(`"agreed_passes":[2,3]`) and settled(report) == ["a", "a/x"]
  })
}

test "so is a report with nothing settled, if the top was swapped for another" with scenarios {
  with_last_report(() => {
    result = run_with("-o out/report.json", 2, _ => as_writer(() => {
      io.rename("tree", "away")
      io.make_folders("tree")
    }))

    expect result
      == CommandResult { exit_code: 1, stderr: "held-still: 0 of 3 paths settled in 2 passes\n" }
    expect settled(saved("out/report.json")).is_empty()
  })
}

fn link_last_report(path: Path) {
  as_writer(() => file_details.make_hard_link("out/report.json", path))
}

const file_kept = CommandResult {
  exit_code: 3,
  stderr: "held-still: --output 'out/report.json': it has another name in DIR, which is never changed\n",
}

test "a file with a hard link in the tree isn't replaced" with scenarios {
  (link, made_after): (Path, Int) = each(("tree/a/x", 0), ("tree/a/kept", 1))
  with_last_report(() => {
    if made_after == 0 {
      as_writer(() => io.remove(link))
      link_last_report(link)
    }

    var before = metadata(link)
    result = run_with("-o out/report.json", 5, pause => if pause == made_after {
      link_last_report(link)
      before = metadata(link)
    })

    expect result == file_kept and names_in("out") == ["report.json"]
    expect text_at("out/report.json") == last_good and text_at(link) == last_good
    expect metadata(link)?.links == 2 and metadata(link)?.changed == before?.changed
  })
}

test "but one whose other hard link is outside the tree is" with scenarios {
  with_last_report(() => {
    link_last_report("out/monday.json")
    expect run_command("tree -o out/report.json") == CommandResult {}
    expect saved("out/report.json") == run_command("tree")
    expect read_file("out/monday.json") == last_good
    expect names_in("out") == ["monday.json", "report.json"]
  })
}

table Spot | path: Path {
  at_top   | "tree/twin"
  below    | "tree/a/twin"
  excluded | "tree/cache/twin"
  outside  | "out/twin"
}

// Each makes the spot another name for the last report or for a file of its own, or empties it.
type Relink = link(Spot) | copy_to(Spot) | unlink(Spot)
type Relinks = List<Relink> where it.size <= 4

fn relink(change: Relink) {
  (:link(spot) | :copy_to(spot) | :unlink(spot)) = change
  as_writer(() => {
    io.remove(spot.path)
    if change is :link(_) { file_details.make_hard_link("out/report.json", spot.path) }
    if change is :copy_to(_) { io.save(spot.path, last_good) }
  })
}

test "a save changes nothing that's kept, and is refused only if it would" (
  changes: Relinks,
  is_by_link: Bool,
) with scenarios {
  file = if is_by_link { "latest.json" } else { "out/report.json" }
  kept: List<Path> = ["tree", "tree/a", "tree/a/x", Spot.at_top.path, Spot.below.path]
  with_last_report(() => {
    as_writer(() => io.make_folders("tree/cache"))
    var before = List<Metadata?>(), last_report: Metadata? = none
    result = run_with("--exclude cache -o {file}", changes.size + 2, pause => {
      keep_busy("tree/log", pause)
      if changes.get(pause - 1) is some(change) { relink(change) }
      (before, last_report) = (kept.map(path => metadata(path)), metadata("out/report.json"))
    })

    expect kept.map(path => metadata(path)?.changed) == before.map(entry => entry?.changed)
    is_in_tree = before.any(entry => entry?.inode == last_report?.inode)
    expect result.exit_code == if is_in_tree { 3 } else { 1 }
    expect (text_at("out/report.json") == last_good) == is_in_tree
  })
}

// A fault in a pass gives another report, as when it takes a third pass, but that has to be whole
// too.
fn is_whole_report(text: Str) -> Bool {
  _ = json.parse(text) catch _ { return false }
  text.starts_with(`{"all_settled":`) and text.ends_with("]}}\n")
}

test "whatever fails, the file is as it was or whole, and 0 or 1 means it's saved" with scenarios {
  is_first_run = each(false, true)
  with_last_report(() => {
    if is_first_run { scenarios.remove_file("out/report.json") }
    before = read_file("out/report.json")
    report = run_command("tree").stdout
    var exit_code = 0
    simulate(() => { exit_code = run_command("tree -o latest.json").exit_code })
    scenarios.power_loss()

    now = read_file("out/report.json")
    if now == before {
      expect exit_code is 2 | 3 | 137 | 143  // The last two are from SIGKILL and SIGTERM.
    } else {
      expect now is some(text) and is_whole_report(text)
    }

    // The next run removes any hidden file that this one left.
    expect run_command("tree -o latest.json") == CommandResult {}
    expect read_file("out/report.json") == report and names_in("out") == ["report.json"]
  })
}

test "if any one change to the disk fails, the run makes up for it or says so" with scenarios {
  passing = each(0..=12)
  with_last_report(() => {
    set_mode("out/report.json", 0o640)
    report = run_command("tree").stdout
    main_host().edit_disk(disk => disk.failing_changes = [passing])
    result = run_command("tree -o out/report.json")
    main_host().edit_disk(disk => {
      if passing == 12 { expect not disk.failing_changes.is_empty() }  // So none was left out.
    })

    // A save gets over some failures, such as one to remove the trial's file.
    now = read_file("out/report.json")
    mode = metadata("out/report.json")?.mode
    if mode != 0o640 {
      expect result.exit_code == 3 and now == report and mode == 0o600
      expect result.stderr.contains("--output 'out/report.json': the report was saved, but")
    } else if result.exit_code == 0 {
      expect result == CommandResult {} and now == report
    } else {
      expect result.exit_code is 2 | 3 and result.stdout == ""
      expect result.stderr.starts_with("held-still: --output 'out/report.json': ")
      expect now == last_good or (now == report and result.exit_code == 3)
    }

    expect names_in("out") == ["report.json"]
  })
}

test "a reader and a second run, at any moment of a run, meet only whole reports" with scenarios {
  operation = each(1..=150)
  with_last_report(() => {
    (first_report, second_report) = (run_command("tree").stdout, run_command("tree/a").stdout)
    (first, second) = sim.pause_at_file_operation(
      operation,
      1m,
      () => run_command("tree -o latest.json"),
      _ => {
        seen = read_file("out/report.json")
        expect seen == last_good or seen == first_report
        expect run_command("tree/a -o out/report.json") == CommandResult {}
        expect read_file("out/report.json") == second_report
      },
    )

    if operation == 150 { expect second is none }  // So no moment was left out.

    now = read_file("out/report.json")
    expect first == CommandResult {} and (now == first_report or now == second_report)
    expect names_in("out") == ["report.json"]
  })
}
