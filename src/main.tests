// These tests run the real main on a simulated machine.
import file_details
import io
import json
import sim
import server/scenarios { CommandResult, main_host, run_command, start_command, write_file }
import ./scenarios/helpers { as_writer, flagged, keep_busy, run_beside, settled }

// Runs the scene on a machine that has the program, and no files yet.
pub fn with_machine(scene: fn()) { scenarios.run(main, autostart: false, scene) }

pub fn with_tree(scene: fn()) {
  files = [("tree/a/x", "one".bytes), ("tree/b/y", "two".bytes), ("tree/logs/app", "".bytes)]
  scenarios.run(main, autostart: false, files: files, scene)
}

test "a quiet tree settles in two passes" with scenarios {
  times = `"modified_ns":"1803891599998000000","changed_ns":"1803891599998000000"}`
  lines = [
    `{"all_settled":true,"passes":2,"agreed_passes":[1,2],`,
    `"settled":[`,
    `{"path":".","kind":"folder","id":"1:8","size":4096,"mode":"0755","user":0,"group":0,"links":2,`
      + times
      + ",",
    `{"path":"x","kind":"file","id":"1:9","size":3,"mode":"0644","user":0,"group":0,"links":1,`
      + times,
    `],`,
    `"churn":{`,
    `"flagged":[`,
    `],`,
    `"moves":[`,
    `],`,
    `"restless":[`,
    `]}}`,
  ]

  with_tree(() => {
    expect run_command("tree/a") == CommandResult { stdout: lines.join("\n") + "\n" }
  })
}

test "a branch that never settles is marked off from the rest" with scenarios {
  with_tree(() => {
    result = run_beside(3, pause => keep_busy("tree/logs/app", pause))
    expect result.exit_code == 1
    expect result.stderr == "held-still: 4 of 7 paths settled in 3 passes\n"
    expect settled(result) == ["a", "a/x", "b", "b/y"]
    expect flagged(result) == [". unsettled_inside", "logs unsettled_inside", "logs/app changed"]
  })
}

test "a file that came and went is flagged, and the tree still settles" with scenarios {
  with_tree(() => {
    result = run_beside(5, pause => {
      if pause == 1 { write_file("tree/a/draft", "") }
      if pause == 2 { scenarios.remove_file("tree/a/draft") }
    })

    expect result.exit_code == 0
    expect settled(result) == [".", "a", "a/x", "b", "b/y", "logs", "logs/app"]
    expect flagged(result) == ["a/draft in_other_passes"]
    expect result.stdout.contains(`"passes":4,"agreed_passes":[3,4]`)
    expect result.stdout.contains(`"seen_in":[2]`)
  })
}

test "a move unsettles the folder that it left and the one that it entered" with scenarios {
  with_tree(() => {
    result = run_beside(2, _ => as_writer(() => io.rename("tree/a/x", "tree/b/x")))
    expect settled(result) == ["b/y", "logs", "logs/app"]
    expect flagged(result)
      == [". unsettled_inside", "a changed", "a/x moved", "b changed", "b/x moved"]
    expect result.stdout.contains(`{"pass":2,"was_at":["a/x"],"now_at":["b/x"],"intact":true}`)
  })
}

test "both folders settle again once two later passes agree" with scenarios {
  with_tree(() => {
    result =
      run_beside(3, pause => if pause == 1 { as_writer(() => io.rename("tree/a/x", "tree/b/x")) })
    expect settled(result) == [".", "a", "b", "b/x", "b/y", "logs", "logs/app"]
    expect flagged(result) == ["a/x in_other_passes"]
    expect result.stdout.contains(`{"pass":2,"was_at":["a/x"],"now_at":["b/x"],"intact":true}`)
  })
}

test "a move at any moment of a run never leaves a file listed twice, or lost" with scenarios {
  (from, to, name) = each(("a", "b", "x"), ("b", "a", "y"))
  operation = each(1..=70)
  with_tree(() => {
    (result, move) = sim.pause_at_file_operation(
      operation,
      1m,
      () => run_command("tree --passes 2"),
      _ => as_writer(() => io.rename("tree/{from}/{name}", "tree/{to}/{name}")),
    )

    if operation == 70 { expect move is none }  // So no moment was left out.

    paths = settled(result)
    copies = paths.count(path => path.ends_with("/{name}"))
    expect copies <= 1

    // The first pass can miss the file or see only its name, and then no move can be seen.
    if result.stdout.contains("was_at") {
      expect copies == 0 and not paths.has(from) and not paths.has(to)
    }

    seen_in = [from, to].filter(folder => result.stdout.contains("\"{folder}/{name}\""))
    expect seen_in.size >= 1
    for folder in seen_in { expect paths.has("{folder}/{name}") or not paths.has(folder) }
    expect paths.has("logs")
  })
}

test "a burst at the end doesn't spoil what an earlier pair settled" with scenarios {
  with_tree(() => {
    result = run_beside(4, pause => {
      keep_busy("tree/logs/app", pause)
      if pause == 3 { write_file("tree/a/new", "") }
    })

    expect result.stdout.contains(`"passes":4,"agreed_passes":[2,3]`)
    expect settled(result) == ["a", "a/x", "b", "b/y"]
    expect flagged(result).has("a/new in_other_passes")
  })
}

test "a move that's seen after the best pair still unsettles both folders" with scenarios {
  with_tree(() => {
    result = run_beside(3, pause => {
      if pause == 1 { write_file("tree/b/y", "changed") }
      if pause == 2 {
        as_writer(() => io.rename("tree/a/x", "tree/b/x"))
        write_file("tree/logs/app", "line")
      }
    })

    expect result.stdout.contains(`"passes":3,"agreed_passes":[1,2]`)
    expect settled(result) == ["logs", "logs/app"]
    expect flagged(result).has("a unsettled_inside")
  })
}

test "a whole tree that settles is preferred to a larger part from before" with scenarios {
  with_tree(() => {
    result = run_beside(5, pause => {
      if pause == 1 { write_file("tree/logs/app", "line") }
      if pause == 2 {
        as_writer(() => for name in ["a", "b"] { io.remove_tree("tree/{name}") })
      }
    })

    expect result.exit_code == 0
    expect settled(result) == [".", "logs", "logs/app"]
  })
}

test "the restless folders are listed, with the most restless first" with scenarios {
  with_tree(() => {
    result = run_beside(4, pause => {
      keep_busy("tree/logs/app", pause)
      if pause == 2 { write_file("tree/a/new", "") }
    })

    expect result.stdout.ends_with(
      [
        `"restless":[`,
        `{"folder":"logs","changed_in":[2,3,4],"never_still":true},`,
        `{"folder":"a","changed_in":[3],"never_still":false}`,
        `]}}`,
        "",
      ].join("\n")
    )
  })
}

test "a folder that's removed is the churn of the one that it was in" with scenarios {
  with_tree(() => {
    as_writer(() => io.make_folders("tree/a/empty"))
    result = run_beside(2, _ => as_writer(() => io.remove("tree/a/empty")))
    restless = json.parse(result.stdout).at("churn").at("restless").items()
    expect restless.map(line => line.at("folder").text()) == ["a"]
  })
}

test "a settled line has the owner and size that the agreed passes saw" with scenarios {
  with_tree(() => {
    main_host().edit_disk(disk => { disk.ignores_modes = true })
    as_writer(() => file_details.chown("tree/a/x", 7, 8))
    result = run_beside(3, pause => {
      keep_busy("tree/logs/app", pause)
      if pause == 2 { write_file("tree/a/x", "much longer") }
    })

    expect result.stdout.contains(`"passes":3,"agreed_passes":[1,2]`)
    line = result.stdout.lines().first_where(each => each.starts_with(`{"path":"a/x",`)) else ""
    expect line.contains(`"size":3,"mode":"0644","user":7,"group":8,"links":1,`)
  })
}

test "a move lists each of a file's hard links, and the flagged paths are sorted" with scenarios {
  with_tree(() => {
    as_writer(() => file_details.make_hard_link("tree/a/x", "tree/b/twin"))
    result = run_beside(2, _ => as_writer(() => io.rename("tree/b/twin", "tree/a/twin")))
    expect result.stdout.contains(`"was_at":["a/x","b/twin"],"now_at":["a/x","a/twin"]`)
    expect flagged(result) == [
      ". unsettled_inside", "a changed", "a/twin moved", "a/x changed", "b changed", "b/twin moved",
    ]
  })
}

test "a quiet branch settles though a folder with a hard link to its file is moved" with scenarios {
  with_tree(() => {
    as_writer(() => file_details.make_hard_link("tree/a/x", "tree/b/twin"))
    result = run_beside(2, _ => as_writer(() => io.rename("tree/b", "tree/c")))
    expect settled(result) == ["a", "a/x", "logs", "logs/app"]
    expect flagged(result).has("b/twin moved") and flagged(result).has("c/twin moved")
  })
}

test "a top folder that goes away has vanished, and isn't seen after that" with scenarios {
  with_tree(() => {
    result = run_beside(2, _ => as_writer(() => io.remove_tree("tree")))
    expect result.exit_code == 1
    expect result.stdout.contains(`{"path":".","why":"vanished","seen_in":[1]}`)
  })
}

test "a path is seen in just the passes that it was there for" with scenarios {
  path: Path = each("tree", "tree/a", "tree/a/x")
  is_there = [true, each(true, false), each(true, false), false]
  with_tree(() => {
    result = run_beside(4, pause => as_writer(() => {
      if not is_there[pause - 1] { io.rename("away", path) }
      io.save("tree/a/x", "{pause}")
      if not is_there[pause] { io.rename(path, "away") }
    }))

    name = "{path}".cut('/').1 else "."
    lines = json.parse(result.stdout).at("churn").at("flagged").items()
    line = lines.first_where(each => each.at("path").text() == name) else panic("it never settles")
    expect line.at("seen_in").items().map(pass => pass.int())
      == [1, 2, 3, 4].filter(pass => is_there[pass - 1])
    expect result.stdout.contains(`"passes":4,`)
  })
}

test "a bad command line or a missing tree ends with 2" with scenarios {
  with_tree(() => {
    expect run_command("nowhere")
      == CommandResult { exit_code: 2, stderr: "held-still: \"nowhere\": no such file or folder\n" }
    for arguments in ["", "tree/a/x", "tree --passes 1", "tree --pause -1s"] {
      result = run_command(arguments)
      expect result.exit_code == 2 and result.stdout == ""
    }
  })
}

test "a refusal says what was wrong" with scenarios {
  (arguments, word) = each(
    ("", "DIR"),
    ("tree tree/a", "DIR"),
    ("tree/a/x", "folder"),
    ("tree --passes 1", "--passes"),
    ("tree --passes two", "--passes"),
    ("tree --passes", "--passes"),
    ("tree --pause 5", "--pause"),
  )

  with_tree(() => {
    result = run_command(arguments)
    expect result.exit_code == 2 and result.stdout == "" and result.stderr.contains(word)
  })
}

test "a reader that goes away ends the tool with 141" with scenarios {
  with_tree(() => {
    process = start_command("tree")
    process.close_output()
    expect process.wait_for_exit(1m) == 141
  })
}
