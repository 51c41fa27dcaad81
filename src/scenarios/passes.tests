// Runs the whole program beside a writer, to see which passes it goes by and what it says of them.
import file_details
import io
import json
import server/scenarios { main_host, write_file }
import ../main { with_tree }
import ./helpers { as_writer, flagged, keep_busy, run_beside, settled }

test "a branch that never settles is marked off from the rest" with scenarios {
  with_tree(() => {
    result = run_beside(3, pause => keep_busy("tree/logs/app", pause))
    expect result.exit_code == 1
    expect result.stderr == "held-still: 4 of 7 paths settled in 3 passes\n"
    expect settled(result) == ["a", "a/x", "b", "b/y"]
    expect flagged(result) == [". unsettled_inside", "logs unsettled_inside", "logs/app changed"]
  })
}

test "a file that came and went is flagged, and the tree still settles" with scenarios {
  with_tree(() => {
    result = run_beside(5, pause => {
      if pause == 1 { write_file("tree/a/draft", "") }
      if pause == 2 { scenarios.remove_file("tree/a/draft") }
    })

    expect result.exit_code == 0
    expect settled(result) == [".", "a", "a/x", "b", "b/y", "logs", "logs/app"]
    expect flagged(result) == ["a/draft in_other_passes"]
    expect result.stdout.contains(`"passes":4,"agreed_passes":[3,4]`)
    expect result.stdout.contains(`"seen_in":[2]`)
  })
}

test "a burst at the end doesn't spoil what an earlier pair settled" with scenarios {
  with_tree(() => {
    result = run_beside(4, pause => {
      keep_busy("tree/logs/app", pause)
      if pause == 3 { write_file("tree/a/new", "") }
    })

    expect result.stdout.contains(`"passes":4,"agreed_passes":[2,3]`)
    expect settled(result) == ["a", "a/x", "b", "b/y"]
    expect flagged(result).has("a/new in_other_passes")
  })
}

test "a whole tree that settles is preferred to a larger part from before" with scenarios {
  with_tree(() => {
    result = run_beside(5, pause => {
      if pause == 1 { write_file("tree/logs/app", "line") }
      if pause == 2 {
        as_writer(() => for name in ["a", "b"] { io.remove_tree("tree/{name}") })
      }
    })

    expect result.exit_code == 0
    expect settled(result) == [".", "logs", "logs/app"]
  })
}

test "the restless folders are listed, with the most restless first" with scenarios {
  with_tree(() => {
    result = run_beside(4, pause => {
      keep_busy("tree/logs/app", pause)
      if pause == 2 { write_file("tree/a/new", "") }
    })

    expect result.stdout.ends_with(
      [
        `"restless":[`,
        `{"folder":"logs","changed_in":[2,3,4],"never_still":true},`,
        `{"folder":"a","changed_in":[3],"never_still":false}`,
        `]}}`,
        "",
      ].join("\n")
    )
  })
}

test "a folder that's removed is the churn of the one that it was in" with scenarios {
  with_tree(() => {
    as_writer(() => io.make_folders("tree/a/empty"))
    result = run_beside(2, _ => as_writer(() => io.remove("tree/a/empty")))
    restless = json.parse(result.stdout).at("churn").at("restless").items()
    expect restless.map(line => line.at("folder").text()) == ["a"]
  })
}

test "a settled line has the owner and size that the agreed passes saw" with scenarios {
  with_tree(() => {
    main_host().edit_disk(disk => { disk.ignores_modes = true })
    as_writer(() => file_details.chown("tree/a/x", 7, 8))
    result = run_beside(3, pause => {
      keep_busy("tree/logs/app", pause)
      if pause == 2 { write_file("tree/a/x", "much longer") }
    })

    expect result.stdout.contains(`"passes":3,"agreed_passes":[1,2]`)
    line = result.stdout.lines().first_where(each => each.starts_with(`{"path":"a/x",`)) else ""
    expect line.contains(`"size":3,"mode":"0644","user":7,"group":8,"links":1,`)
  })
}

test "a top folder that goes away has vanished, and isn't seen after that" with scenarios {
  with_tree(() => {
    result = run_beside(2, _ => as_writer(() => io.remove_tree("tree")))
    expect result.exit_code == 1
    expect result.stdout.contains(`{"path":".","why":"vanished","seen_in":[1]}`)
  })
}

test "a path is seen in just the passes that it was there for" with scenarios {
  path: Path = each("tree", "tree/a", "tree/a/x")
  is_there = [true, each(true, false), each(true, false), false]
  with_tree(() => {
    result = run_beside(4, pause => as_writer(() => {
      if not is_there[pause - 1] { io.rename("away", path) }
      io.save("tree/a/x", "{pause}")
      if not is_there[pause] { io.rename(path, "away") }
    }))

    name = "{path}".cut('/').1 else "."
    lines = json.parse(result.stdout).at("churn").at("flagged").items()
    line = lines.first_where(each => each.at("path").text() == name) else panic("it never settles")
    expect line.at("seen_in").items().map(pass => pass.int())
      == [1, 2, 3, 4].filter(pass => is_there[pass - 1])
    expect result.stdout.contains(`"passes":4,`)
  })
}
