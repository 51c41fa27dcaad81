// Runs the whole program while a writer moves files and folders.
import file_details
import io
import sim
import server/scenarios { run_command, write_file }
import ../main { with_tree }
import ./helpers { as_writer, flagged, run_beside, settled }

test "a move unsettles the folder that it left and the one that it entered" with scenarios {
  with_tree(() => {
    result = run_beside(2, _ => as_writer(() => io.rename("tree/a/x", "tree/b/x")))
    expect settled(result) == ["b/y", "logs", "logs/app"]
    expect flagged(result)
      == [". unsettled_inside", "a changed", "a/x moved", "b changed", "b/x moved"]
    expect result.stdout.contains(`{"pass":2,"was_at":["a/x"],"now_at":["b/x"],"intact":true}`)
  })
}

test "both folders of a move settle again once two later passes agree" with scenarios {
  with_tree(() => {
    result =
      run_beside(3, pause => if pause == 1 { as_writer(() => io.rename("tree/a/x", "tree/b/x")) })
    expect settled(result) == [".", "a", "b", "b/x", "b/y", "logs", "logs/app"]
    expect flagged(result) == ["a/x in_other_passes"]
    expect result.stdout.contains(`{"pass":2,"was_at":["a/x"],"now_at":["b/x"],"intact":true}`)
  })
}

test "a move at any moment of a run never leaves a file listed twice, or lost" with scenarios {
  (from, to, name) = each(("a", "b", "x"), ("b", "a", "y"))
  operation = each(1..=70)
  with_tree(() => {
    (result, move) = sim.pause_at_file_operation(
      operation,
      1m,
      () => run_command("tree --passes 2"),
      _ => as_writer(() => io.rename("tree/{from}/{name}", "tree/{to}/{name}")),
    )

    if operation == 70 { expect move is none }  // So no moment was left out.

    paths = settled(result)
    copies = paths.count(path => path.ends_with("/{name}"))
    expect copies <= 1

    // The first pass can miss the file or see only its name, and then no move can be seen.
    if result.stdout.contains("was_at") {
      expect copies == 0 and not paths.has(from) and not paths.has(to)
    }

    seen_in = [from, to].filter(folder => result.stdout.contains("\"{folder}/{name}\""))
    expect seen_in.size >= 1
    for folder in seen_in { expect paths.has("{folder}/{name}") or not paths.has(folder) }
    expect paths.has("logs")
  })
}

test "a move that's seen after the best pair still unsettles both folders" with scenarios {
  with_tree(() => {
    result = run_beside(3, pause => {
      if pause == 1 { write_file("tree/b/y", "changed") }
      if pause == 2 {
        as_writer(() => io.rename("tree/a/x", "tree/b/x"))
        write_file("tree/logs/app", "line")
      }
    })

    expect result.stdout.contains(`"passes":3,"agreed_passes":[1,2]`)
    expect settled(result) == ["logs", "logs/app"]
    expect flagged(result).has("a unsettled_inside")
  })
}

test "a move lists each of a file's hard links, and the flagged paths are sorted" with scenarios {
  with_tree(() => {
    as_writer(() => file_details.make_hard_link("tree/a/x", "tree/b/twin"))
    result = run_beside(2, _ => as_writer(() => io.rename("tree/b/twin", "tree/a/twin")))
    expect result.stdout.contains(`"was_at":["a/x","b/twin"],"now_at":["a/x","a/twin"]`)
    expect flagged(result) == [
      ". unsettled_inside", "a changed", "a/twin moved", "a/x changed", "b changed", "b/twin moved",
    ]
  })
}

test "a quiet branch settles though a folder with a hard link to its file is moved" with scenarios {
  with_tree(() => {
    as_writer(() => file_details.make_hard_link("tree/a/x", "tree/b/twin"))
    result = run_beside(2, _ => as_writer(() => io.rename("tree/b", "tree/c")))
    expect settled(result) == ["a", "a/x", "logs", "logs/app"]
    expect flagged(result).has("b/twin moved") and flagged(result).has("c/twin moved")
  })
}
