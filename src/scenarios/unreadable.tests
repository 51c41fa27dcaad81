// Runs the whole program on trees that it can read only in part.
import file_details
import io
import sim
import server/scenarios { main_host, run_command, write_file }
import ../main { with_machine, with_tree }
import ./helpers { as_writer, churn_lines, flagged, keep_busy, run_beside, set_mode, settled }

// a/x and z/x are hard links to one file, and b is empty.
fn with_twins(scene: fn()) {
  with_machine(() => {
    write_file("tree/a/x", "old\n")
    as_writer(() => {
      io.make_folders("tree/b")
      io.make_folders("tree/z")
      file_details.make_hard_link("tree/a/x", "tree/z/x")
    })

    scene()
  })
}

const spooled: List<Text> = ["spool/1", "spool/2", "spool/3", "spool/4"]

// The tree has a log, the spooled files, and the empty folders done and lost+found.
fn with_volume(lost_and_found_mode: Int, scene: fn()) {
  with_machine(() => {
    for path in spooled + ["log"] { write_file("tree/{path}", "") }
    as_writer(() => {
      io.make_folders("tree/done")
      file_details.make_folder("tree/lost+found", lost_and_found_mode)
    })

    scene()
  })
}

fn pack_spool() {
  write_file("tree/done/batch", "packed")
  for path in spooled { scenarios.remove_file("tree/{path}") }
}

fn log_then_pack(pause: Int) {
  if pause == 1 { write_file("tree/log", "line") }
  if pause == 2 { pack_spool() }
}

test "a folder that can't be read is flagged, and isn't retried" with scenarios {
  with_tree(() => {
    main_host().edit_disk(disk => { disk.denied = ["tree/b"] })
    result = run_command("tree")
    expect result.exit_code == 1
    expect result.stderr == "held-still: 4 of 6 paths settled in 2 passes\n"
    expect flagged(result) == [". unsettled_inside", "b unreadable"]
    expect result.stdout.starts_with(`{"all_settled":false,`)
    expect result.stdout.contains(`"seen_in":[1,2],"error":"access is denied"`)
  })
}

test "a hard link that becomes unreadable hasn't moved" with scenarios {
  with_twins(() => {
    result = run_beside(5, pause => if pause == 1 { set_mode("tree/z", 0) })
    expect churn_lines(result, "moves") == []
    expect result.exit_code == 1 and result.stdout.contains(`"passes":3,"agreed_passes":[2,3]`)
    expect settled(result) == ["a", "a/x", "b"]
  })
}

test "a hard link that becomes readable hasn't moved" with scenarios {
  with_twins(() => {
    set_mode("tree/z", 0)
    result = run_beside(5, pause => if pause == 1 { set_mode("tree/z", 0o755) })
    expect churn_lines(result, "moves") == []
    expect result.exit_code == 0 and result.stdout.contains(`"passes":3,`)
    expect settled(result) == [".", "a", "a/x", "b", "z", "z/x"]
  })
}

test "a change of access at any moment of a run doesn't move a hard link" with scenarios {
  (before, after) = each((0o755, 0), (0, 0o755))
  operation = each(1..=70)
  with_twins(() => {
    set_mode("tree/z", before)
    (result, change) = sim.pause_at_file_operation(
      operation,
      1m,
      () => run_command("tree"),
      _ => set_mode("tree/z", after),
    )

    if operation == 70 { expect change is none }  // So no moment was left out.

    expect churn_lines(result, "moves") == []
  })
}

test "beside a busy log, earlier passes settle a hard link that became unreadable" with scenarios {
  with_twins(() => {
    write_file("tree/log", "")
    result = run_beside(3, pause => {
      keep_busy("tree/log", pause)
      if pause == 2 { set_mode("tree/z", 0) }
    })

    expect churn_lines(result, "moves") == []
    expect result.exit_code == 1 and result.stdout.contains(`"agreed_passes":[1,2]`)
    expect settled(result) == ["a", "a/x", "b", "z", "z/x"]
  })
}

test "renaming or deleting a hard link is a move, even as one becomes unreadable" with scenarios {
  is_renamed = each(true, false)
  with_twins(() => {
    result = run_beside(5, pause => if pause == 1 {
      as_writer(() => if is_renamed {
        io.rename("tree/a/x", "tree/b/x")
      } else {
        io.remove("tree/z/x")
      })

      set_mode("tree/z", 0)
    })

    now_at = if is_renamed { `["b/x"]` } else { `["a/x"]` }
    expect churn_lines(result, "moves")
      == [`{"pass":2,"was_at":["a/x","z/x"],"now_at":` + now_at + `,"intact":true}`]
  })
}

test "an unreadable folder doesn't make the manifest out of date" with scenarios {
  passes = each(5, 4)
  with_volume(0, () => {
    result = run_beside(passes, log_then_pack)
    expect result.exit_code == 1
    expect settled(result) == ["done", "done/batch", "log", "spool"]
    expect result.stdout.starts_with(`{"all_settled":false,"passes":4,"agreed_passes":[3,4],`)
    expect flagged(result)
      == [". unsettled_inside", "lost+found unreadable"]
        + spooled.map(path => "{path} in_other_passes")
    expect result.stdout.contains(`"unreadable","seen_in":[1,2,3,4],"error":"access is denied"`)
    expect result.stdout.count(`"in_other_passes","seen_in":[1,2]}`) == 4
  })
}

test "what can't be searched or examined doesn't make the manifest out of date" with scenarios {
  passes = each(5, 4)
  (mode, unreadable) = each((0o444, "lost+found"), (0o755, "lost+found/orphan"))
  with_volume(0o755, () => {
    write_file("tree/lost+found/orphan", "")
    set_mode("tree/lost+found", mode)
    main_host().edit_disk(disk => { disk.denied = ["tree/lost+found/orphan"] })
    result = run_beside(passes, log_then_pack)
    expect result.exit_code == 1
    expect result.stdout.contains(
      "\"{unreadable}\"," + `"why":"unreadable","seen_in":[1,2,3,4],"error":"access is denied"`
    )
    expect settled(result) == ["done", "done/batch", "log", "spool"]
    expect result.stdout.starts_with(`{"all_settled":false,"passes":4,"agreed_passes":[3,4],`)
  })
}

test "a folder that has become unreadable isn't settled by the passes before that" with scenarios {
  with_volume(0, () => {
    result = run_beside(5, pause => {
      if pause == 1 { write_file("tree/log", "line") }
      if pause == 2 { set_mode("tree/spool", 0) }
    })

    expect result.exit_code == 1
    expect settled(result) == ["done", "log"]
    expect result.stdout.starts_with(`{"all_settled":false,"passes":4,"agreed_passes":[3,4],`)
    expect result.stdout.contains(
      `{"path":"spool","why":"unreadable","seen_in":[1,2,3,4],"error":"access is denied"}`
    )
    expect flagged(result)[3..] == spooled.map(path => "{path} in_other_passes")
  })
}

test "if the passes never agree, the largest part wins though the tree has shrunk" with scenarios {
  with_volume(0, () => {
    result = run_beside(4, pause => {
      keep_busy("tree/log", pause)
      if pause == 2 { pack_spool() }
    })

    expect result.exit_code == 1
    expect settled(result) == ["done", "spool"] + spooled
    expect result.stdout.starts_with(`{"all_settled":false,"passes":4,"agreed_passes":[1,2],`)
  })
}

test "a readable tree that has shrunk settles in full" with scenarios {
  with_volume(0o755, () => {
    result = run_beside(5, log_then_pack)
    expect result.exit_code == 0
    expect settled(result) == [".", "done", "done/batch", "log", "lost+found", "spool"]
    expect result.stdout.starts_with(`{"all_settled":true,"passes":4,"agreed_passes":[3,4],`)
  })
}
