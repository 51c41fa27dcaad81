// Runs the real main on a simulated machine, to test its command line and how it ends. The tests in
// scenarios/ run it in the same way, with a file for each topic.
import server/scenarios { CommandResult, run_command, start_command }

// Runs the scene on a machine that has the program, and no files yet.
pub fn with_machine(scene: fn()) { scenarios.run(main, autostart: false, scene) }

// The tree has the files a/x, b/y and logs/app.
pub fn with_tree(scene: fn()) {
  files = [("tree/a/x", "one".bytes), ("tree/b/y", "two".bytes), ("tree/logs/app", "".bytes)]
  scenarios.run(main, autostart: false, files: files, scene)
}

test "a quiet tree settles in two passes" with scenarios {
  times = `"modified_ns":"1803891599998000000","changed_ns":"1803891599998000000"}`
  lines = [
    `{"all_settled":true,"passes":2,"agreed_passes":[1,2],`,
    `"settled":[`,
    `{"path":".","kind":"folder","id":"1:8","size":4096,"mode":"0755","user":0,"group":0,"links":2,`
      + times
      + ",",
    `{"path":"x","kind":"file","id":"1:9","size":3,"mode":"0644","user":0,"group":0,"links":1,`
      + times,
    `],`,
    `"churn":{`,
    `"flagged":[`,
    `],`,
    `"moves":[`,
    `],`,
    `"restless":[`,
    `]}}`,
  ]

  with_tree(() => {
    expect run_command("tree/a") == CommandResult { stdout: lines.join("\n") + "\n" }
  })
}

test "a bad command line or a missing tree ends with 2" with scenarios {
  with_tree(() => {
    expect run_command("nowhere")
      == CommandResult { exit_code: 2, stderr: "held-still: \"nowhere\": no such file or folder\n" }
    for arguments in ["", "tree/a/x", "tree --passes 1", "tree --pause -1s"] {
      result = run_command(arguments)
      expect result.exit_code == 2 and result.stdout == ""
    }
  })
}

test "a refusal says what was wrong" with scenarios {
  (arguments, word) = each(
    ("", "DIR"),
    ("tree tree/a", "DIR"),
    ("tree/a/x", "folder"),
    ("tree --passes 1", "--passes"),
    ("tree --passes two", "--passes"),
    ("tree --passes", "--passes"),
    ("tree --pause 5", "--pause"),
  )

  with_tree(() => {
    result = run_command(arguments)
    expect result.exit_code == 2 and result.stdout == "" and result.stderr.contains(word)
  })
}

test "a reader that goes away ends the tool with 141" with scenarios {
  with_tree(() => {
    process = start_command("tree")
    process.close_output()
    expect process.wait_for_exit(1m) == 141
  })
}
