// What the tests of the whole program share: running it, changing its files and reading its report.
import file_details
import io
import json
import unix { Metadata }
import server/scenarios { CommandResult, main_host, read_file, start_command, wait, write_file }

// Runs the command with passes a second apart, and calls `write` with 1, 2 and so on in its pauses.
pub fn run_beside(passes: Int, write: fn(Int)) -> CommandResult { run_with("", passes, write) }

pub fn run_with(options: Str, passes: Int, write: fn(Int)) -> CommandResult {
  process = start_command("tree --passes {passes} --pause 1s {options}")
  wait(500ms)
  for pause in 1..passes {
    write(pause)
    wait(1s)
  }

  exit_code = process.wait_for_exit(1m) else panic("the command didn't end")
  CommandResult { exit_code, stdout: process.stdout(), stderr: process.stderr() }
}

// Changes the machine's files as another program would.
pub fn as_writer(change: fn() fails io.Error) {
  main_host().run_function(() => change() catch e { panic("{e}") })
}

// Gives the file other contents in each pause.
pub fn keep_busy(path: Str, pause: Int) { write_file(path, "line\n".repeat(pause)) }

pub fn set_mode(path: Path, mode: Int) { as_writer(() => file_details.chmod(path, mode)) }

pub fn mount(path: Str) { main_host().edit_disk(disk => disk.mount(path)) }

pub fn names_in(folder: Path) -> List<Text> {
  main_host().run_function(() => io.list_names(folder) catch e { panic("{e}") })
}

pub fn metadata(path: Path) -> Metadata? {
  main_host().run_function(() => file_details.metadata(path, false) catch e { panic("{e}") })
}

// `read_file` finds a file that has several names under only one of them.
pub fn text_at(path: Path) -> Text {
  main_host().run_function(() => io.read_text(path) catch e { panic("{e}") })
}

// A saved report, as if a run had printed it.
pub fn saved(path: Str) -> CommandResult {
  CommandResult { stdout: read_file(path) else panic("nothing was saved") }
}

pub fn settled(result: CommandResult) -> List<Text> {
  json.parse(result.stdout).at("settled").items().map(line => line.at("path").text())
}

// Each flagged path, with the reason after it.
pub fn flagged(result: CommandResult) -> List<Text> {
  json.parse(result.stdout)
    .at("churn")
    .at("flagged")
    .items()
    .map(line => { "{line.at("path").text()} {line.at("why").text()}" })
}

// The lines of one of the lists in the report's account of the churn.
pub fn churn_lines(result: CommandResult, list: Str) -> List<Text> {
  rest = result.stdout.cut_text("\"{list}\":[").1 else panic("the report has every list")
  rest.cut_text("\n]").0.trim().lines().map(line => copy line.trim_suffix(","))
}
