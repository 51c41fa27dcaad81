// held-still DIR [--passes N] [--pause TIME] [--exclude PATTERN]... [--one-file-system] [-o FILE]
import cli
import io
import system { Disk, Fs }
import unix { FileControl }
import ./birth_times
import ./exclusions { Exclusions }
import ./history { History }
import ./output { Destination }
import ./paths { root }
import ./patterns { Pattern }
import ./report
import ./survey { PassLimit, survey }
import ./verdicts { count_settled, is_whole }

// Lists a busy tree until two passes in a row agree, and prints a manifest of what held still, with
// an account of the churn everywhere else.
data Options {
  top: cli.File,
  passes: PassLimit = 5,       // make at most this many passes
  pause: Duration = 100ms,     // wait at least this long between passes
  exclude: List<cli.AnyText>,  // leave out what matches, such as '*.log', cache/ or /data/tmp
  one_file_system: Bool,       // leave out the folders that are on another disk
  output: cli.File?,           // save the report to this file, whole or not at all
}

Options is cli.Cli {
  top as "DIR", passes as "-n --passes N", pause as "--pause TIME", exclude as "--exclude PATTERN"
  output as "-o --output FILE"
}

spec fn Options.asks_for(self, exclusions: Exclusions) -> Bool {
  exclusions.one_file_system == @one_file_system
    and exclusions.patterns.size == @exclude.size
    and every at, given in @exclude { exclusions.patterns[at].text == given.text() }
}

fn Options.exclusions(self) -> Exclusions {
  claim if succeeds { @asks_for(result) }

  var patterns = List<Pattern>()
  for given in @exclude { patterns.push(Pattern.parse(given.text())) }
  Exclusions.new(patterns, @one_file_system)
}

fn Options.destination(self) -> Destination {
  if @output is some(file) { :file(file.path()) } else { :stdout }
}

spec fn asks_to_save(file: Path, top: Path) -> Bool {
  any cli.read<Options> returned given {
    given.output is some(named) and file == named.path() and top == given.top.path()
  }
}

// Both of the passes that the manifest comes from could list the top.
spec fn has_manifest() -> Bool {
  any History.conclude(history) returned concluded {
    history.passes.get(concluded.later - 1) is some(first)
      and history.passes.get(concluded.later) is some(second)
      and first.at(root) is :found(_)
      and second.at(root) is :found(_)
  }
}

spec fn is_withheld() -> Bool {
  not has_manifest() and any cli.read<Options> returned given { given.output is not none }
}

table Outcome    | code: u8 {
  all_settled    | 0
  partly_settled | 1
  cannot_start   | 2
  output_lost    | 3
}

// Prints the message on standard error, and returns the exit code.
fn end_with(outcome: Outcome, message: LogLine) -> u8 {
  io.report(outcome.code, "held-still: {message}")
}

fn main() -> u8 {
  // Files are opened for their birth times, but never read.
  claim Fs.read never called, Disk.read_at never called, Disk.read_at_yielding never called
  claim never uses io.open
  claim never uses io.Folder.open except [birth_times.note_birth]

  // It changes nothing but --output's file, and takes no lock that a writer could have to wait for.
  claim never uses files except [
    files.read,
    io.save_with,
    Disk.open_to_change,
    output.check_removal,
  ]
  claim never uses io.save_with except [output.check_file, output.save]
  claim never uses Disk.open_to_change except [output.check_file, output.save]
  claim never uses output.check_removal except [output.check_file, output.save]
  claim Disk.lock never called, FileControl.flock never called
  claim FileInfo.has_writer_in never called  // This counts as a read, but it takes a lease.

  // The run has the limit and the pause that the user gave.
  claim before survey(_, limit, pause) {
    any cli.read<Options> returned given { limit == given.passes and pause == given.pause }
  }

  // And it excludes by just the options that they gave.
  claim before survey(exclusions: used) {
    any cli.read<Options> returned given { given.asks_for(used) }
  }

  // The exit code says whether the whole tree settled, unless the output was lost.
  claim every History.conclude returned concluded {
    code = if concluded.verdicts[root] is :settled { 0 } else { 1 }
    result == if is_withheld() or io.with_stdout failed or output.save failed { 3 } else { code }
  }

  // A run that has a conclusion tries to print or save it, unless it's withheld from FILE.
  claim is_withheld()
    or after History.conclude(_) returned _ { io.with_stdout called or output.save called }

  // The last report is never given up for one that isn't of the tree.
  claim before output.save { has_manifest() }

  // Only the file that was asked for is tried or saved, and it's held against the tree that's
  // listed.
  claim before output.check_file(file, top) { asks_to_save(file, top) }
  claim before output.save(file, top) { asks_to_save(file, top) }
  claim before output.save(last_pass: pass) {
    any survey returned history { history.passes.last() == pass }
  }

  claim before survey(top) {
    any cli.read<Options> returned given {
      top == given.top.path() and (given.output is none or output.check_file returned _)
    }
  }

  // With --output the report isn't printed, and 0 or 1 means that all of it was saved.
  claim before io.with_stdout {
    any cli.read<Options> returned given { given.output is none }
  }

  claim after cli.read<Options> returned given {
    given.output is none or result > 1 or (output.save returned _ and report.write returned _)
  }

  options = cli.read<Options>("held-still") catch e { return cli.report(e) }
  exclusions = options.exclusions() catch e { return end_with(:cannot_start, e.message()) }
  (top, destination) = (options.top.path(), options.destination())
  destination.check(top) catch e { return end_with(:cannot_start, e.message()) }

  history = survey(top, options.passes, options.pause, exclusions) catch e {
    return end_with(:cannot_start, "{e}")
  }

  conclusion = history.conclude()
  destination.deliver(top, history, conclusion, add => {
    report.write(history, conclusion, exclusions, add)
  }) catch e {
    return end_with(:output_lost, e.message())
  }

  if is_whole(conclusion.verdicts) { return Outcome.all_settled.code }

  settled = count_settled(conclusion.verdicts)
  end_with(
    :partly_settled,
    "{settled} of {history.paths.count()} paths settled in {history.passes.size} passes",
  )
}
