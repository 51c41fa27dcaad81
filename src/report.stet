// Writes the manifest and the account of the churn, as one JSON object with a line for each path.
import io
import json { Json }
import system { FileTime }
import ./exclusions { Exclusions }
import ./history { Conclusion, History }
import ./moves { Move }
import ./passes { Stamp }
import ./paths { PathId }
import ./restless { Restless, find_restless }
import ./verdicts { Verdict, is_whole }

// The two lists of the report, each in the order of its paths' texts.
pub data Sections { settled: List<PathId>, flagged: List<PathId> }

pub fn split(verdicts: [Verdict], texts: [Text]) -> Sections {
  require texts.size == verdicts.size

  // Every path is listed once, as settled or else as flagged.
  claim result.settled.size + result.flagged.size == verdicts.size
  claim every id in 0..verdicts.size {
    result.settled.has(id) == (verdicts[id] is :settled)
      and result.flagged.has(id) == (verdicts[id] is not :settled)
  }

  var settled = List<PathId>(), flagged = List<PathId>()
  for id, verdict in verdicts {
    if verdict is :settled { settled.push(id) } else { flagged.push(id) }
  }

  settled.sort_by(id => texts[id][..])
  flagged.sort_by(id => texts[id][..])
  Sections { settled, flagged }
}

data SettledLine is Json {
  path: Text,
  kind: Text,
  id: Text,  // This is text because many JSON readers round a number as large as an inode's.
  size: Int,
  mode: Text,
  user: Int,
  group: Int,
  links: Int,
  modified_ns: FileTime,
  changed_ns: FileTime,
  target: Text?,
}

// Passes are numbered from 1 in the report.
data FlaggedLine is Json { path: Text, why: Text, seen_in: List<Int>, error: Text? }

data MoveLine is Json { pass: Int, was_at: List<Text>, now_at: List<Text>, intact: Bool }
data RestlessLine is Json { folder: Text, changed_in: List<Int>, never_still: Bool }

fn settled_line(path: Str, stamp: Stamp) -> SettledLine {
  SettledLine {
    path,
    kind: stamp.identity.kind.name,
    id: "{u64.wrap(stamp.identity.device)}:{u64.wrap(stamp.identity.inode)}",
    size: stamp.size,
    mode: stamp.mode.to_radix(8, 4),
    user: stamp.user,
    group: stamp.group,
    links: stamp.links,
    modified_ns: stamp.modified,
    changed_ns: stamp.changed,
    target: stamp.target,
  }
}

fn flagged_line(history: History, id: PathId, path: Str, verdict: Verdict) -> FlaggedLine {
  var line = FlaggedLine { path, why: verdict.name, seen_in: [], error: none }
  for index, pass in history.passes {
    sighting = pass.at(id)
    if sighting is not :absent { line.seen_in.push(index + 1) }
    if sighting is :unreadable(reason) { line.error = "{reason}" }
  }

  line
}

fn move_line(move: Move, texts: [Text]) -> MoveLine {
  MoveLine {
    pass: move.later + 1,
    was_at: move.was_at.map(id => texts[id]),
    now_at: move.now_at.map(id => texts[id]),
    intact: move.is_intact,
  }
}

fn restless_line(restless: Restless, texts: [Text], pass_count: Size) -> RestlessLine {
  RestlessLine {
    folder: texts[restless.folder],
    changed_in: restless.changes.map(index => index + 1),
    never_still: restless.changes.size == pass_count - 1,
  }
}

fn write_list<T>(name: Str, items: [T], add: fn([u8]) fails io.Error, encode: fn(T) -> Text) {
  add("\"{name}\":[")
  for index, item in items {
    add(if index == 0 { "\n" } else { ",\n" })
    add(encode(item))
  }

  add("\n]")
}

pub fn write(
  history: History,
  conclusion: Conclusion,
  exclusions: Exclusions,
  add: fn([u8]) fails io.Error,
) {
  Conclusion { later, verdicts, moves } = conclusion
  texts = history.paths.texts()
  sections = split(verdicts, texts)

  add("\{\"all_settled\":{is_whole(verdicts)},\"passes\":{history.passes.size},")
  add("\"agreed_passes\":[{later},{later + 1}],\n")
  if not exclusions.is_empty() {
    add("\"exclude\":{json.encode(exclusions.patterns.map(pattern => pattern.text))},")
    add("\"one_file_system\":{exclusions.one_file_system},\n")
  }

  write_list("settled", sections.settled, add, id => {
    :found(stamp) = history.passes[later].at(id) else panic("a settled path matched")
    json.encode(settled_line(texts[id], stamp))
  })

  add(",\n\"churn\":\{\n")
  write_list("flagged", sections.flagged, add, id => {
    json.encode(flagged_line(history, id, texts[id], verdicts[id]))
  })

  add(",\n")
  write_list("moves", moves, add, move => json.encode(move_line(move, texts)))
  add(",\n")
  write_list("restless", find_restless(history), add, restless => {
    json.encode(restless_line(restless, texts, history.passes.size))
  })

  add("}}\n")
}
