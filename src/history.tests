// Compares the conclusion with a slow model of the spec, on a tiny tree that writers keep changing,
// even in the middle of a pass.
import system
import ./passes { Sighting }
import ./paths { root }
import ./samples { is_at_or_below, stamp }

// A folder keeps its case wherever it's moved to. Its inode number is its position here.
type Folder = top | a | b | inner
type Name = a | b | x | y
data Spot { folder: Folder, name: Name }

// Chooses one of the entries that the tree has at the time.
type Pick = Int where 0 <= it < 8

type Write =
  | make(Spot)
  | touch(Pick)
  | delete(Pick)
  | move(Pick, Spot)  // a file or a folder
  | move_back         // undoes the last move
  | link(Pick, Spot)
  | flip_access(Pick)  // makes it unreadable, or readable again

// The write comes just before the pass reads this many folders.
data Step { position: Position, write: Write }
type Position = Int where 0 <= it < 4
type Steps = List<Step> where it.size <= 3
type Rounds = List<Steps> where 2 <= it.size <= 5

data Node { inode: Int, changed: Int, links: Int = 1 }
type Listing = Map<Text, Node>

// What a listing has at a path that it couldn't read.
const unreadable = Node { inode: -1, changed: 0 }

// And at one that it excluded.
const excluded = Node { inode: -2, changed: 0 }

// Leaves out what has this name, or as with another disk, one folder wherever it is.
type Rule = nothing | named(Name) | folders_named(Name) | mounted(Folder)

fn Rule.excludes(self, name: Name, inode: Int) -> Bool {
  match self {
    :nothing => false
    :named(unwanted) => name == unwanted
    :folders_named(unwanted) => name == unwanted and is_folder(inode)
    :mounted(folder) => inode == Int(folder)
  }
}

fn is_folder(inode: Int) -> Bool { inode < Folder.all.size }

// Inode numbers are never reused here, and every change gets a new time.
type World {
  entries: Map<Spot, Int>,
  changed: Map<Int, Int> = Map(),
  denied: Set<Int> = Set(),
  clock: Int = 10,
  last_move: (Spot, Spot)? = none,
  has_moved_a_folder: Bool = false,
}

// The tree starts out with a/x and b/a/x.
fn World.new() -> World {
  entries = Map.of_pairs([
    (Spot { folder: :top, name: :a }, Int(Folder.a)),
    (Spot { folder: :top, name: :b }, Int(Folder.b)),
    (Spot { folder: :b, name: :a }, Int(Folder.inner)),
    (Spot { folder: :a, name: :x }, 4),
    (Spot { folder: :inner, name: :x }, 5),
  ])

  World { entries }
}

fn World.pick(self, pick: Pick) -> Spot { @entries.keys()[pick % @entries.size] }

fn World.node(self, inode: Int) -> Node {
  links = if is_folder(inode) { 2 } else { @entries.count((_, each) => each == inode) }
  Node { inode, changed: @changed.get(inode) else 0, links }
}

fn World.touch(edit self, inode: Int) {
  @clock += 1
  @changed[inode] = @clock
}

fn World.unlink(edit self, spot: Spot) {
  inode = @entries.swap_remove(spot) else return
  for each in [inode, Int(spot.folder)] { @touch(each) }
}

// Replaces any file that's there.
fn World.link(edit self, inode: Int, spot: Spot) {
  @unlink(spot)
  @entries[spot] = inode
  for each in [inode, Int(spot.folder)] { @touch(each) }
}

fn World.has_folder_at(self, spot: Spot) -> Bool {
  @entries.get(spot) is some(inode) and is_folder(inode)
}

fn World.is_inside(self, folder: Folder, outer: Int) -> Bool {
  Int(folder) == outer
    or @entries.any((spot, inode) => inode == Int(folder) and @is_inside(spot.folder, outer))
}

fn World.move(edit self, from: Spot, to: Spot) {
  inode = @entries.get(from) else return
  if from == to or @has_folder_at(to) or @is_inside(to.folder, inode) { return }

  @unlink(from)
  @link(inode, to)
  @last_move = (from, to)
  if is_folder(inode) { @has_moved_a_folder = true }
}

fn World.flip_access(edit self, inode: Int) {
  if @denied.has(inode) { _ = @denied.swap_remove(inode) } else { @denied.add(inode) }
  @touch(inode)
}

fn World.apply(edit self, write: Write) {
  match write {
    :make(spot) => if not @has_folder_at(spot) { @link(@clock, spot) }
    :touch(pick) => @touch(@entries[@pick(pick)])
    :delete(pick) => if not @has_folder_at(@pick(pick)) { @unlink(@pick(pick)) }
    :move(pick, to) => @move(@pick(pick), to)
    :move_back => if @last_move is some((from, to)) { @move(to, from) }
    :link(pick, to) => if not @has_folder_at(@pick(pick)) and not @has_folder_at(to) {
      @link(@entries[@pick(pick)], to)
    }
    :flip_access(pick) => @flip_access(@entries[@pick(pick)])
  }
}

// Reads one folder at a time, with the writes in between. As with an open handle, a folder that has
// been found is read even if it has moved since.
fn World.list(edit self, steps: Steps, rule: Rule = :nothing) -> Listing {
  var listing = Listing(), to_read: List<(Text, Int)> = [(".", Int(Folder.top))], position = 0
  while to_read.pop() is some((path, folder)) {
    for step in steps {
      if step.position == position { @apply(step.write) }
    }

    position += 1
    listing[path] = @node(folder)
    for name in Name.all.reversed() {
      inode = @entries.get(Spot { folder: Folder.all[folder], name }) else continue
      if rule.excludes(name, inode) {
        listing[join(path, name)] = excluded
      } else if @denied.has(inode) {
        listing[join(path, name)] = unreadable
      } else if is_folder(inode) {
        to_read.push((join(path, name), inode))
      } else {
        listing[join(path, name)] = @node(inode)
      }
    }
  }

  listing
}

fn join(folder: Str, name: Name) -> Text {
  if folder == "." { name.name } else { "{folder}/{name.name}" }
}

fn parent_of(path: Str) -> Str {
  (before, after) = path.cut_last('/')
  if after is none { "." } else { before }
}

fn history_of(listings: [Listing]) -> History {
  var history = History.new()
  for listing in listings {
    history.add_pass((edit paths, edit _births, previous) => {
      var pass = Pass.empty()
      for path, node in listing {
        var id = root
        if path != "." {
          for name in path.split('/') { id = paths.add(id, name) }
        }

        kind: system.FileKind = if is_folder(node.inode) { :folder } else { :file }
        var sighting = Sighting.found(stamp(node.inode, node.changed, kind, node.links))
        if node == unreadable { sighting = :unreadable(:denied) }
        if node == excluded { sighting = :excluded }
        pass.record(id, sighting, previous)
      }

      pass
    })
  }

  history
}

fn paths_of(listing: Listing, inode: Int) -> List<Text> {
  listing.keys().filter(path => listing[path].inode == inode).sorted()
}

fn has_too_many_paths(listing: Listing, inode: Int) -> Bool {
  paths = paths_of(listing, inode)
  paths.size > 1 and (is_folder(inode) or paths.all(path => listing[path].links < paths.size))
}

fn is_caught_changing(listing: Listing, inode: Int) -> Bool {
  has_too_many_paths(listing, inode)
    or Set.of(listing.values().filter(node => node.inode == inode)).size > 1
}

fn could_not_read(listing: Listing, path: Str) -> Bool {
  listing.any((top, node) => node == unreadable and is_at_or_below(path, top))
}

// The paths at which one listing has the file, and another doesn't.
fn only_in(one: Listing, another: Listing, inode: Int) -> List<Text> {
  paths_of(one, inode).filter(path => another.get(path)?.inode != inode)
}

fn is_gap_explained(earlier: Listing, later: Listing, inode: Int) -> Bool {
  only_in(earlier, later, inode).all(path => could_not_read(later, path))
    and only_in(later, earlier, inode).all(path => could_not_read(earlier, path))
}

data ModelMove { was_at: List<Text>, now_at: List<Text>, ends: List<Text> }

// The files that the pass at `later` shows at other paths than the last one to see them, or that
// either shows twice, unless that comes of what they couldn't read.
fn model_moves(listings: [Listing], later: Int) -> List<ModelMove> {
  (first, second) = (listings[later - 1], listings[later])
  var moves = List<ModelMove>()
  for inode in Set.of((first.values() + second.values()).map(node => node.inode)) {
    if inode == unreadable.inode { continue }

    paths = paths_of(first, inode) + paths_of(second, inode)
    if paths.all(path => first.get(path) == second.get(path)) { continue }

    last =
      listings[if later >= 2 and paths_of(first, inode).is_empty() { later - 2 } else { later - 1 }]
    (was_at, now_at) = (paths_of(last, inode), paths_of(second, inode))
    nodes = (last.values() + second.values()).filter(node => node.inode == inode)
    is_quiet = Set.of(nodes).size == 1
    may_be_still = if only_in(last, second, inode) == [] or only_in(second, last, inode) == [] {
      Set.of(nodes.map(node => node.links)).size == 1
    } else {
      is_quiet and not is_folder(inode) and nodes[0].links >= Set.of(was_at + now_at).size
    }

    is_elsewhere = was_at != now_at
      and was_at.size > 0
      and now_at.size > 0
      and not (may_be_still and is_gap_explained(last, second, inode))
    is_twice = (has_too_many_paths(last, inode) or has_too_many_paths(second, inode))
      and not (is_quiet and is_gap_explained(first, second, inode))
    if is_elsewhere or is_twice {
      is_unsure = is_caught_changing(last, inode) or is_caught_changing(second, inode)
      ends = Set.of(was_at + now_at)
        .keys()
        .filter(path => is_unsure or was_at.has(path) != now_at.has(path))
      moves.push(ModelMove { was_at, now_at, ends: ends.sorted() })
    }
  }

  moves
}

fn model_settled(listings: [Listing], later: Int) -> List<Text> {
  (first, second) = (listings[later - 1], listings[later])
  seen = first.keys() + second.keys()
  var displaced = seen.filter(path => first.get(path)?.inode != second.get(path)?.inode)
  for each in later..listings.size {
    for move in model_moves(listings, each) { displaced.append(move.ends) }
  }

  trouble = displaced + seen.filter(path => {
    first.get(path) != second.get(path)
      or first.get(path) == unreadable
      or displaced.any(above => is_at_or_below(path, above))
  })

  second.keys().filter(top => not trouble.any(path => is_at_or_below(path, top))).sorted()
}

// One of the two passes kept an entry at this path, or it's moved.
fn is_judged(listings: [Listing], later: Int, path: Str) -> Bool {
  for each in later..listings.size {
    if model_moves(listings, each).any(move => move.ends.has(path)) { return true }
  }

  listings[later - 1].has(path) or listings[later].has(path)
}

// The index of the second of the two passes that the manifest comes from.
fn model_pair(listings: [Listing]) -> Int {
  last = listings.size - 1
  if listings[last - 1] == listings[last] { return last }

  List.filled_by(last, earlier => earlier + 1).max_by(later => {
    settled = model_settled(listings, later)
    (settled.has("."), settled.size, later)
  }) else panic("there are two passes or more")
}

test "a file isn't listed twice when both passes see its folder in two places" {
  listings = [1, 3].map(time => {
    var listing = Listing()
    listing["."] = Node { inode: 0, changed: 0 }
    for later, folder in ["a", "b"] {
      listing[folder] = Node { inode: 1, changed: time + later }
      listing["{folder}/x"] = Node { inode: 4, changed: 0 }
    }

    listing
  })

  expect history_of(listings).conclude().verdicts
    == [:unsettled_inside, :moved, :in_moved_folder, :moved, :in_moved_folder]
}

// The passes take the rules in turn.
fn check_against_model(rounds: Rounds, rules: [Rule] = [:nothing]) {
  var world = World.new(), listings = List<Listing>(), pauses = List<World>()
  for round, steps in rounds {
    pauses.push(world)
    listings.push(world.list(steps, rules[round % rules.size]))
  }

  history = history_of(listings)
  conclusion = history.conclude()
  texts = history.paths.texts()
  expect texts.sorted() == Set.of(listings.flat_map(listing => listing.keys())).keys().sorted()

  // To the model, what a pass excluded is outside the tree.
  ever_excluded = texts.filter(path => listings.any(listing => listing.get(path) == excluded))
  for edit listing in listings { listing.retain((_, node) => node != excluded) }

  var settled = List<Text>(), left_out = List<Text>()
  for id, verdict in conclusion.verdicts {
    if verdict is :settled { settled.push(texts[id]) }
    if verdict is :excluded { left_out.push(texts[id]) }
  }

  expect conclusion.later == model_pair(listings)
  expect settled.sorted() == model_settled(listings, conclusion.later)
  expect left_out == ever_excluded.filter(path => not is_judged(listings, conclusion.later, path))

  for later in 1..listings.size {
    moves = conclusion.moves.filter(move => move.later == later).map(move => ModelMove {
      was_at: move.was_at.map(id => texts[id]).sorted(),
      now_at: move.now_at.map(id => texts[id]).sorted(),
      ends: Set.of(move.ends).map(id => texts[id]).sorted(),
    })

    model = model_moves(listings, later)
    expect moves.size == model.size and Set.of(moves) == Set.of(model)
  }

  check_against_truth(settled, left_out, listings[conclusion.later], pauses[conclusion.later])
}

// The settled branches are just as they really were in the pause between the two passes.
fn check_against_truth(settled: [Text], left_out: [Text], listing: Listing, take pause: World) {
  for path in settled {
    node = listing[path]
    expect node == pause.node(node.inode)
    copies = settled.count(other => listing[other].inode == node.inode)
    expect copies <= if is_folder(node.inode) { 1 } else { node.links }

    for spot, inode in pause.entries {
      entry = join(path, spot.name)
      if Int(spot.folder) == node.inode and not left_out.has(entry) {
        expect settled.has(entry) and listing[entry].inode == inode
      }
    }
  }

  // Their paths are too, unless a folder above them may have been away at that moment.
  if pause.has_moved_a_folder { return }

  pause.denied = Set()  // What couldn't be read at that moment was there all the same.
  truth = pause.list([])
  for path in settled { expect truth.get(path) == listing.get(path) }
  for path, _ in truth {
    is_wanted = not left_out.any(top => is_at_or_below(path, top))
    expect settled.has(path) == (is_wanted and settled.any(top => is_at_or_below(path, top)))
  }
}

test "the conclusion is the model's, and no file is listed twice or lost" (rounds: Rounds) {
  check_against_model(rounds)
}

type Rules = List<Rule> where 1 <= it.size <= 5

test "the conclusion is the model's with exclusions, even if they differ from pass to pass" (
  rounds: Rounds,
  rules: Rules,
) {
  check_against_model(rounds, rules)
  check_against_model(rounds, rules[..1])
}

test "the conclusion is the model's when an excluded path, or one below it, is moved later" {
  busy: Steps = [Step { position: 0, write: :touch(3) }]
  move = Step { position: 0, write: :move(each(0..5), Spot { folder: each(Folder.all), name: :y }) }
  mounted = Rule.mounted(each(Folder.all))
  check_against_model([[], [], busy, busy + [move]], [mounted, mounted, :nothing, :nothing])
}

// This is how two passes come to make the same mistake, and drawn rounds seldom do it.
test "no file is listed twice or lost when anything goes back and forth in step with the passes" {
  (pick, to) = (each(0..5), Spot { folder: each(Folder.all), name: :y })
  (there, back) = (each(0..4), each(0..4))
  steps: Steps = [
    Step { position: there, write: :move(pick, to) },
    Step { position: back, write: :move_back },
  ]
  check_against_model([steps, steps, steps])
}

// With no writer at work during a pass, each listing is the truth. So this needs no rule for moves.
fn check_only_ends_are_moved(pauses: [List<Write>]) {
  var world = World.new(), listings = List<Listing>()
  for writes in pauses {
    for write in writes { world.apply(write) }
    listings.push(world.list([]))
  }

  history = history_of(listings)
  texts = history.paths.texts()
  for id, verdict in history.conclude().verdicts {
    inodes = listings.map(listing => listing.get(texts[id])?.inode)
    if verdict is :moved { expect inodes.any(inode => inode != inodes[0]) }
  }
}

test "a path that nothing left or entered isn't called moved" (rounds: Rounds) {
  check_only_ends_are_moved(rounds.map(steps => steps.map(step => step.write)))
}

test "a hard link that stays isn't called moved, whatever becomes of another" {
  link = Write.link(each(3, 4), Spot { folder: each(Folder.all), name: :y })
  (pick, to) = (each(0..6), Spot { folder: :a, name: :b })
  check_only_ends_are_moved([[link], [each(Write.move(pick, to), :link(pick, to), :delete(pick))]])
}

data Flip { position: Position, folder: Folder }
type Flips = List<Flip> where it.size <= 3
type FlipRounds = List<Flips> where 2 <= it.size <= 5
type Twins = List<(Pick, Spot)> where it.size <= 4

// No file is written to or moved, so this needs no rule for moves either.
test "folders that become readable or unreadable are never a move" (
  twins: Twins,
  rounds: FlipRounds,
) {
  var world = World.new()
  world.apply(:link(3, Spot { folder: :inner, name: :y }))
  for (pick, to) in twins { world.apply(:link(pick, to)) }

  var listings = List<Listing>()
  for flips in rounds {
    listings.push(world.list(flips.filter_map(flip => {
      pick = try world.entries.values().find(Int(flip.folder))
      Step { position: flip.position, write: :flip_access(Pick(pick)) }
    })))
  }

  expect history_of(listings).conclude().moves == []
}
