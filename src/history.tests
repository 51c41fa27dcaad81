// Compares the conclusion with a slow model of the spec, on a tiny tree that writers keep changing,
// even in the middle of a pass.
import system
import ./passes { Sighting }
import ./paths { root }
import ./samples { stamp }

table Spot | path: Str {
  a_x      | "a/x"
  a_y      | "a/y"
  b_x      | "b/x"
  b_in_x   | "b/in/x"
  x        | "x"
}

fn Spot.folder(self) -> Str { parent_of(@path) }

type Write = make(Spot) | touch(Spot) | delete(Spot) | move(Spot, Spot)

// The writes come just before the pass reads the folder at this position in `folders`.
data Step { position: Position, write: Write }
type Position = Int where 0 <= it < 4
type Steps = List<Step> where it.size <= 3
type Rounds = List<Steps> where 2 <= it.size <= 5

const folders = [".", "a", "b", "b/in"]

data Node { inode: Int, changed: Int }
type Listing = Map<Text, Node>

// Inode numbers are never reused here, and every change gets a new time.
type World { nodes: Listing, clock: Int = 10 }

fn World.new() -> World {
  var nodes = Listing()
  for path in [".", "a", "b", "b/in", "a/x", "b/in/x"] {
    nodes[path] = Node { inode: nodes.size, changed: 0 }
  }

  World { nodes }
}

fn World.touch(edit self, path: Str) {
  @clock += 1
  if edit @nodes.get(path) is some(node) { node.changed = @clock }
}

fn World.apply(edit self, write: Write) {
  match write {
    :make(spot) => {
      @touch(spot.folder())
      @nodes[spot.path] = Node { inode: @clock, changed: @clock }
    }
    :touch(spot) => @touch(spot.path)
    :delete(spot) => if @nodes.swap_remove(spot.path) is not none { @touch(spot.folder()) }
    :move(from, to) => if @nodes.swap_remove(from.path) is some(node) {
      @nodes[to.path] = node
      for path in [from.folder(), to.folder(), to.path] { @touch(path) }
    }
  }
}

// Reads one folder at a time, with the writes in between.
fn World.list(edit self, steps: Steps) -> Listing {
  var listing = Listing()
  for position, folder in folders {
    for step in steps {
      if step.position == position { @apply(step.write) }
    }

    for path, node in @nodes {
      if path == folder or (not is_folder(path) and parent_of(path) == folder) {
        listing[path] = node
      }
    }
  }

  listing
}

fn is_folder(path: Str) -> Bool { folders.has(path) }

fn parent_of(path: Str) -> Str {
  (before, after) = path.cut_last('/')
  if after is none { "." } else { before }
}

fn is_within(path: Str, top: Str) -> Bool {
  top == "." or path == top or path.starts_with("{top}/")
}

fn history_of(listings: [Listing]) -> History {
  var history = History.new()
  for listing in listings {
    history.add_pass((edit paths, edit _births, previous) => {
      var pass = Pass.empty()
      for path, node in listing {
        var id = root
        if path != "." {
          for name in path.split('/') { id = paths.add(id, name) }
        }

        kind: system.FileKind = if is_folder(path) { :folder } else { :file }
        pass.record(id, Sighting.found(stamp(node.inode, node.changed, kind)), previous)
      }

      pass
    })
  }

  history
}

fn paths_of(listing: Listing, inode: Int) -> List<Text> {
  listing.keys().filter(path => listing[path].inode == inode).sorted()
}

// The paths of each file that the pass at `later`, and the last one to see it, show at several.
fn model_moved(listings: [Listing], later: Int) -> List<Text> {
  var moved = List<Text>()
  for node in listings[later - 1].values() + listings[later].values() {
    var places = paths_of(listings[later - 1], node.inode)
    if places.is_empty() and later >= 2 { places = paths_of(listings[later - 2], node.inode) }
    places.append(paths_of(listings[later], node.inode))
    if Set.of(places).size > 1 { moved.append(places) }
  }

  moved
}

fn model_settled(listings: [Listing], later: Int) -> List<Text> {
  (first, second) = (listings[later - 1], listings[later])
  var trouble = (first.keys() + second.keys()).filter(path => first.get(path) != second.get(path))
  for each in later..listings.size { trouble.append(model_moved(listings, each)) }
  second.keys().filter(top => not trouble.any(path => is_within(path, top))).sorted()
}

test "a file isn't listed twice when both passes see its folder in two places" {
  listings = [1, 3].map(time => {
    var listing = Listing()
    listing["."] = Node { inode: 0, changed: 0 }
    for later, folder in ["a", "b"] {
      listing[folder] = Node { inode: 1, changed: time + later }
      listing["{folder}/x"] = Node { inode: 2, changed: 0 }
    }

    listing
  })

  expect history_of(listings).conclude().verdicts
    == [:unsettled_inside, :moved, :in_moved_folder, :moved, :in_moved_folder]
}

test "the conclusion is the model's, and no file is listed twice or lost" (rounds: Rounds) {
  var world = World.new(), listings = List<Listing>(), truths = List<Listing>()
  for steps in rounds {
    truths.push(world.nodes)
    listings.push(world.list(steps))
  }

  history = history_of(listings)
  conclusion = history.conclude()
  texts = history.paths.texts()
  expect texts.sorted() == Set.of(listings.flat_map(listing => listing.keys())).keys().sorted()

  var settled = List<Text>()
  for id, verdict in conclusion.verdicts {
    if verdict is :settled { settled.push(texts[id]) }
  }

  var expected = List<Text>()
  for later in 1..listings.size {
    candidate = model_settled(listings, later)
    if (candidate.has("."), candidate.size) >= (expected.has("."), expected.size) {
      expected = candidate
    }
  }

  expect settled.sorted() == expected

  // The settled branches are just as they really were in the pause between the two passes.
  truth = truths[conclusion.later]
  for path in settled {
    expect truth.get(path) == listings[conclusion.later].get(path)
  }

  for path, _ in truth {
    expect settled.has(path) == settled.any(top => is_within(path, top))
  }
}
