// Every path that any pass has seen, each with a number that it keeps for the whole run.

// A path's number. A folder is numbered before anything in it.
pub type PathId = Size

pub const root: PathId = 0

pub type Paths {
  pub readonly parents: List<PathId>,  // the root is its own parent
  pub readonly names: List<Text>,
  ids: Map<(PathId, Text), PathId>,
}
  claim is_tree(@parents), @names.size == @parents.size
  claim every _, id in @ids { id < @parents.size }
  claim @names[root] == ".", every id in 1..@names.size { is_name(@names[id]) }

  // One name in one folder has one number.
  claim every id in 1..@names.size { @ids.get((@parents[id], @names[id])) == id }
  claim every key, id in @ids { id != root and @parents[id] == key.0 and @names[id] == key.1 }

// Linux lists no other names, and either of these would make two paths read the same.
fn is_name(name: Str) -> Bool { name != "." and not name.has('/') }

pub spec fn is_tree(parents: [PathId]) -> Bool {
  parents.size > 0 and parents[root] == root and every id in 1..parents.size { parents[id] < id }
}

// Whether a path is the top of this branch, or is at any depth below it.
pub spec fn is_in_branch(parents: [PathId], id: Int, top: Int) -> Bool {
  decreases max(id, 0)

  id == top
    or (root < id < parents.size and parents[id] < id and is_in_branch(parents, parents[id], top))
}

pub proof fn is_in_parents_branch(parents: [PathId], id: Int, top: Int) {
  require is_tree(parents), 0 <= top < parents.size
  claim if is_in_branch(parents, id, top) { is_in_branch(parents, id, parents[top]) }
  decreases max(id, 0)

  if id != top and root < id < parents.size { is_in_parents_branch(parents, parents[id], top) }
}

pub fn Paths.new() -> Paths { Paths { parents: [root], names: ["."], ids: Map() } }

pub fn Paths.count(self) -> Size { @parents.size }

// Returns the number of the entry with this name in this folder, and gives it one if it's new.
pub fn Paths.add(edit self, folder: PathId, take name: Text) -> PathId {
  require folder < @parents.size, is_name(name)
  claim root < result < @parents.size, @parents[result] == folder, @names[result] == old name
  claim (old @parents).is_prefix_of(@parents), (old @names).is_prefix_of(@names)

  key = (folder, name)
  if @ids.get(key) is some(known) { return known }

  id = @parents.size
  @parents.push(folder)
  @names.push(key.1)
  @ids[key] = id
  id
}

// Returns each path as text, such as a/b, by its number. The root is ".".
pub fn Paths.texts(self) -> List<Text> {
  claim result.size == @parents.size
  claim every id in 0..result.size { @is_spelled(result, id) }

  // No two paths read the same.
  claim every one in 0..result.size, other in 0..one { result[one] != result[other] }

  var texts = List<Text>()
  for id, name in @names {
    invariant texts.size == id, every done in 0..id { @is_spelled(texts, done) }

    parent = @parents[id]
    texts.push(if parent == root { name } else { "{texts[parent]}/{name}" })
  }

  prove every one in 0..texts.size, other in 0..one { texts[one] != texts[other] }

  texts
}

spec fn Paths.is_spelled(self, texts: [Text], id: Int) -> Bool {
  0 <= id < min(texts.size, @parents.size)
    and if @parents[id] == root {
      texts[id] == @names[id]
    } else {
      @parents[id] < id and texts[id].bytes == texts[@parents[id]].bytes + ['/'] + @names[id].bytes
    }
}

test "a path keeps its number, and a name in another folder is another path" {
  var paths = Paths.new()
  folder = paths.add(root, "a")
  inner = paths.add(folder, "a")
  expect inner != folder
  expect paths.add(root, "a") == folder
  expect paths.add(folder, "a") == inner
  expect paths.texts() == [".", "a", "a/a"]
}
