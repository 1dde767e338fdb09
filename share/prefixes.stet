// A tree of the ways that values begin, so that values which begin alike are compared with a text
// once, however many there are.
pub type Node = Size

pub const root: Node = 0

// `paths` has the keys, of words or characters, that lead from the root to each node.
pub type Prefixes {
  children: Map<(Node, Text), Node> = Map(),
  pub readonly paths: ProofOnly<List<List<Text>>> = proof_only([[]]),
}
  claim @paths.size == @children.size + 1 and @paths[root].is_empty()
  claim every a, path in @paths {
    every b, other in @paths {
      if path == other { a == b }
    }
  }
  claim every edge, child in @children {
    edge.0 < @paths.size and child < @paths.size and @paths[child] == @paths[edge.0] + [edge.1]
  }
  claim every node, path in @paths {
    every longer in @paths {
      if path.size < longer.size and longer[..path.size] == path {
        @children.has((node, longer[path.size]))
      }
    }
  }

pub fn Prefixes.new() -> Prefixes { Prefixes {} }

// Returns the node that these keys lead to.
pub fn Prefixes.add(edit self, keys: [Text]) -> Node {
  claim result < @paths.size and @paths[result] == keys
  claim (old @paths).size <= @paths.size and every node, path in old @paths { @paths[node] == path }

  var node = root
  for key in keys { node = @add_child(node, key) }

  node
}

fn Prefixes.add_child(edit self, parent: Node, key: Text) -> Node {
  proved require parent < @paths.size
  claim result < @paths.size and @paths[result] == @paths[parent] + [key]
  claim (old @paths).size <= @paths.size and every node, path in old @paths { @paths[node] == path }

  if @child(parent, key) is some(known) { return known }
  added = @children.size + 1
  @children[(parent, key)] = added
  @paths = proof_only(@paths + [@paths[parent] + [key]])
  added
}

// This is none if no value goes on with that key.
pub fn Prefixes.child(self, parent: Node, key: Text) -> Node? {
  proved require parent < @paths.size

  spec path = @paths[parent]
  claim if result is some(node) {
    node < @paths.size and @paths[node] == path + [key]
  } else {
    every other in @paths {
      not (other.get(path.size) == key and other[..path.size] == path)
    }
  }

  @children.get((parent, key))
}

// This is none if no value goes on with those keys.
pub fn Prefixes.descendant(self, ancestor: Node, keys: [Text]) -> Node? {
  proved require ancestor < @paths.size

  spec path = @paths[ancestor] + keys
  claim if result is some(node) {
    node < @paths.size and @paths[node] == path
  } else {
    every other in @paths { not (path.size <= other.size and other[..path.size] == path) }
  }

  var node = ancestor
  for done, key in keys {
    invariant node < @paths.size and @paths[node] == @paths[ancestor] + keys[..done]

    node = try @child(node, key)
  }

  node
}
