// The nodes that a transaction has loaded, and the terms in which its claims describe them.
import ./page
import ./stored { Stored, root }

pub type Nodes = Map<page.Number, Stored>

// Both are loaded, and the child is one level down, with a range inside the parent's.
pub spec fn is_under(nodes: Nodes, parent: page.Number, child: page.Number) -> Bool {
  nodes.get(parent) is some(above)
    and nodes.get(child) is some(below)
    and below.node.level + 1 == above.node.level
    and above.node.low <= below.node.low
    and if above.node.high is some(limit) {
      below.node.high is some(high) and high <= limit
    } else {
      true
    }
}

// From the root's level down, each page answers for the key, and is under the one before it.
pub spec fn is_path(nodes: Nodes, path: [page.Number], key: [u8]) -> Bool {
  nodes.get(root.page) is some(top)
    and path.size > 0
    and (every i in 0..path.size {
      nodes.get(path[i]) is some(step)
        and step.node.covers(key)
        and step.node.level + i == top.node.level
    })
    and every i in 1..path.size { is_under(nodes, path[i - 1], path[i]) }
}

// Every node from this level up is still loaded, with the same level and range.
pub spec fn keeps_ranges(earlier: Nodes, later: Nodes, level: Int) -> Bool {
  every number, was in earlier {
    if was.node.level >= level {
      later.get(number) is some(now)
        and now.node.level == was.node.level
        and now.node.low == was.node.low
        and now.node.high == was.node.high
    }
  }
}

// Every node is still loaded, and unchanged.
pub spec fn keeps_nodes(earlier: Nodes, later: Nodes) -> Bool {
  every number, was in earlier {
    later.get(number) is some(now) and identical(now.node, was.node)
  }
}

// The same, apart from two pages.
pub spec fn keeps_others(
  earlier: Nodes,
  later: Nodes,
  first: page.Number,
  second: page.Number,
) -> Bool {
  every number, was in earlier {
    number == first
      or number == second
      or later.get(number) is some(now) and identical(now.node, was.node)
  }
}

// Work on the levels below a step of a path leaves that step as it was.
pub proof fn step_is_kept(
  earlier: Nodes,
  later: Nodes,
  path: [page.Number],
  key: [u8],
  depth: Int,
) {
  require is_path(earlier, path, key), earlier[root.page].node.level == path.size - 1
  require 1 <= depth < path.size, keeps_ranges(earlier, later, path.size - 1 - depth)
  claim is_under(later, path[depth - 1], path[depth]) and later[path[depth - 1]].node.covers(key)
  claim later[path[depth - 1]].node.level == path.size - depth
  claim later.get(root.page) is some(top) and top.node.level == path.size - 1
}
