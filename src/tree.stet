// Links an equation's sections into a tree, and moves around it.

import ./outline { Section }

pub type Move = inward | outward | next | previous

// `position` is the node's place among its parent's children. The root is its own parent.
pub data Node {
  section: Section,
  parent: Size,
  position: Size,
  children: List<Size>,
  is_inside_name: Bool,
}

// Nodes are numbered in reading order, so the root is 0.
pub type Tree { pub readonly nodes: List<Node> }
  claim are_linked(@nodes)

// Whether each node but the root is a child of an earlier one, and the two agree about it. So
// moving outward always ends at the root, and every node can be reached from there.
spec fn are_linked(nodes: [Node]) -> Bool {
  nodes.size > 0
    and nodes[0].parent == 0
    and (every id in 1..nodes.size {
      nodes[id].parent < id and nodes[nodes[id].parent].children.get(nodes[id].position) == id
    })
    and every id, node in nodes {
      every position, child in node.children {
        id < child < nodes.size
          and nodes[child].parent == id
          and nodes[child].position == position
          and (position == 0 or node.children[position - 1] < child)
      }
    }
}

pub fn Tree.new(sections: [Section]) -> Tree {
  require not sections.is_empty()
  claim result.nodes.size == sections.size
  claim every id, node in result.nodes { node.section == sections[id] }

  var nodes: List<Node> = [
    Node { section: sections[0], parent: 0, position: 0, children: [], is_inside_name: false },
  ]
  for section in sections[1..] {
    // The parent is the innermost section that hasn't ended yet.
    var parent = nodes.size - 1
    while parent > 0 and nodes[parent].section.end <= section.first {
      parent = nodes[parent].parent
    }

    is_inside_name = nodes[parent].is_inside_name or nodes[parent].section.kind is :familiar_group
    (id, position) = (nodes.size, nodes[parent].children.size)
    nodes[parent].children.push(id)
    nodes.push(Node { section, parent, position, children: [], is_inside_name })
  }

  Tree { nodes }
}

// Returns none if there's nothing in that direction.
pub fn Tree.step(self, id: Size, move: Move) -> Size? {
  require id < @nodes.size

  node = @nodes[id]
  if id == 0 and move is not :inward { return none }
  siblings = @nodes[node.parent].children
  match move {
    :inward => node.children.first()
    :outward => node.parent
    :next => siblings.get(node.position + 1)
    :previous => siblings.get(node.position - 1)
  }
}

// Says what a node is and where, as in "formula, 1 of 2, with 3 parts".
pub fn Tree.label(self, id: Size) -> Text {
  require id < @nodes.size

  node = @nodes[id]
  var label = copy node.section.kind.title
  if id > 0 {
    label.add(", {node.position + 1} of {@nodes[node.parent].children.size}")
  }

  if not node.children.is_empty() {
    label.add(", with {node.children.size.with_noun("part", "parts")}")
  }

  label
}
