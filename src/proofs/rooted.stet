// Why a tree that's laid out along a walk hangs from the walk's top.
part of rooted

spec fn is_hung<Value: Owned>(walk: Walk, number: Int, node: RootedNode<Value>) -> Bool {
  0 <= number < min(walk.above.size, min(walk.levels.size, walk.touching.size))
    and node.above == walk.above[number]
    and node.level == walk.levels[number]
    and lists_all_but(walk.touching[number], node.above, node.below)
}

spec fn lists_all_but(numbers: [Int], dropped: Int?, rest: [Int]) -> Bool {
  opaque

  rest == numbers.filter(number => dropped != number)
}

spec fn is_turned<Label: Owned>(
  walk: Walk,
  number: Int,
  branch: Branch<Label>,
  turned: RootedBranch<Label>,
) -> Bool {
  0 <= branch.to < walk.above.size
    and turned.child == (if walk.above[branch.to] == number { branch.to } else { branch.from })
    and turned.parent == branch.other_end(turned.child)
}

spec fn is_laid_out<Value: Owned, Label: Owned>(
  branches: [Branch<Label>],
  walk: Walk,
  rooted: Rooted<Value, Label>,
) -> Bool {
  is_walk(rooted.root, rooted.nodes.size, branches, walk)
    and rooted.preorder == walk.order
    and rooted.branches.size == branches.size
    and (every number, node in rooted.nodes { is_hung(walk, number, node) })
    and every number, turned in rooted.branches {
      is_turned(walk, number, branches[number], turned)
    }
}

proof fn follows_from_the_walk<Value: Owned, Label: Owned>(
  branches: [Branch<Label>],
  walk: Walk,
  rooted: Rooted<Value, Label>,
) {
  require is_laid_out(branches, walk, rooted)

  claim hangs_from_root(rooted) and lists_children(rooted) and lists_parents_first(rooted)
  claim every number, node in rooted.nodes {
    node.below.size == degree(branches, number) - if number == rooted.root { 0 } else { 1 }
  }

  prove every parent, node in rooted.nodes {
    is_rising(node.below)
      and node.below.size == degree(branches, parent) - (if parent == rooted.root { 0 } else { 1 })
      and (every number in node.below {
        0 <= number < branches.size and rooted.branches[number].parent == parent
      })
      and every number, branch in rooted.branches {
        if branch.parent == parent { node.below.has(number) }
      }
  } by {
    has_its_children(branches, walk, rooted, parent)
  }
}

proof fn has_its_children<Value: Owned, Label: Owned>(
  branches: [Branch<Label>],
  walk: Walk,
  rooted: Rooted<Value, Label>,
  parent: Int,
) {
  require is_laid_out(branches, walk, rooted), 0 <= parent < rooted.nodes.size

  spec below = rooted.nodes[parent].below
  claim is_rising(below)
  claim below.size == degree(branches, parent) - if parent == rooted.root { 0 } else { 1 }
  claim every number in below {
    0 <= number < branches.size and rooted.branches[number].parent == parent
  }

  claim every number, branch in rooted.branches {
    if branch.parent == parent { below.has(number) }
  }

  drops_just_one(walk.touching[parent], walk.above[parent], below)
}

proof fn drops_just_one(numbers: [Int], dropped: Int?, rest: [Int]) {
  require is_rising(numbers), lists_all_but(numbers, dropped, rest)

  claim is_rising(rest)
  claim every number in rest { numbers.has(number) and dropped != number }
  claim every number in numbers { dropped == number or rest.has(number) }
  claim rest.size
    == numbers.size - if dropped is some(number) and numbers.has(number) { 1 } else { 0 }
}
