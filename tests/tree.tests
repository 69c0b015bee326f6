import ./samples { tree_of }

test "a leaf is a node with one branch" {
  tree = tree_of("a b c d", [(0, 1, 1.0), (2, 1, 0.0), (2, 3, 2.5)])
  expect [0, 1, 2, 3].map(node => tree.is_leaf(node)) == [true, false, false, true]
}

test "a tree needs a branch" { expect tree_of(each("", "a", "a b"), []) fails :no_branches }

test "a branch has to end at nodes that exist" {
  end = each(-1, 3, Int.max_value())
  expect tree_of("a b c", [(0, 1, 1.0), (1, end, 1.0)]) fails :unknown_end(1)
  expect tree_of("a b c", [(end, 1, 1.0), (1, 2, 1.0)]) fails :unknown_end(0)
}

test "a length has to be finite, and not negative" {
  length = each(-1e-300, F64.nan(), F64.infinity(), -F64.infinity())
  expect tree_of("a b c", [(0, 1, 1.0), (1, 2, length)]) fails :bad_length(1)
}

test "lengths whose sum could overflow are refused" {
  expect tree_of("a b c", [(0, 1, 1e308), (1, 2, 1e308)]) fails :too_long
  expect tree_of("a b c", [(0, 1, 4e307), (1, 2, 4e307)]) succeeds
}

test "a forest is refused" {
  expect tree_of("a b c d", [(0, 1, 1.0), (2, 3, 1.0)]) fails :not_connected(2)
  expect tree_of("a b c", [(1, 2, 1.0)]) fails :not_connected(1)
}

test "a loop is refused, however short" {
  expect tree_of("a b c", [(0, 1, 1.0), (1, 2, 1.0), (2, 0, 1.0)]) fails :closes_loop(1)
  expect tree_of("a b", [(0, 1, 1.0), (1, 0, 1.0)]) fails :closes_loop(0)
  expect tree_of("a b", [(0, 1, 1.0), (1, 1, 1.0)]) fails :closes_loop(1)
}

fn refusal(names: Str, links: [(Int, Int, F64)]) -> Text {
  _ = tree_of(names, links) catch e { return "{e}" }
  "none"
}

test "a refusal says what's wrong, and where" {
  expect refusal("a b", [(0, 1, -1.0)]) == "the length of branch 0 is negative or isn't finite"
  expect refusal("a", []) == "a tree needs at least one branch"
  expect refusal("a b", [(0, 1, 1.0), (1, 2, 1.0)]) == "branch 1 ends at a node that doesn't exist"
  expect refusal("a b", [(0, 1, 1e308)])
    == "the lengths add up to more than half of the largest float"
  expect refusal("a b c", [(0, 1, 1.0)]) == "node 2 isn't connected to node 0"
  expect refusal("a b", [(0, 1, 1.0), (1, 1, 1.0)]) == "branch 1 closes a loop"
}

fn are_joined(links: [(Int, Int, F64)], start: Int, end: Int) -> Bool {
  var found = Set.of([start])
  for _ in links {
    for (from, to, _) in links {
      if found.has(from) or found.has(to) { found.extend([from, to]) }
    }
  }

  found.has(end)
}

// Each digit of `code`, in base 16, gives the two ends of a branch.
test "every way to put up to four branches on four nodes is accepted or rightly blamed" {
  count = each(1..=4)
  for code in 0..1 << (4 * count) {
    links = List.filled_by(count, i => ((code >> (4 * i)) & 3, (code >> (4 * i + 2)) & 3, 1.0))
    _ = tree_of("a b c d", links) catch e {
      match e {
        :not_connected(node) => expect 0 <= node < 4 and not are_joined(links, 0, node)
        :closes_loop(number) => {
          (from, to, _) = links[number]
          expect are_joined(links[..number] + links[number + 1..], from, to)
        }
        else => panic("{e}")
      }

      continue
    }

    expect count == 3 and [1, 2, 3].all(node => are_joined(links, 0, node))
  }
}
