import ./samples { tree_of }

test "a leaf is a node with one branch" {
  tree = tree_of("a b c d", [(0, 1, 1.0), (2, 1, 0.0), (2, 3, 2.5)])
  expect [0, 1, 2, 3].map(node => tree.is_leaf(node)) == [true, false, false, true]
}

test "a tree needs a branch" { expect tree_of(each("", "a", "a b"), []) fails :no_branches }

test "a branch has to end at nodes that exist" {
  end = each(-1, 3, Int.max_value())
  expect tree_of("a b c", [(0, 1, 1.0), (1, end, 1.0)]) fails :unknown_end(1)
  expect tree_of("a b c", [(end, 1, 1.0), (1, 2, 1.0)]) fails :unknown_end(0)
}

test "a length has to be finite, and not negative" {
  length = each(-1e-300, F64.nan(), F64.infinity(), -F64.infinity())
  expect tree_of("a b c", [(0, 1, 1.0), (1, 2, length)]) fails :bad_length(1)
}

test "lengths whose sum could overflow are refused" {
  expect tree_of("a b c", [(0, 1, 1e308), (1, 2, 1e308)]) fails :too_long
  expect tree_of("a b c", [(0, 1, 4e307), (1, 2, 4e307)]) succeeds
}

test "a forest is refused" {
  expect tree_of("a b c d", [(0, 1, 1.0), (2, 3, 1.0)]) fails :not_connected(2)
  expect tree_of("a b c", [(1, 2, 1.0)]) fails :not_connected(1)
}

test "a loop is refused, however short" {
  expect tree_of("a b c", [(0, 1, 1.0), (1, 2, 1.0), (2, 0, 1.0)]) fails :closes_loop(1)
  expect tree_of("a b", [(0, 1, 1.0), (1, 0, 1.0)]) fails :closes_loop(0)
  expect tree_of("a b", [(0, 1, 1.0), (1, 1, 1.0)]) fails :closes_loop(1)
}

test "a refusal says what's wrong, and where" {
  message = {
    _ = tree_of("a b", [(0, 1, -1.0)])
    ""
  } catch e {
    "{e}"
  }

  expect message == "the length of branch 0 is negative or isn't finite"
}
