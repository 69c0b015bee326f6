import big
import reroot { BadPosition, Position }
import ./samples { quartet, tree_of, written }

test "a label stays on its branch whichever way that points" {
  expect written(reroot.at(quartet(), :at_node(4))) == "(a:1#0,b:2#1,(c:3#2,d:9#3)y:4#4)x"
  expect written(reroot.at(quartet(), :at_node(5))) == "(c:3#2,d:9#3,(a:1#0,b:2#1)x:4#4)y"
}

test "both parts of a split branch carry its label" {
  rooted = reroot.at(quartet(), :on_branch(3, 2.0))
  expect written(rooted) == "((c:3#2,(a:1#0,b:2#1)x:4#4)y:2#3,d:7#3)"
  expect rooted.root == 6 and rooted.branches.map(branch => branch.original) == [0, 1, 2, 3, 4, 3]
  expect rooted.preorder == [6, 5, 2, 4, 0, 1, 3]
  expect rooted.depths() == [7.0, 8.0, 5.0, 7.0, 6.0, 2.0, 0.0]
}

test "a root at the tip of a branch leaves the leaf a leaf" {
  pair = tree_of("a b", [(0, 1, 2.0)])
  expect written(reroot.at(pair, :on_branch(0, 0.0))) == "(a:0#0,b:2#0)"
  expect written(reroot.at(pair, :on_branch(0, 2.0))) == "(a:2#0,b:0#0)"
}

test "a node with two branches keeps its data and both labels" {
  tree = tree_of("a old b", [(1, 0, 2.0), (1, 2, 3.0)])
  expect written(reroot.at(tree, :on_branch(0, 1.0))) == "((b:3#1)old:1#0,a:1#0)"
}

test "a leaf, or a place that isn't in the tree, can't be the root" {
  position: Position = each(
    :at_node(0),
    :at_node(-1),
    :at_node(6),
    :on_branch(-1, 0.0),
    :on_branch(5, 0.0),
    :on_branch(0, -0.1),
    :on_branch(0, 1.1),
    :on_branch(0, F64.nan()),
  )

  expect reroot.at(quartet(), position) fails BadPosition { .. }
}

fn refusal(position: Position) -> Text {
  _ = reroot.at(quartet(), position) catch e { return "{e}" }
  "none"
}

test "a refusal names the place" {
  expect refusal(:at_node(3)) == "node 3 is a leaf or doesn't exist, so it can't be the root"
  expect refusal(:on_branch(1, 2.5)) == "the tree has no point at 2.5 along branch 1"
}

// Every float is a whole multiple of 2^-1074, so these numbers add up with no rounding.
fn exactly(length: F64) -> big.Integer {
  (fraction, exponent) = length.frexp()
  digits = big.Integer.from_float(fraction.ldexp(53)) else panic("a length is finite")
  digits.shl(exponent + 1074)
}

fn expect_exact_split(length: F64, distance: F64) {
  rooted = reroot.at(tree_of("a b", [(0, 1, length)]), :on_branch(0, distance))
  near = rooted.branches[0].length
  far = rooted.branches[1].length
  expect near >= 0.0 and far >= 0.0 and (near - distance).abs() <= length * F64.epsilon()
  expect exactly(near).add(exactly(far)) == exactly(length)
}

test "a split is exact where plain subtraction would round" {
  expect_exact_split(1.0, each(0.1, 1e-20, 5e-324))
}

test "the parts of a split branch add up to exactly its length" (
  digits: u32,
  exponent: i16,
  share: u32,
) {
  length = (F64(digits) / 7.0).ldexp(Int(exponent).floor_mod(2090) - 1100)
  expect_exact_split(length, length * (F64(share) / 4294967295.0))
}
