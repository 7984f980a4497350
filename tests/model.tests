// The proofs cover no record that contains itself, and say nothing of what a problem reads. So this
// compares whole reports on such a record with a walk that's written by hand.
import auctionsheet { Checked, Range }
import ./helpers { report }

type Node =
  | empty
  | count(i8)
  | share(F64)
  | flag(Bool)
  | low(Node)
  | high(Node)
  | pair(first: Node, second: Node?)
  | list(List<Node>)
  | keyed(Map<u8, Node>)

Node is Checked { low as Range.between(-9, 2), high as Range.between(-1, 9) }

data Sheet { node: Node }

fn model(node: Node, path: Str, limits: List<(Int, Int)>) -> List<Text> {
  match node {
    :empty => model_left_out("{path}.empty", limits)
    :count(count) => model_number(F64(count), "{path}.count", limits)
    :share(share) => model_number(share, "{path}.share", limits)
    :flag(_) => limits.map(((low, high)) => {
      "{path}.flag: its range ({low} to {high}) is for another kind of value"
    })
    :low(inner) => model(inner, "{path}.low", limits + [(-9, 2)])
    :high(inner) => model(inner, "{path}.high", limits + [(-1, 9)])
    :pair(first, second) => {
      model(first, "{path}.pair.first", limits) + match second {
        some(inner) => model(inner, "{path}.pair.second", limits)
        none => model_left_out("{path}.pair.second", limits)
      }
    }
    :list(nodes) => {
      List
        .filled_by(nodes.size, at => model(nodes[at], "{path}.list[{at}]", limits))
        .flat_map(lines => lines)
    }
    :keyed(nodes) => {
      nodes
        .map((key, inner) => model(inner, "{path}.keyed[{key}]", limits))
        .flat_map(lines => lines)
    }
  }
}

fn model_number(number: F64, path: Str, limits: List<(Int, Int)>) -> List<Text> {
  if limits.is_empty() { return ["{path}: no range is declared"] }
  broken = limits.filter(((low, high)) => not (F64(low) <= number <= F64(high)))
  broken.map(((low, high)) => "{path}: {number} is outside its range ({low} to {high})")
}

fn model_left_out(path: Str, limits: List<(Int, Int)>) -> List<Text> {
  limits.map(
    ((low, high)) => "{path}: it's left out, which its range ({low} to {high}) doesn't allow"
  )
}

test "a report has just the lines that a plain walk gives, in the same order" (inner: Node) {
  node = each(inner, Node.low(inner), Node.high(:list([:low(inner), inner])))
  expect report(Sheet { node }) == model(node, "node", [])
}

test "a range reaches a setting that's a thousand levels down" {
  var node = Node.count(3)
  for _ in 0..1_000 { node = :list([node]) }
  expect report(Node.low(node))
    == ["low{".list[0]".repeat(1_000)}.count: 3 is outside its range (-9 to 2)"]
}
