// The proofs cover no record that contains itself, and say nothing of what a problem reads. So this
// compares whole reports on such a record with a walk that's written by hand.
import auctionsheet { Checked, Range }
import ./helpers { report }

type Node =
  | empty
  | count(i8)
  | share(F64)
  | flag(Bool)
  | low(Node)
  | high(Node)
  | waivable(Node)
  | pair(first: Node, second: Node?)
  | list(List<Node>)
  | keyed(Map<u8, Node>)

Node is Checked {
  low as Range.between(-9, 2)
  high as Range.between(-1, 9)
  waivable as Range.between(0, 5).or_left_out()
}

data Sheet { node: Node }
data Limit { low: Int, high: Int, words: Text, needs_value: Bool = true }

const low_limit = Limit { low: -9, high: 2, words: "-9 to 2" }
const high_limit = Limit { low: -1, high: 9, words: "-1 to 9" }
const waivable_limit = Limit { low: 0, high: 5, words: "0 to 5, or left out", needs_value: false }

fn model(node: Node, path: Str, limits: List<Limit>) -> List<Text> {
  match node {
    :empty => model_left_out("{path}.empty", limits)
    :count(count) => model_number(F64(count), "{path}.count", limits)
    :share(share) => model_number(share, "{path}.share", limits)
    :flag(_) => limits.map(limit => {
      "{path}.flag: its range ({limit.words}) is for another kind of value"
    })
    :low(inner) => model(inner, "{path}.low", limits + [low_limit])
    :high(inner) => model(inner, "{path}.high", limits + [high_limit])
    :waivable(inner) => model(inner, "{path}.waivable", limits + [waivable_limit])
    :pair(first, second) => {
      model(first, "{path}.pair.first", limits) + match second {
        some(inner) => model(inner, "{path}.pair.second", limits)
        none => model_left_out("{path}.pair.second", limits)
      }
    }
    :list(nodes) if nodes.is_empty() => model_left_out("{path}.list", limits)
    :keyed(nodes) if nodes.is_empty() => model_left_out("{path}.keyed", limits)
    :list(nodes) => {
      List
        .filled_by(nodes.size, at => model(nodes[at], "{path}.list[{at}]", limits))
        .flat_map(lines => lines)
    }
    :keyed(nodes) => {
      nodes
        .map((key, inner) => model(inner, "{path}.keyed[{key}]", limits))
        .flat_map(lines => lines)
    }
  }
}

fn model_number(number: F64, path: Str, limits: List<Limit>) -> List<Text> {
  if limits.is_empty() { return ["{path}: no range is declared"] }
  broken = limits.filter(limit => not (F64(limit.low) <= number <= F64(limit.high)))
  broken.map(limit => "{path}: {number} is outside its range ({limit.words})")
}

fn model_left_out(path: Str, limits: List<Limit>) -> List<Text> {
  broken = limits.filter(limit => limit.needs_value)
  broken.map(limit => "{path}: it's left out, which its range ({limit.words}) doesn't allow")
}

test "a report has just the lines that a plain walk gives, in the same order" (inner: Node) {
  nested = Node.list([:low(inner), inner])
  node = each(inner, Node.low(inner), Node.high(nested), Node.waivable(nested))
  expect report(Sheet { node }) == model(node, "node", [])
}

test "a range reaches a setting that's a thousand levels down" {
  var node = Node.count(3)
  for _ in 0..1_000 { node = :list([node]) }
  expect report(Node.low(node))
    == ["low{".list[0]".repeat(1_000)}.count: 3 is outside its range (-9 to 2)"]
}
