// A condition on the setting `a`, in a record whose other field is `b`.
type Term =
  | a
  | own_a
  | b
  | own_b
  | number(Small)
  | named(Small)
  | call(Term)
  | sum(Term, Term)
  | abs(Term)

type Small = Int where -3 <= it <= 3
type Sign = under | at_most | over | at_least | unequal

type Condition =
  | compare(Term, Sign, Term)
  | chain(Term, Term, Term)
  | within(Term, Small, Small)
  | both(Condition, Condition)
  | either(Condition, Condition)
  | negated(Condition)

fn Term.source(self) -> Text {
  match self {
    :a => "a"
    :own_a => "@a"
    :b => "b"
    :own_b => "self.b"
    :number(number) => "{number}"
    :named(number) => "limits.n{number + 3}"
    :call(term) => "Int({term.source()})"
    :sum(left, right) => "{left.source()}+{right.source()}"
    :abs(term) => "{term.source()}.abs()"
  }
}

fn Term.value(self, a: Int, b: Int) -> Int {
  match self {
    :a | :own_a => a
    :b | :own_b => b
    :number(number) | :named(number) => number
    :call(term) => term.value(a, b)
    :sum(left, right) => left.value(a, b) + right.value(a, b)
    :abs(term) => term.value(a, b).abs()
  }
}

table Sign.source(self) -> Str {
  :under    => "<"
  :at_most  => "<="
  :over     => ">"
  :at_least => ">="
  :unequal  => "!="
}

fn Condition.source(self) -> Text {
  match self {
    :compare(left, sign, right) => "{left.source()} {sign.source()} {right.source()}"
    :chain(low, middle, high) => "{low.source()} <= {middle.source()} <= {high.source()}"
    :within(term, low, high) => "{term.source()} is {low}..={high}"
    :both(left, right) => "{left.source()} and {right.source()}"
    :either(left, right) => "{left.source()} or {right.source()}"
    :negated(inner) => "not {inner.source()}"
  }
}

fn Condition.holds(self, a: Int, b: Int) -> Bool {
  match self {
    :compare(left, sign, right) => {
      gap = left.value(a, b) - right.value(a, b)
      match sign {
        :under => gap < 0
        :at_most => gap <= 0
        :over => gap > 0
        :at_least => gap >= 0
        :unequal => gap != 0
      }
    }
    :chain(low, middle, high) => low.value(a, b) <= middle.value(a, b) <= high.value(a, b)
    :within(term, low, high) => low <= term.value(a, b) <= high
    :both(left, right) => left.holds(a, b) and right.holds(a, b)
    :either(left, right) => left.holds(a, b) or right.holds(a, b)
    :negated(inner) => not inner.holds(a, b)
  }
}

fn Condition.allowed(self, b: Int) -> List<Int> {
  List.filled_by(19, at => at - 9).filter(a => @holds(a, b))
}

test "a condition that counts has an end, has no holes, and ignores the other field" (
  drawn: Condition,
  term: Term,
  sign: Sign,
) {
  // Few conditions count, so this also tries some that are one step from a range.
  plain = Condition.compare(:a, :at_most, :call(:number(2)))
  condition = each<Condition>(
    drawn,
    :both(plain, drawn),
    :either(plain, drawn),
    :compare(:a, sign, term),
    :compare(term, sign, :own_a),
    :chain(:named(-2), :a, term),
    :chain(:number(-2), term, :number(2)),
  )

  if not spells_range(condition.source(), "a", ["a", "b"]) { return }
  allowed = condition.allowed(0)
  expect allowed.size < 19
  expect allowed.is_empty() or allowed[allowed.size - 1] - allowed[0] == allowed.size - 1
  expect condition.allowed(-9) == allowed and condition.allowed(9) == allowed
}

test "a range on one field isn't a range on another" {
  expect spells_range("Int(0) <= a <= top", "a", ["a", "b"])
  expect not spells_range("Int(0) <= a <= top", "b", ["a", "b"])
  expect not spells_range("a <= top and b <= top", each("a", "b"), ["a", "b"])
}
