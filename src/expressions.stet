// The arithmetic and conditions inside a template. They can't reach a record, so the analysis never
// has to look inside one.
import scan { Scanner }
import ./records { Value }
import ./syntax

// A variable is set only once. A template's are numbered in order, from its first parameter. A
// `star` stands for any one value, and is only found in a total's key.
pub type Term = literal(Value) | variable(Size) | star

// The number of each variable that has been set so far.
pub type Scope = Map<Text, Size>

pub type Expression =
  | term(Term)
  | negative(Expression)
  | opposite(Expression)
  | choice(condition: Expression, if_true: Expression, if_false: Expression)
  // Operators of one level, from left to right. It's a list so that a long sum isn't a deep tree.
  | chain(first: Expression, rest: List<(Operator, Expression)>)

// A higher level binds more tightly. A symbol comes before any that it begins with.
pub table Operator | symbol: Str | level: Int {
  either           | "or"        | 1
  both             | "and"       | 2
  equal            | "=="        | 3
  unequal          | "!="        | 3
  at_most          | "<="        | 3
  at_least         | ">="        | 3
  less             | "<"         | 3
  greater          | ">"         | 3
  plus             | "+"         | 4
  minus            | "-"         | 4
  times            | "*"         | 5
  divided          | "/"         | 5
  remainder        | "%"         | 5
  otherwise        | "??"        | 6
}

const comparison_level = 3
const tightest_level = 6

pub const reserved_words: List<Text> = [
  "and", "or", "not", "if", "then", "else", "when", "true", "false", "none",
]

// Why a script couldn't go on.
pub data Fault { message: Text }

pub spec fn Term.stands_for(self, value: Value, variables: [Value]) -> Bool {
  match self {
    :literal(literal) => literal == value
    :variable(number) => number < variables.size and variables[number] == value
    :star => true
  }
}

pub fn Term.value(self, variables: [Value]) -> Value {
  claim @stands_for(result, variables) and self is not :star

  match self {
    :literal(value) => value
    :variable(number) => variables[number]
    :star => panic("a `*` is only in a total's key")
  }
}

pub fn Expression.evaluate(self, variables: [Value]) -> Value fails Fault {
  match self {
    :term(term) => term.value(variables)
    :negative(operand) => combine(:minus, :number(0), operand.evaluate(variables))
    :opposite(operand) => :flag(not operand.is_true(variables))
    :choice(condition, if_true, if_false) => {
      if condition.is_true(variables) { return if_true.evaluate(variables) }
      if_false.evaluate(variables)
    }
    :chain(first, rest) => {
      var value = first.evaluate(variables)
      for (operator, operand) in rest {
        if is_settled(operator, value) { break }
        value = combine(operator, value, operand.evaluate(variables))
      }

      value
    }
  }
}

pub fn Expression.is_true(self, variables: [Value]) -> Bool fails Fault {
  as_flag(@evaluate(variables))
}

// Whether the left side is the answer, whatever is on the right.
fn is_settled(operator: Operator, left: Value) -> Bool {
  match operator {
    :either => as_flag(left)
    :both => not as_flag(left)
    :otherwise => left is not :absent
    else => false
  }
}

// The left side mustn't have settled the answer.
fn combine(operator: Operator, left: Value, right: Value) -> Value {
  match operator {
    :either | :both => :flag(as_flag(right))
    :otherwise => right
    :equal => :flag(left == right)
    :unequal => :flag(left != right)
    :at_most => :flag(as_number(left) <= as_number(right))
    :at_least => :flag(as_number(left) >= as_number(right))
    :less => :flag(as_number(left) < as_number(right))
    :greater => :flag(as_number(left) > as_number(right))
    :plus => fitted(i128(as_number(left)) + as_number(right))
    :minus => fitted(i128(as_number(left)) - as_number(right))
    :times => fitted(i128(as_number(left)) * as_number(right))
    :divided => fitted(i128(as_number(left)) / as_divisor(right))
    :remainder => fitted(i128(as_number(left)) % as_divisor(right))
  }
}

pub fn fitted(exact: i128) -> Value {
  :number(Int.of(exact) else fail Fault { message: "{exact} doesn't fit in 64 bits" })
}

fn as_flag(value: Value) -> Bool {
  :flag(flag) = value else fail Fault { message: "expected true or false, but got {value}" }
  flag
}

pub fn as_number(value: Value) -> Int {
  :number(number) = value else fail not_a_number(value)
  number
}

pub fn not_a_number(value: Value) -> Fault {
  Fault { message: "expected a number, but got {value}" }
}

fn as_divisor(value: Value) -> Int {
  divisor = as_number(value)
  if divisor == 0 { fail Fault { message: "can't divide by 0" } }
  divisor
}

pub fn parse(edit input: Scanner, scope: Scope) -> Expression {
  parse_level(edit input, scope, 1) catch TooDeep(_) {
    fail input.error("this expression is nested too deeply")
  }
}

pub fn parse_term(edit input: Scanner, scope: Scope) -> Term {
  if records.eat_value(edit input) is some(value) { return :literal(value) }
  start = syntax.token_start(edit input)
  name = syntax.name(edit input, "a name or a value")
  :variable(scope.get(name) else fail input.error_at(start, "{name} hasn't been given a value"))
}

// Reads an expression whose operators are all of this level or tighter.
fn parse_level(edit input: Scanner, scope: Scope, level: Int) -> Expression {
  max_depth 1000  // Each pair of parentheses takes eight, so this allows over 100 of them.

  if level > tightest_level { return parse_operand(edit input, scope) }
  if level == comparison_level and syntax.eat_keyword(edit input, "not") {
    return :opposite(parse_level(edit input, scope, level))
  }

  first = parse_level(edit input, scope, level + 1)
  var rest = List<(Operator, Expression)>()
  while eat_operator(edit input, level) is some(operator) {
    if level == comparison_level and rest.size > 0 {
      fail input.error("join two comparisons with `and`")
    }

    rest.push((operator, parse_level(edit input, scope, level + 1)))
  }

  if rest.is_empty() { first } else { :chain(first, rest) }
}

fn parse_operand(edit input: Scanner, scope: Scope) -> Expression {
  if syntax.eat_number(edit input) is some(number) { return :term(:literal(:number(number))) }
  if input.eat_token("-") {
    return :negative(parse_level(edit input, scope, tightest_level))
  }

  if input.eat_token("(") {
    inner = parse_level(edit input, scope, 1)
    input.expect_token(")")
    return inner
  }

  if not syntax.eat_keyword(edit input, "if") { return :term(parse_term(edit input, scope)) }
  condition = parse_level(edit input, scope, 1)
  syntax.expect_keyword(edit input, "then")
  if_true = parse_level(edit input, scope, 1)
  syntax.expect_keyword(edit input, "else")
  :choice(condition, if_true, parse_level(edit input, scope, 1))
}

fn eat_operator(edit input: Scanner, level: Int) -> Operator? {
  for operator in Operator.all {
    if operator.level != level { continue }
    is_next = if operator.symbol[0].is_letter() {
      syntax.eat_keyword(edit input, operator.symbol)
    } else {
      input.eat_token(operator.symbol)
    }

    if is_next { return operator }
  }

  none
}
