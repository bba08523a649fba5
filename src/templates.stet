// Transaction templates, and the text that describes them:
//
//   template withdraw(customer, amount)
//     read balance = checking[customer]
//     require balance >= amount
//     write checking[customer] = balance - amount
//   end
import scan { Scanner }
import ./expressions { Expression, Scope, Term }
import ./records { Key, Value }
import ./spans { Part, Shape, Span }
import ./syntax
import ./totals { Total }

// A key that may have variables in it. If it has stars, it's for a total of the records that fit.
pub data Pattern { table_name: Text, terms: List<Term>, total: Total? = none }
  where (total is not none) == terms.has(:star)

// Each `read`, `touch` and `let` sets the next variable. There are no branches, so a run that
// commits has taken every step, though a write with a condition may have done nothing.
pub type Action =
  | read(Pattern)
  // A read that's also a dummy write.
  | touch(Pattern)
  | write(Pattern, value: Expression, condition: Expression?)
  | let(Expression)
  | require(Expression)
  | show(List<Expression>)

// Returns none unless it's a total.
pub fn Action.shape(self) -> Shape? {
  pattern = try @reads()
  if pattern.total is none { return none }
  Shape { table_name: pattern.table_name, stars: pattern.terms.map(term => term is :star) }
}

// Whether one of its totals has a star in this part of the pattern's table's keys.
pub fn Template.has_star(self, pattern: Pattern, at: Size) -> Bool {
  @shapes.any(shape => shape.stars.get(at) == true and shape.table_name == pattern.table_name)
}

pub spec fn Template.lists_stars_of(self, pattern: Pattern) -> Bool {
  every at, term in pattern.terms {
    if term is :star { @has_star(pattern, at) }
  }
}

pub proof fn stars_are_listed(template: Template) {
  claim every step in template.steps {
    (step.action.reads() is not some(read) or template.lists_stars_of(read))
      and (step.action.may_write() is not some(written) or written.total is none)
  }
}

pub data Step { line: Int, action: Action }

pub data Template {
  name: Text,
  parameter_count: Size,
  variable_names: List<Text>,
  steps: List<Step>,
  // Where its totals have their stars.
  shapes: List<Shape>,
} where steps.all(step => step.action.keeps_to(shapes))

// Whether it only has stars if it's a total with one of these shapes.
fn Action.keeps_to(self, shapes: [Shape]) -> Bool {
  if self is :write(pattern, _, _) { return pattern.total is none }
  @shape() is not some(shape) or shapes.has(shape)
}

pub spec fn Pattern.names(self, key: Key, variables: [Value]) -> Bool {
  key.table_name == @table_name
    and key.parts.size == @terms.size
    and every at, term in @terms { term.stands_for(key.parts[at], variables) }
}

// Whether each of its variables has been set.
pub spec fn Pattern.is_bound(self, variables: [Value]) -> Bool {
  every term in @terms { term is not :variable(number) or number < variables.size }
}

pub fn Pattern.key(self, variables: [Value]) -> Key {
  claim @is_bound(variables) and @total is none
  claim every key: Key { (key == result) == @names(key, variables) }

  Key { table_name: @table_name, parts: @terms.map(term => term.value(variables)) }
}

pub fn Pattern.span(self, variables: [Value]) -> Span {
  claim @is_bound(variables)
  claim every key: Key { result.covers(key) == @names(key, variables) }

  parts =
    @terms.map(term => if term is :star { Part.star } else { :exactly(term.value(variables)) })
  Span { table_name: @table_name, parts }
}

// The pattern that it reads, touches or writes.
pub fn Action.pattern(self) -> read Pattern? { @reads() else @may_write() }

pub fn Action.reads(self) -> read Pattern? {
  match self {
    :read(pattern) | :touch(pattern) => pattern
    :write(_, _, _) | :let(_) | :require(_) | :show(_) => none
  }
}

// The record whose value it may change, which a touch never does.
pub fn Action.may_write(self) -> read Pattern? {
  if self is :write(pattern, _, _) { pattern } else { none }
}

// The record that it writes or touches in every run that commits.
pub fn Action.surely_writes_or_touches(self) -> read Pattern? {
  match self {
    :touch(pattern) | :write(pattern, _, none) => pattern
    :write(_, _, some(_)) | :read(_) | :let(_) | :require(_) | :show(_) => none
  }
}

pub fn Template.uses_table(self, table_name: Str) -> Bool {
  @steps.any(step => step.action.pattern() is some(pattern) and pattern.table_name == table_name)
}

// The pattern as it's written in this template.
pub fn Template.describe(self, pattern: Pattern) -> Text {
  terms = pattern.terms.map(term => match term {
    :literal(value) => value.text()
    :variable(number) => @variable_names[number]
    :star => "*"
  })

  "{pattern.table_name}[{terms.join(", ")}]"
}

// A template whose `end` hasn't been reached.
type Draft { name: Text, line: Int, parameter_count: Size, scope: Scope, steps: List<Step> = [] }

pub fn parse(text: Str) -> List<Template> {
  var finished = List<Template>(), names = Set<Text>(), open: Draft? = none
  syntax.each_line(text, (edit input, line) => {
    edit draft = open else {
      open = parse_heading(edit input, line, edit names)
      return
    }

    if syntax.eat_keyword(edit input, "end") {
      finished.push(draft.finish())
      open = none
    } else {
      action = parse_action(edit input, edit draft.scope)
      draft.steps.push(Step { line, action })
    }
  })

  if open is some(draft) {
    fail scan.ParseError {
      message: "{draft.name} has no end",
      offset: 0,
      line: draft.line,
      column: 1,
    }
  }

  finished
}

fn Draft.finish(self) -> Template {
  Template {
    name: @name,
    parameter_count: @parameter_count,
    variable_names: @scope.keys(),
    steps: @steps,
    shapes: Set.of(@steps.filter_map(step => step.action.shape())).keys(),
  }
}

fn parse_heading(edit input: Scanner, line: Int, edit names: Set<Text>) -> Draft {
  syntax.expect_keyword(edit input, "template")
  start = syntax.token_start(edit input)
  name = syntax.name(edit input, "the template's name")
  if names.has(name) {
    fail input.error_at(start, "there's already a template named {name}")
  }

  names.add(name)

  var scope = Scope()
  input.expect_token("(")
  _ = syntax.items(edit input, ")", (edit list) => {
    declare(edit scope, parse_new_name(edit list, scope))
  })

  Draft { name, line, parameter_count: scope.size, scope }
}

fn parse_action(edit input: Scanner, edit scope: Scope) -> Action {
  start = syntax.token_start(edit input)
  expected = "read, touch, write, let, require, show or end"
  match syntax.name(edit input, expected) {
    "read" => :read(parse_assignment(edit input, edit scope, parse_read))
    "touch" => :touch(parse_assignment(edit input, edit scope, parse_read))
    "let" => :let(parse_assignment(edit input, edit scope, expressions.parse))
    "write" => parse_write(edit input, scope)
    "require" => :require(expressions.parse(edit input, scope))
    "show" => {
      var shown: List<Expression> = [expressions.parse(edit input, scope)]
      while input.eat_token(",") { shown.push(expressions.parse(edit input, scope)) }
      :show(shown)
    }
    else => fail input.error_at(start, "expected {expected}")
  }
}

// Reads `NAME = …`. The name isn't in scope until after its right side.
fn parse_assignment<T: Owned>(
  edit input: Scanner,
  edit scope: Scope,
  parse_right: fn(edit Scanner, Scope) -> T fails scan.ParseError,
) -> T {
  name = parse_new_name(edit input, scope)
  input.expect_token("=")
  right = parse_right(edit input, scope)
  declare(edit scope, name)
  right
}

fn parse_write(edit input: Scanner, scope: Scope) -> Action {
  pattern = parse_pattern(edit input, scope, total: none)
  input.expect_token("=")
  value = expressions.parse(edit input, scope)
  if not syntax.eat_keyword(edit input, "when") { return :write(pattern, value, none) }
  :write(pattern, value, expressions.parse(edit input, scope))
}

fn parse_read(edit input: Scanner, scope: Scope) -> Pattern {
  // A word such as `count` is a table's name, unless another name follows it.
  var ahead = copy input
  total = Total.from_name(syntax.name(edit ahead, "a table's name"))
  if total is none or not syntax.is_name_next(edit ahead) {
    return parse_pattern(edit input, scope, total: none)
  }

  input = ahead
  parse_pattern(edit input, scope, total)
}

fn parse_pattern(edit input: Scanner, scope: Scope, total: Total?) -> Pattern {
  start = syntax.token_start(edit input)
  table_name = syntax.name(edit input, "a table's name")
  input.expect_token("[")
  terms = syntax.items(edit input, "]", (edit list) => {
    at = syntax.token_start(edit list)
    if not list.eat("*") { return expressions.parse_term(edit list, scope) }
    if total is none {
      fail list.error_at(at, "only a total's key can have a * in it")
    }

    Term.star
  })

  if total is not none and not terms.has(:star) {
    fail input.error_at(start, "a total's key needs a * in it")
  }

  Pattern { table_name, terms, total }  // allow(slow-guard): it looks at one key, once
}

// The analysis takes two keys with the same variables for the same record, so a variable can never
// be given a second value.
fn parse_new_name(edit input: Scanner, scope: Scope) -> Text {
  start = syntax.token_start(edit input)
  name = syntax.name(edit input, "a name")
  if expressions.reserved_words.has(name) { fail input.error_at(start, "{name} can't be a name") }
  if scope.has(name) { fail input.error_at(start, "{name} already has a value") }
  name
}

fn declare(edit scope: Scope, name: Str) {
  number = scope.size
  scope[name] = number
}
