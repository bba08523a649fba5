// The keys that a total covers, as in `ledger["ann", *]`.
import ./records { Key, Value }

// A `star` stands for any one value.
pub type Part = star | exactly(Value)

pub data Span { table_name: Text, parts: List<Part> }

// Whether each part of a span is a `*`.
pub type Stars = List<Bool>

// Where a total has its stars. `ledger[who, *]` in a template has the same shape as each span that
// it can stand for, such as `ledger["ann", *]`.
pub data Shape { table_name: Text, stars: Stars }

pub Span is Shown {
  fn text(self) -> Text {
    parts = @parts.map(part => if part is :exactly(value) { value.text() } else { "*" })
    "{@table_name}[{parts.join(", ")}]"
  }
}

pub spec fn Span.covers(self, key: Key) -> Bool {
  key.table_name == @table_name
    and key.parts.size == @parts.size
    and every at, part in @parts { part is :star or part == :exactly(key.parts[at]) }
}

pub fn Span.fits(self, key: Key) -> Bool {
  claim result == @covers(key)

  if key.table_name != @table_name or key.parts.size != @parts.size { return false }
  for at, part in @parts {
    if part is :exactly(value) and value != key.parts[at] { return false }
  }

  true
}

// Whether `found` has this record just if it exists and fits.
pub spec fn Span.selects(self, found: SpecMap<Key, Value>, key: Key, value: Value) -> Bool {
  if @covers(key) and value is not :absent { found.get(key) == value } else { not found.has(key) }
}

pub spec fn Span.has_stars(self, stars: Stars) -> Bool {
  stars.size == @parts.size and every at, part in @parts { stars[at] == (part is :star) }
}

pub fn Span.stars(self) -> Stars {
  claim @has_stars(result)

  @parts.map(part => part is :star)
}

pub fn Span.shape(self) -> Shape { Shape { table_name: @table_name, stars: @stars() } }

// A set of shapes, filed by table. A key lies in just one span of each shape, so all of the spans
// that matter to it can be looked up, with no search.
pub type Shapes { by_table: Map<Text, List<Stars>> }

pub fn Shapes.of(shapes: [Shape]) -> Shapes {
  var by_table = Map<Text, List<Stars>>()
  for shape in shapes {
    by_table.get_or_insert(shape.table_name, []).push_unique(shape.stars)
  }

  Shapes { by_table }
}

pub fn Shapes.of_table(self, table_name: Str) -> [Stars] {
  if @by_table.get(table_name) is some(shapes) { shapes } else { [] }
}

pub spec fn Shapes.include(self, span: Span) -> Bool {
  any stars in @of_table(span.table_name) { span.has_stars(stars) }
}

pub fn Shapes.has(self, span: Span) -> Bool {
  claim result == @include(span)

  @of_table(span.table_name).has(span.stars())
}

pub fn Shapes.has_table(self, table_name: Str) -> Bool { not @of_table(table_name).is_empty() }

// The spans of these shapes that the key fits.
pub fn Shapes.around(self, key: Key) -> List<Span> {
  claim every span: Span { result.has(span) == (@include(span) and span.covers(key)) }

  @of_table(key.table_name).filter_map(stars => {
    if stars.size == key.parts.size { span_around(key, stars) } else { none }
  })
}

fn span_around(key: Key, stars: Stars) -> Span {
  require stars.size == key.parts.size
  claim result.has_stars(stars) and result.covers(key)

  parts =
    List.filled_by(stars.size, at => if stars[at] { Part.star } else { :exactly(key.parts[at]) })
  Span { table_name: key.table_name, parts }
}
