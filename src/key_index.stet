// Finds the keys that fit a span, without looking at any others.
import ./records { Key }
import ./spans { Shapes, Span }

// Each key that has been added is listed under each span of these shapes that it fits. So a table
// that has no totals costs nothing.
pub type KeyIndex { pub readonly shapes: Shapes, keys: Map<Span, List<Key>> }
  claim every span, keys in @keys {
    every key in keys { span.covers(key) }
  }
  claim every method { identical(@shapes, old @shapes) }

pub fn KeyIndex.new(take shapes: Shapes) -> KeyIndex { KeyIndex { shapes, keys: Map() } }

pub spec fn KeyIndex.lists(self, key: Key) -> Bool {
  every span: Span {
    if @shapes.include(span) and span.covers(key) { @keys_in(span).has(key) }
  }
}

pub fn KeyIndex.add(edit self, key: Key) {
  claim @lists(key)
  claim every other: Key {
    if (old self).lists(other) { @lists(other) }
  }

  for span in @shapes.around(key) { @keys.get_or_insert(span, []).push(key) }
}

pub fn KeyIndex.keys_in(self, span: Span) -> [Key] {
  claim every key in result { span.covers(key) }

  if @keys.get(span) is some(keys) { keys } else { [] }
}
