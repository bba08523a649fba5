// Works out which keys two patterns have in common. The patterns belong to different runs, so a
// variable of one has nothing to do with its namesake in the other. Nor has one `*` with another.
import ./expressions { Term }
import ./records { Value }

// Whether some values of the variables turn these terms into these parts of a key. No key has
// `none` in it, since a session that tries to use one is rolled back.
pub spec fn allows(terms: [Term], parts: [Value]) -> Bool {
  parts.size == terms.size
    and not parts.has(:absent)
    and (every at, term in terms {
      if term is :literal(value) { parts[at] == value }
    })
    and every i in 0..terms.size {
      every j in 0..terms.size {
        if terms[i] == terms[j] and terms[i] is not :star { parts[i] == parts[j] }
      }
    }
}

// Whether `narrow` has each constant of `wide`, and repeats a variable wherever that does.
pub spec fn is_case_of(narrow: [Term], wide: [Term]) -> Bool {
  narrow.size == wide.size
    and (every at, term in wide {
      if term is :literal(_) { narrow[at] == term }
    })
    and every i in 0..wide.size {
      every j in 0..wide.size {
        if wide[i] == wide[j] and wide[i] is not :star { narrow[i] == narrow[j] }
      }
    }
}

// Terms that allow just the keys that both of these do, or none if there's no such key. For
// `[a, a, b]` and `[1, c, d]`, they're two 1s and a variable. Each variable is numbered by a
// position in the key.
pub fn unify(first: [Term], second: [Term]) -> List<Term>? {
  claim if result is some(common) { is_case_of(common, first) and is_case_of(common, second) }
  claim if result is some(common) {
    every term in common {
      match term {
        :literal(value) => value is not :absent and (first.has(term) or second.has(term))
        :variable(position) => position < common.size
        :star => false
      }
    }
  }

  claim every parts: List<Value> {
    if allows(first, parts) and allows(second, parts) {
      result is some(common) and allows(common, parts)
    }
  }

  if first.size != second.size { return none }
  if first.has(:literal(:absent)) or second.has(:literal(:absent)) { return none }
  var common = List.filled_by(first.size, at => Term.variable(at))
  if restrict(edit common, first) and restrict(edit common, second) { common } else { none }
}

// Narrows `common` to the keys that `terms` allow too. Returns false if that leaves none.
fn restrict(edit common: List<Term>, terms: [Term]) -> Bool {
  proved require common.size == terms.size and not common.has(:star)
  claim is_case_of(common, old common) and not common.has(:star)
  claim if result { is_case_of(common, terms) }
  claim every term in common { (old common).has(term) or terms.has(term) }
  claim every parts: List<Value> {
    if allows(old common, parts) and allows(terms, parts) { result and allows(common, parts) }
  }

  for at in 0..terms.size {
    invariant is_case_of(common, old common) and not common.has(:star)

    // The terms so far have what they ask for, and no key that both allow has been lost.
    invariant every i in 0..at { common[i] == wanted_at(common, terms, i) }
    invariant every parts: List<Value> {
      if allows(old common, parts) and allows(terms, parts) { allows(common, parts) }
    }

    match (common[at], wanted_at(common, terms, at)) {
      (:variable(number), wanted) => substitute(edit common, number, wanted)
      (constant, :variable(number)) => substitute(edit common, number, constant)
      (constant, wanted) => if constant != wanted { return false }
    }
  }

  true
}

// A constant asks for itself, and a variable for whatever is at the place where it first appears.
// A star takes what's there.
fn wanted_at(common: [Term], terms: [Term], at: Size) -> Term {
  proved require at < terms.size and common.size == terms.size

  match terms[at] {
    :literal(_) => terms[at]
    :variable(_) => common[terms.find(terms[at]) else at]
    :star => common[at]
  }
}

fn substitute(edit terms: List<Term>, variable: Size, replacement: Term) {
  claim terms.size == old terms.size
  claim every at, term in old terms {
    terms[at] == if term == :variable(variable) { replacement } else { term }
  }

  for edit term in terms {
    if term == :variable(variable) { term = replacement }
  }
}

// Terms that unify do have a key in common: the one with 0 for each variable that's left.
pub proof fn unified_terms_share_a_key(first: [Term], second: [Term]) {
  require unify(first, second) is not none
  claim any parts: List<Value> { allows(first, parts) and allows(second, parts) }

  if unify(first, second) is some(common) {
    parts = common.map(term => if term is :literal(value) { value } else { Value.number(0) })
    prove allows(first, parts) and allows(second, parts)
  }
}
