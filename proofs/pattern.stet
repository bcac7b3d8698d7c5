// Shows that the forms which `expand` has at each point are those of the pattern so far.
part of pattern

spec fn splits(form: [Char], cut: Int, starts: Set<Form>, ends: Set<Form>) -> Bool {
  0 <= cut <= form.size and starts.has(form[..cut]) and ends.has(form[cut..])
}

spec fn is_joined(form: [Char], starts: Set<Form>, ends: Set<Form>) -> Bool {
  any cut in 0..form.size + 1 { splits(form, cut, starts, ends) }
}

spec fn is_product(forms: Set<Form>, starts: Set<Form>, ends: Set<Form>) -> Bool {
  (every start in starts {
    every end in ends { forms.has(start + end) }
  }) and every form in forms { is_joined(form, starts, ends) }
}

// Whether the form is one from each of `outer` in turn, and then one from `last`.
spec fn is_chain(outer: [Set<Form>], last: Set<Form>, form: [Char]) -> Bool {
  decreases (outer.size, 1)

  any cut in 0..form.size + 1 { is_lead(outer, form[..cut]) and last.has(form[cut..]) }
}

spec fn is_lead(outer: [Set<Form>], form: [Char]) -> Bool {
  decreases (outer.size, 0)

  if outer.size == 0 { return form.size == 0 }
  is_chain(outer[..outer.size - 1], outer[outer.size - 1], form)
}

spec fn tracks_form(pattern: [Char], outer: [Set<Form>], forms: Set<Form>, form: [Char]) -> Bool {
  yields(pattern, 0, form) == is_chain(outer, forms, form) and every kept in 1..outer.size + 1 {
    yields(pattern, outer.size + 1 - kept, form) == is_lead(outer[..kept], form)
  }
}

spec fn tracks(pattern: [Char], outer: [Set<Form>], forms: Set<Form>) -> Bool {
  every form: Form { tracks_form(pattern, outer, forms, form) }
}

proof fn stays_unbalanced(pattern: [Char], end: Int) {
  require 0 <= end <= pattern.size
  claim if depth(pattern[..end]) < 0 { depth(pattern) < 0 }
  decreases pattern.size - end

  if end < pattern.size { stays_unbalanced(pattern, end + 1) }
}

proof fn chains_associate(
  outer: [Set<Form>],
  starts: Set<Form>,
  ends: Set<Form>,
  forms: Set<Form>,
  form: [Char],
) {
  require is_product(forms, starts, ends)
  claim is_chain(outer, forms, form) == any cut in 0..form.size + 1 {
    is_chain(outer, starts, form[..cut]) and ends.has(form[cut..])
  }

  if range_list(0, form.size + 1)
        .first_where(first => is_lead(outer, form[..first]) and forms.has(form[first..]))
      is some(first) {
    prove is_joined(form[first..], starts, ends)
  }
}

proof fn after_opening(pattern: [Char], outer: [Set<Form>], forms: Set<Form>, fresh: Set<Form>) {
  require tracks(pattern, outer, forms)
  require every other: Form { fresh.has(other) == (other.size == 0) }
  claim tracks(pattern + ['('], outer + [forms], fresh)
}

proof fn after_name(
  pattern: [Char],
  c: Char,
  outer: [Set<Form>],
  forms: Set<Form>,
  name: Set<Form>,
  next: Set<Form>,
) {
  require c != '(' and c != ')' and tracks(pattern, outer, forms)
  require every other: Form { name.has(other) == (other == [c]) }
  require is_product(next, forms, name)
  claim tracks(pattern + [c], outer, next)
}

proof fn after_closing(
  pattern: [Char],
  outer: [Set<Form>],
  forms: Set<Form>,
  inner: Set<Form>,
  next: Set<Form>,
) {
  require outer.size > 0 and tracks(pattern, outer, forms)
  require every other: Form { inner.has(other) == (other.size == 0 or forms.has(other)) }
  require is_product(next, outer[outer.size - 1], inner)
  claim tracks(pattern + [')'], outer[..outer.size - 1], next)

  prove every form: Form {
    tracks_form(pattern + [')'], outer[..outer.size - 1], next, form)
  } by {
    chains_associate(outer[..outer.size - 1], outer[outer.size - 1], inner, next, form)
  }
}

proof fn at_the_end(pattern: [Char], outer: [Set<Form>], forms: Set<Form>) {
  require outer.size == 0 and tracks(pattern, outer, forms)
  claim every form: Form { forms.has(form) == stands_for(pattern, form) }
}
