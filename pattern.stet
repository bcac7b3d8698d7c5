// Writes out a shape that has optional parts, such as "(C(L))V(N)", as the plain shapes that it
// stands for.

pub type PatternError = unbalanced | too_many_slots

// A list of class names.
pub type Form = List<Char>

// Returns each form once. It leaves out the empty one, since a syllable has at least one sound.
// Each optional part can double the forms, so this fails before they exceed `max_slots` in all.
pub fn expand(pattern: Str, max_slots: Int) -> List<Form> {
  // `outer` has the forms of what came before each parenthesis that's still open.
  var forms = only([]), outer = List<Set<Form>>()
  for c in pattern.chars {
    match c {
      '(' => outer.push(replace(edit forms, only([])))
      ')' => {
        before = outer.pop() else fail PatternError.unbalanced
        forms.add([])
        forms = joined(before, forms, max_slots)
      }
      else => forms = joined(forms, only([c]), max_slots)
    }
  }

  if not outer.is_empty() { fail PatternError.unbalanced }
  forms.keys().filter(form => not form.is_empty())
}

fn only(take form: Form) -> Set<Form> { Set.of([form]) }

fn joined(starts: Set<Form>, ends: Set<Form>, max_slots: Int) -> Set<Form> {
  var forms = Set<Form>(), slots = 0
  for start in starts {
    for end in ends {
      form = copy start + end
      if forms.has(form) { continue }
      slots += form.size
      if slots > max_slots { fail PatternError.too_many_slots }
      forms.add(form)
    }
  }

  forms
}
