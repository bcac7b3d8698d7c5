// Writes out a shape that has optional parts, such as "(C(L))V(N)", as the plain shapes that it
// stands for.

part proofs/pattern

pub type PatternError = unbalanced | too_many_slots

// A list of class names.
pub type Form = List<Char>

// Returns each form once. It leaves out the empty one, since a syllable has at least one sound.
// Each optional part can double the forms, so this fails before they exceed `max_slots` in all.
pub fn expand(pattern: Str, max_slots: Size) -> List<Form> {
  spec whole = pattern.chars.remaining()

  claim if succeeds {
    every form: Form {
      result.has(form) == (form.size > 0 and stands_for(whole, form))
    }
  }

  claim if succeeds { is_balanced(whole) }
  claim if fails :unbalanced { not is_balanced(whole) }

  chars = pattern.char_list()

  // `outer` has the forms of what came before each parenthesis that's still open. They count
  // toward the limit, or each level of nesting could take that much memory.
  var forms = only([]), outer = List<Set<Form>>()
  var slots: Size = 0, limit = max_slots, outer_limits = List<Size>()
  for at, c in chars {
    invariant depth(chars[..at]) == outer.size
    invariant outer_limits.size == outer.size and slots <= limit
    invariant tracks(chars[..at], outer, forms)

    spec was_outer = outer
    spec was = forms
    match c {
      '(' => {
        outer_limits.push(limit)
        limit -= replace(edit slots, 0)
        outer.push(replace(edit forms, only([])))
        proof after_opening(chars[..at], was_outer, was, forms)
      }
      ')' => {
        proof stays_unbalanced(chars, at + 1)
        before = outer.pop() else fail PatternError.unbalanced
        limit = outer_limits.pop() else panic("each open parenthesis has a limit")
        forms.add([])
        spec inner = forms
        (forms, slots) = joined(before, forms, limit)
        proof after_closing(chars[..at], was_outer, was, inner, forms)
      }
      else => {
        name = only([c])
        (forms, slots) = joined(forms, name, limit)
        proof after_name(chars[..at], c, outer, was, name, forms)
      }
    }
  }

  if not outer.is_empty() { fail PatternError.unbalanced }
  proof at_the_end(chars, outer, forms)
  forms.keys().filter(form => not form.is_empty())
}

fn only(take form: Form) -> Set<Form> {
  claim every other: Form { result.has(other) == (other == form) }

  Set.of([form])
}

// Returns each start followed by each end, and how many slots those have in all.
fn joined(starts: Set<Form>, ends: Set<Form>, max_slots: Size) -> (Set<Form>, Size) {
  claim if succeeds { is_product(result.0, starts, ends) and result.1 <= max_slots }
  claim never fails :unbalanced

  var forms = Set<Form>(), slots: Size = 0
  for start in starts {
    invariant every form in forms { is_joined(form, starts, ends) }

    for end in ends {
      form = copy start + end
      prove splits(form, start.size, starts, ends)
      if forms.has(form) { continue }
      if form.size > max_slots - slots { fail PatternError.too_many_slots }
      slots += form.size
      forms.add(form)
    }
  }

  (forms, slots)
}

// Whether keeping or leaving out each optional part can turn the pattern into this form.
pub spec fn stands_for(pattern: [Char], form: [Char]) -> Bool { yields(pattern, 0, form) }

// This reads from the end. `dropping` counts the parentheses that are still to be matched, if it's
// in a part that's left out.
spec fn yields(pattern: [Char], dropping: Int, form: [Char]) -> Bool {
  decreases pattern.size

  c = pattern.last() else return dropping == 0 and form.size == 0
  before = pattern[..pattern.size - 1]
  if c == ')' {
    return yields(before, dropping + 1, form) or (dropping == 0 and yields(before, 0, form))
  }

  if c == '(' { return yields(before, max(dropping - 1, 0), form) }
  if dropping > 0 { return yields(before, dropping, form) }
  form.last() == c and yields(before, 0, form[..form.size - 1])
}

pub spec fn is_balanced(pattern: [Char]) -> Bool { depth(pattern) == 0 }

// How many parentheses are left open, or -1 if one was closed that wasn't open.
spec fn depth(pattern: [Char]) -> Int {
  claim result >= -1

  c = pattern.last() else return 0
  open = depth(pattern[..pattern.size - 1])
  if open < 0 { -1 } else if c == '(' { open + 1 } else if c == ')' { open - 1 } else { open }
}
