fn forms_of(pattern: Str) -> Text {
  expand(pattern, 1000).map(form => form.map(c => "{c}").join("")).sorted().join(" ")
}

test forms_of {
  "CV"      => "CV"
  "(C)V(N)" => "CV CVN V VN"
  "(C(L))V" => "CLV CV V"
  "(CL)V"   => "CLV V"
  "(C)(C)V" => "CCV CV V"
  "(C)(V)"  => "C CV V"
  "()"      => ""
}

test "parentheses have to pair up" {
  expect expand(each("(CV", "C)V", ")C("), 1000) fails :unbalanced
}

test "the limit counts the slots of distinct forms" {
  expect expand("(C)(C)V", 6) succeeds
  expect expand("(C)(C)V", 5) fails :too_many_slots
  expect expand("(A)(B)".repeat(40), 1000) fails :too_many_slots
}

test "the forms outside open parentheses count toward the limit" {
  expect expand("CV(CV(CV", 6) fails :unbalanced
  expect expand("CV(CV(CV", 5) fails :too_many_slots
}

test "nesting never makes the limit refuse forms that fit it" {
  keys = ["C", "V", "(", ")"]
  for digits in 0..4.pow(8) {
    pattern = List.filled_by(8, at => keys[digits / 4.pow(at) % 4]).join("")
    forms = expand(pattern, 1000) catch _ { continue }
    slots = forms.sum(form => form.size)
    expect expand(pattern, slots) == forms
    if slots > 0 { expect expand(pattern, slots - 1) fails :too_many_slots }
  }
}
