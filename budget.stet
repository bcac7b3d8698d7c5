// What's left of max_bytes. Whatever can grow faster than the definition itself is paid for from
// here, and tests/memory.tests checks that the estimates are high enough.
import ./definition { DefinitionError }

pub type Budget { max_bytes: Size, pub readonly left: Size, borrowed: Size = 0 }
  claim @left + @borrowed <= @max_bytes

pub fn Budget.new(max_bytes: Size) -> Budget { Budget { max_bytes, left: max_bytes } }

pub fn Budget.spend(edit self, bytes: i128) {
  require bytes >= 0
  claim fails == (bytes > old @left)
  claim if fails error { error is :too_large(_) }
  claim if succeeds { @left == old @left - bytes }

  if bytes > @left { fail @refusal() }
  @left -= Size(bytes)
}

// The same, for memory that's only needed until `return_borrowed` is called.
pub fn Budget.borrow(edit self, bytes: i128) {
  require bytes >= 0
  claim fails == (bytes > old @left)
  claim if fails error { error is :too_large(_) }
  claim if succeeds { @left == old @left - bytes }

  @spend(bytes)
  @borrowed += Size(bytes)
}

pub fn Budget.return_borrowed(edit self) {
  claim @left == old @left + old @borrowed

  @left += @borrowed
  @borrowed = 0
}

pub fn Budget.refusal(self) -> DefinitionError { :too_large(@max_bytes) }
