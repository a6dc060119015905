part of patterns

proof fn earlier_tails_end_too(
  head: [Text],
  tails: [Stretch],
  names: [Text],
  end: Int,
  count: Int,
) {
  require 0 <= count <= tails.size
  decreases tails.size
  claim if ends_at(head, tails, names, end) {
    any before in 0..names.size + 1 { ends_at(head, tails[..count], names, before) }
  }

  if count < tails.size {
    shorter = tails[..tails.size - 1]
    prove every middle: Int {
      if ends_at(head, shorter, names, middle) {
        any before in 0..names.size + 1 { ends_at(head, tails[..count], names, before) }
      }
    } by {
      earlier_tails_end_too(head, shorter, names, middle, count)
    }
  }
}
