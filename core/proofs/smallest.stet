// Why no shape has two smallest codes, and why each prefix of a smallest code is one too.
part of smallest

proof fn smallest_in_a_part(walk: Walk, whole: Outline, part: Outline) {
  require is_smallest_in(walk, whole), whole.contains(part)
  claim is_smallest_in(walk, part)

  prove every shape: Outline {
    if part.contains(shape) { whole.contains(shape) }
  } by {
    outline.containment_is_transitive(whole, part, shape)
  }
}

pub proof fn contains_its_prefix(walk: Walk, size: Int) {
  require walk.is_valid(), 0 <= size <= walk.steps.size
  decreases walk.steps.size - size
  claim walk.shape().contains(walk.prefix(size).shape())

  if size == walk.steps.size {
    outline.contains_its_like(walk.shape(), walk.shape())
  } else {
    contains_its_prefix(walk, size + 1)
    prefix_is_valid(walk, size + 1)
    parent_is_contained(walk.prefix(size + 1))
  }
}

pub proof fn prefix_is_canonical(walk: Walk, size: Int) {
  require is_canonical(walk), 0 <= size <= walk.steps.size
  claim is_canonical(walk.prefix(size))

  prefix_is_valid(walk, size)
  contains_its_prefix(walk, size)
  prove every at in 0..size { walk.prefix(size).prefix(at) == walk.prefix(at) }
  smallest_in_a_part(walk.prefix(size), walk.shape(), walk.prefix(size).shape())
}

pub proof fn canonical_code_is_unique(a: Walk, b: Walk) {
  require is_code_of(a, b.shape()), is_canonical(b)
  claim a == b

  outline.parts_are_no_larger(a.shape(), b.shape())
  outline.parts_are_no_larger(b.shape(), a.shape())
  canonical_codes_agree(a, b, a.steps.size)
}

// Where two codes of one shape first differed, one of them could have taken a smaller step.
proof fn canonical_codes_agree(a: Walk, b: Walk, size: Int) {
  require is_canonical(a),
    is_canonical(b),
    a.shape().contains(b.shape()),
    b.shape().contains(a.shape())
  require 0 <= size <= min(a.steps.size, b.steps.size)
  decreases size
  claim a.prefix(size) == b.prefix(size)

  smallest_in_a_part(a, a.shape(), b.shape())
  smallest_in_a_part(b, b.shape(), a.shape())
  if size > 0 {
    canonical_codes_agree(a, b, size - 1)
    takes_its_own_step(a, size - 1)
    takes_its_own_step(b, size - 1)
  }
}

pub proof fn takes_its_own_step(walk: Walk, at: Int) {
  require walk.is_valid(), 0 <= at < walk.steps.size
  claim walk.prefix(at).can_take(walk.steps[at], walk.shape())
  claim walk.prefix(at).then(walk.steps[at]) == walk.prefix(at + 1)

  prefix_is_valid(walk, at)
  contains_its_prefix(walk, at + 1)
}
