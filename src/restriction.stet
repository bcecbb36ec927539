// What may be done with a lot of oysters, and which of two restrictions is the stricter.

pub type Hours = Int where it >= 1

// A held lot needs that many unbroken hours in clean water. Nothing remedies a barred one.
pub type Restriction = cleared | held(Hours) | barred

pub fn Restriction.verdict(self) -> Str {
  match self {
    :cleared => "cleared"
    :held(_) => "held"
    :barred => "barred"
  }
}

// The order that claims use. The code doesn't call it.
pub spec fn at_least(strict: Restriction, lax: Restriction) -> Bool {
  match lax {
    :cleared => true
    :held(hours) => strict is :barred or (strict is :held(more) and more >= hours)
    :barred => strict is :barred
  }
}

pub fn strictest(a: Restriction, b: Restriction) -> Restriction {
  claim at_least(result, a) and at_least(result, b)
  claim result == a or result == b

  match (a, b) {
    (:barred, _) | (_, :barred) => :barred
    (:held(first), :held(second)) => :held(max(first, second))
    (:cleared, _) => b
    (_, :cleared) => a
  }
}

expect strictest(:cleared, :held(24)) == :held(24)
expect strictest(:held(44), :held(24)) == :held(44)
expect strictest(:held(44), :barred) == :barred
