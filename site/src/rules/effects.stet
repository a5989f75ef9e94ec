// What a change of plan means for one customer.
import ./times { Minutes, max_minutes }

pub type Effect = rescued | sooner(Int) | same | later(Int) | stranded

// What each effect tells a customer about their two waits.
pub spec fn Effect.is_true_of(self, before: Minutes?, after: Minutes?) -> Bool {
  match self {
    :rescued => before is none and after is not none
    :sooner(saved) =>
      before is some(was) and after is some(now) and saved > 0 and now + saved == was
    :same => before == after
    :later(added) => before is some(was) and after is some(now) and added > 0 and was + added == now
    :stranded => before is not none and after is none
  }
}

pub fn effect_of(before: Minutes?, after: Minutes?) -> Effect {
  claim result.is_true_of(before, after)

  match (before, after) {
    (none, some(_)) => :rescued
    (some(_), none) => :stranded
    (some(was), some(now)) if now < was => :sooner(was - now)
    (some(was), some(now)) if now > was => :later(now - was)
    else => :same
  }
}

// Sorts effects from the best for the customer to the worst.
pub fn Effect.rank(self) -> Int {
  match self {
    :rescued => -max_minutes - 1
    :sooner(minutes) => -minutes
    :same => 0
    :later(minutes) => minutes
    :stranded => max_minutes + 1
  }
}

pub fn Effect.is_worse(self) -> Bool { self is :later(_) | :stranded }

pub fn Effect.is_better(self) -> Bool { self is :sooner(_) | :rescued }

expect effect_of(9, 4) == :sooner(5) and effect_of(0, 4) == :later(4)
expect effect_of(none, 0) == :rescued and effect_of(0, none) == :stranded
expect effect_of(none, none) == :same and effect_of(7, 7) == :same
