// What a change of plan means for one customer.
import ./times { Minutes, max_minutes }

pub type Effect = rescued | sooner(Int) | same | later(Int) | stranded

pub fn effect_of(before: Minutes?, after: Minutes?) -> Effect {
  match (before, after) {
    (none, some(_)) => :rescued
    (some(_), none) => :stranded
    (some(was), some(now)) if now < was => :sooner(was - now)
    (some(was), some(now)) if now > was => :later(now - was)
    else => :same
  }
}

// Sorts effects from the best for the customer to the worst.
pub fn Effect.rank(self) -> Int {
  match self {
    :rescued => -max_minutes - 1
    :sooner(minutes) => -minutes
    :same => 0
    :later(minutes) => minutes
    :stranded => max_minutes + 1
  }
}

pub fn Effect.is_worse(self) -> Bool { self is :later(_) | :stranded }

pub fn Effect.is_better(self) -> Bool { self is :sooner(_) | :rescued }

expect effect_of(9, 4) == :sooner(5) and effect_of(0, 4) == :later(4)
expect effect_of(none, 0) == :rescued and effect_of(0, none) == :stranded
expect effect_of(none, none) == :same and effect_of(7, 7) == :same
