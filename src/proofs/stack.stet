// What follows when one stack rests on another.
part of stack

pub proof fn Stack.rests_on_what_is_under(self, middle: Stack, lower: Stack) {
  require @rests_on(middle), middle.rests_on(lower)
  claim @rests_on(lower)
}

pub proof fn Stack.still_rests_on(self, before: Stack, lower: Stack) {
  require @differs_only_on_top(before), before.rests_on(lower), lower.depth < @depth
  claim @rests_on(lower)

  frames.lower_records_stay(lower.records(), before.records(), lower.depth)
}

pub proof fn Stack.rests_on_only_one(self, one: Stack, other: Stack) {
  require @rests_on(one), @rests_on(other), one.depth == other.depth
  require one.is_clean(), other.is_clean()
  claim one == other
}
