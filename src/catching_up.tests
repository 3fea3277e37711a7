import random
import ./times

test "what's remembered is always what advancing the saved household would give" {
  var rng = random.new(each(0..100))
  var saved = Household(), moment = times.moment_at("08:00")
  saved.advance(moment)
  saved.queue("dishes", saved.now.interval + 6, :fixed(:continuous, [5, 5]))

  for _ in 0..60 {
    // The clock goes both ways, and now and then a change is saved.
    moment += 1m * (rng.below(6) - 2)
    if rng.below(6) == 0 {
      saved.advance(moment)
      saved.set_limit(4 + rng.below(4))
    }

    var plain = copy saved
    plain.advance(moment)
    expect LastCatchUp.get().reuse_or_redo(saved, moment) == plain
    expect CatchUp.remembered(saved, moment).home.value == plain
  }
}
