// A proof that Johnson's rule is the best that can be done. None of this is compiled.
import ./johnson { is_in_order, Job, may_precede }

// When the last backgrounds end, if the jobs are done in this order, the artist is free from
// `artist`, and the assistants are free from `assistants`.
pub spec fn finish(jobs: [Job], artist: Int, assistants: Int) -> Int {
  if jobs.is_empty() { return assistants }
  inked = artist + jobs[0].inking
  finish(jobs[1..], inked, max(inked, assistants) + jobs[0].backgrounds)
}

// Whatever has been started, no order of the rest ends sooner than one that follows the rule.
pub proof fn nothing_is_sooner_after(
  started: [Job],
  ordered: [Job],
  other: [Job],
  artist: Int,
  assistants: Int,
) {
  require is_in_order(ordered) and is_permutation(ordered, other)
  claim finish(started + ordered, artist, assistants) <= finish(started + other, artist, assistants)
  decreases started.size

  if started.is_empty() {
    nothing_is_sooner(ordered, other, artist, assistants)
    return
  }

  inked = artist + started[0].inking
  nothing_is_sooner_after(
    started[1..],
    ordered,
    other,
    inked,
    max(inked, assistants) + started[0].backgrounds,
  )
}

// No order of the same jobs ends sooner than one that follows the rule, however much work either
// side already has in hand.
proof fn nothing_is_sooner(ordered: [Job], other: [Job], artist: Int, assistants: Int) {
  require is_in_order(ordered) and is_permutation(ordered, other)
  claim finish(ordered, artist, assistants) <= finish(other, artist, assistants)
  decreases ordered.size

  if ordered.is_empty() { return }

  // Bring the rule's first job to the front of the other order, and then compare what's left.
  first = ordered[0]
  at = other.find(first) else never
  rest = other[..at] + other[at + 1..]
  moving_up_never_delays(other, at, artist, assistants)
  inked = artist + first.inking
  nothing_is_sooner(ordered[1..], rest, inked, max(inked, assistants) + first.backgrounds)
}

// A job that may precede all those before it can be moved to the front, by one swap at a time.
proof fn moving_up_never_delays(jobs: [Job], at: Int, artist: Int, assistants: Int) {
  require 0 <= at < jobs.size
  require every i in 0..at { may_precede(jobs[at], jobs[i]) }
  claim finish([jobs[at]] + (jobs[..at] + jobs[at + 1..]), artist, assistants)
    <= finish(jobs, artist, assistants)
  decreases at

  if at == 0 { return }
  inked = artist + jobs[0].inking
  moving_up_never_delays(jobs[1..], at - 1, inked, max(inked, assistants) + jobs[0].backgrounds)
  swapping_never_delays(jobs[at], jobs[0], jobs[1..at] + jobs[at + 1..], artist, assistants)
}

proof fn swapping_never_delays(a: Job, b: Job, rest: [Job], artist: Int, assistants: Int) {
  require may_precede(a, b)
  claim finish([a] + ([b] + rest), artist, assistants)
    <= finish([b] + ([a] + rest), artist, assistants)

  inked = artist + a.inking + b.inking
  a_first = max(inked, max(artist + a.inking, assistants) + a.backgrounds) + b.backgrounds
  b_first = max(inked, max(artist + b.inking, assistants) + b.backgrounds) + a.backgrounds
  starting_sooner_never_delays(rest, inked, a_first, b_first)
}

proof fn starting_sooner_never_delays(jobs: [Job], artist: Int, sooner: Int, later: Int) {
  require sooner <= later
  claim finish(jobs, artist, sooner) <= finish(jobs, artist, later)
  decreases jobs.size

  if jobs.is_empty() { return }
  (inked, backgrounds) = (artist + jobs[0].inking, jobs[0].backgrounds)
  starting_sooner_never_delays(
    jobs[1..],
    inked,
    max(inked, sooner) + backgrounds,
    max(inked, later) + backgrounds,
  )
}
