// When each page is worked on, given their order. A span is in its own side's working minutes from
// now, so only a moment can pass from one side to the other.
import ../share/open_minutes { minute_of }
import ./johnson { Job }
import ./optimality
import ./stopwatch { Stopwatches }

// It includes `from`, and stops short of `to`.
pub data Span { from: Int, to: Int }

pub fn Span.length(self) -> Int { @to - @from }

// `inked` is when its inking ends, or now if it already has.
pub data Slot { page: Int, inking: Span, inked: Moment, backgrounds: Span }

// The started pages keep their places, and the waiting ones follow by Johnson's rule.
pub fn plan(started: [Job], waiting: [Job], watches: Stopwatches) -> List<Slot> {
  claim has_time_for_all(result, started, waiting)
  claim is_permutation(result.map(slot => slot.page), (started + waiting).map(job => job.page))
  claim every slot in result { is_inked_first(slot, watches) }
  claim is_one_at_a_time(result) and runs_forward(result)
  claim has_no_needless_wait(result, watches)
  claim if watches.are_alike() { is_soonest(result, started, waiting) }

  ordered = johnson.order(waiting)
  prove every other: List<Job> {
    if is_permutation(waiting, other) {
      optimality.finish(started + ordered, 0, 0) <= optimality.finish(started + other, 0, 0)
    }
  } by {
    if is_permutation(waiting, other) {
      optimality.nothing_is_sooner_after(started, ordered, other, 0, 0)
    }
  }

  jobs = started + ordered
  slots = lay_out(jobs, watches)
  prove slots.map(slot => slot.page) == jobs.map(job => job.page)
  proof permutation_map(jobs, started + waiting, job => job.page)
  slots
}

// The artist inks one page after another. The assistants take each in their first working minute
// once it's inked and they've finished the one before.
pub fn lay_out(jobs: [Job], watches: Stopwatches) -> List<Slot> {
  claim result.size == jobs.size
  claim every i in 0..jobs.size { has_time_for(result[i], jobs[i]) }
  claim every slot in result { is_inked_first(slot, watches) }
  claim is_one_at_a_time(result) and has_no_needless_wait(result, watches)
  claim if watches.are_alike() { end_of(result) == optimality.finish(jobs, 0, 0) }

  var slots = List<Slot>(), artist = 0, assistants = 0, inked = watches.artist.now
  for done, job in jobs {
    invariant slots.size == done and assistants == end_of(slots) and 0 <= artist
    invariant watches.artist.is_first_with(inked, artist, watches.artist.now)
    invariant 0 <= watches.assistants.worked_by(minute_of(inked)) <= assistants
    invariant every i in 0..done { has_time_for(slots[i], jobs[i]) }
    invariant every slot in slots {
      is_inked_first(slot, watches)
        and slot.inking.to <= artist
        and slot.inked <= inked
        and slot.backgrounds.to <= assistants
    }

    invariant is_one_at_a_time(slots) and has_no_needless_wait(slots, watches)
    invariant artist == (slots.last()?.inking.to else 0)
    invariant every minute: Int {
      if watches.assistants.worked_by(minute_of(inked)) <= minute < assistants {
        is_busy(slots, minute)
      }
    }

    invariant if watches.are_alike() {
      optimality.finish(jobs[done..], artist, assistants) == optimality.finish(jobs, 0, 0)
    }

    inking = Span { from: artist, to: artist + job.inking }
    inked = watches.artist.end_after(inking.to, watches.artist.now)
    prove if watches.are_alike() {
      watches.assistants.worked_by(minute_of(inked)) == inking.to
    } by {
      watches.keep_in_step(minute_of(inked))
    }

    handed_over = max(watches.assistants.minutes_to(inked), assistants)
    backgrounds = Span { from: handed_over, to: handed_over + job.backgrounds }
    slots.push(Slot { page: job.page, inking, inked, backgrounds })
    (artist, assistants) = (inking.to, backgrounds.to)
  }

  slots
}

pub fn end_of(slots: [Slot]) -> Int { slots.last()?.backgrounds.to else 0 }

// The stretches before the end in which the assistants have nothing to do.
pub fn idle_stretches(slots: [Slot]) -> List<Span> {
  proved require is_one_at_a_time(slots) and runs_forward(slots)
  claim every span in result { 0 <= span.from < span.to <= end_of(slots) }
  claim every minute: Int {
    is_in_any(result, minute) == (0 <= minute < end_of(slots) and not is_busy(slots, minute))
  }

  var stretches = List<Span>(), free_from = 0
  for done, slot in slots {
    invariant 0 <= free_from <= end_of(slots[..done])
    invariant every span in stretches { 0 <= span.from < span.to <= free_from }
    invariant every minute: Int {
      is_in_any(stretches, minute)
        == (0 <= minute < free_from and not is_busy(slots[..done], minute))
    }

    invariant every minute: Int {
      if is_busy(slots[..done], minute) { minute < free_from }
    }

    // A page that needs no backgrounds doesn't interrupt their wait.
    if slot.backgrounds.length() == 0 { continue }
    if free_from < slot.backgrounds.from {
      stretches.push(Span { from: free_from, to: slot.backgrounds.from })
    }

    free_from = slot.backgrounds.to
  }

  if free_from < end_of(slots) { stretches.push(Span { from: free_from, to: end_of(slots) }) }
  stretches
}

spec fn is_in_any(spans: [Span], minute: Int) -> Bool {
  any span in spans { span.from <= minute < span.to }
}

pub spec fn is_busy(slots: [Slot], minute: Int) -> Bool {
  any slot in slots { slot.backgrounds.from <= minute < slot.backgrounds.to }
}

pub spec fn has_time_for(slot: Slot, job: Job) -> Bool {
  slot.page == job.page
    and slot.inking.from >= 0
    and slot.inking.to - slot.inking.from == job.inking
    and slot.backgrounds.to - slot.backgrounds.from == job.backgrounds
}

pub spec fn has_time_for_all(slots: [Slot], started: [Job], waiting: [Job]) -> Bool {
  slots.size == started.size + waiting.size
    and (every i in 0..started.size { has_time_for(slots[i], started[i]) })
    and every i in 0..waiting.size {
      has_time_for(slots[started.size + i], johnson.order(waiting)[i])
    }
}

// No other order of the waiting pages would finish sooner, if both sides work at the same times.
pub spec fn is_soonest(slots: [Slot], started: [Job], waiting: [Job]) -> Bool {
  every other: List<Job> {
    if is_permutation(waiting, other) { end_of(slots) <= optimality.finish(started + other, 0, 0) }
  }
}

pub spec fn is_inked_first(slot: Slot, watches: Stopwatches) -> Bool {
  watches.artist.is_first_with(slot.inked, slot.inking.to, watches.artist.now)
    and watches.assistants.worked_by(minute_of(slot.inked)) <= slot.backgrounds.from
}

// Neither side is given a page before it has finished the earlier ones.
pub spec fn is_one_at_a_time(slots: [Slot]) -> Bool {
  every j in 0..slots.size {
    every i in 0..j {
      slots[i].inking.to <= slots[j].inking.from
        and slots[i].inked <= slots[j].inked
        and slots[i].backgrounds.to <= slots[j].backgrounds.from
    }
  }
}

// The artist never pauses between pages, and the assistants are never idle while one is ready.
pub spec fn has_no_needless_wait(slots: [Slot], watches: Stopwatches) -> Bool {
  every i, slot in slots {
    slot.inking.from == (if i == 0 { 0 } else { slots[i - 1].inking.to }) and every minute: Int {
      if watches.assistants.worked_by(minute_of(slot.inked)) <= minute < slot.backgrounds.from {
        is_busy(slots, minute)
      }
    }
  }
}

pub spec fn runs_forward(slots: [Slot]) -> Bool {
  every slot in slots { 0 <= slot.backgrounds.from <= slot.backgrounds.to }
}
