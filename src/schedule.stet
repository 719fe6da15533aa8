// When each page is worked on, given their order. Times here are working minutes from now.
import ./johnson { Job }
import ./optimality

// It includes `from`, and stops short of `to`.
pub data Span { from: Int, to: Int }

pub fn Span.length(self) -> Int { @to - @from }

pub data Slot { page: Int, inking: Span, backgrounds: Span }

// The started pages keep their places, and the waiting ones follow by Johnson's rule.
pub fn plan(started: [Job], waiting: [Job]) -> List<Slot> {
  claim result.size == started.size + waiting.size
  claim every i in 0..started.size { has_time_for(result[i], started[i]) }
  claim every i in 0..waiting.size {
    has_time_for(result[started.size + i], johnson.order(waiting)[i])
  }

  claim is_permutation(result.map(slot => slot.page), (started + waiting).map(job => job.page))
  claim every slot in result { slot.inking.to <= slot.backgrounds.from }
  claim is_one_at_a_time(result) and runs_forward(result)
  claim has_no_needless_wait(result)

  // No other order of the waiting pages would finish the chapter sooner.
  claim every other: List<Job> {
    if is_permutation(waiting, other) { end_of(result) <= optimality.finish(started + other, 0, 0) }
  }

  ordered = johnson.order(waiting)
  prove every other: List<Job> {
    if is_permutation(waiting, other) {
      optimality.finish(started + ordered, 0, 0) <= optimality.finish(started + other, 0, 0)
    }
  } by {
    if is_permutation(waiting, other) {
      optimality.nothing_is_sooner_after(started, ordered, other, 0, 0)
    }
  }

  jobs = started + ordered
  slots = lay_out(jobs)
  prove slots.map(slot => slot.page) == jobs.map(job => job.page)
  proof permutation_map(jobs, started + waiting, job => job.page)
  slots
}

// The artist inks one page after another. The assistants take each as soon as it's inked and
// they've finished the one before.
pub fn lay_out(jobs: [Job]) -> List<Slot> {
  claim result.size == jobs.size
  claim every i in 0..jobs.size { has_time_for(result[i], jobs[i]) }
  claim every slot in result { slot.inking.to <= slot.backgrounds.from }
  claim is_one_at_a_time(result) and has_no_needless_wait(result)
  claim end_of(result) == optimality.finish(jobs, 0, 0)

  var slots = List<Slot>(), artist = 0, assistants = 0
  for done, job in jobs {
    invariant slots.size == done and assistants == end_of(slots) and 0 <= artist <= assistants
    invariant every i in 0..done { has_time_for(slots[i], jobs[i]) }
    invariant every slot in slots {
      slot.inking.to <= slot.backgrounds.from
        and slot.inking.to <= artist
        and slot.backgrounds.to <= assistants
    }

    invariant is_one_at_a_time(slots) and has_no_needless_wait(slots)
    invariant artist == (slots.last()?.inking.to else 0)
    invariant every minute: Int {
      if artist <= minute < assistants { is_busy(slots, minute) }
    }

    invariant optimality.finish(jobs[done..], artist, assistants) == optimality.finish(jobs, 0, 0)

    inking = Span { from: artist, to: artist + job.inking }
    handed_over = max(inking.to, assistants)
    backgrounds = Span { from: handed_over, to: handed_over + job.backgrounds }
    slots.push(Slot { page: job.page, inking, backgrounds })
    (artist, assistants) = (inking.to, backgrounds.to)
  }

  slots
}

pub fn end_of(slots: [Slot]) -> Int { slots.last()?.backgrounds.to else 0 }

// The stretches before the end in which the assistants have nothing to do.
pub fn idle_stretches(slots: [Slot]) -> List<Span> {
  proved require is_one_at_a_time(slots) and runs_forward(slots)
  claim every span in result { 0 <= span.from < span.to <= end_of(slots) }
  claim every minute: Int {
    is_in_any(result, minute) == (0 <= minute < end_of(slots) and not is_busy(slots, minute))
  }

  var stretches = List<Span>(), free_from = 0
  for done, slot in slots {
    invariant 0 <= free_from <= end_of(slots[..done])
    invariant every span in stretches { 0 <= span.from < span.to <= free_from }
    invariant every minute: Int {
      is_in_any(stretches, minute)
        == (0 <= minute < free_from and not is_busy(slots[..done], minute))
    }

    invariant every minute: Int {
      if is_busy(slots[..done], minute) { minute < free_from }
    }

    // A page that needs no backgrounds doesn't interrupt their wait.
    if slot.backgrounds.length() == 0 { continue }
    if free_from < slot.backgrounds.from {
      stretches.push(Span { from: free_from, to: slot.backgrounds.from })
    }

    free_from = slot.backgrounds.to
  }

  if free_from < end_of(slots) { stretches.push(Span { from: free_from, to: end_of(slots) }) }
  stretches
}

spec fn is_in_any(spans: [Span], minute: Int) -> Bool {
  any span in spans { span.from <= minute < span.to }
}

pub spec fn is_busy(slots: [Slot], minute: Int) -> Bool {
  any slot in slots { slot.backgrounds.from <= minute < slot.backgrounds.to }
}

pub spec fn has_time_for(slot: Slot, job: Job) -> Bool {
  slot.page == job.page
    and slot.inking.from >= 0
    and slot.inking.to - slot.inking.from == job.inking
    and slot.backgrounds.to - slot.backgrounds.from == job.backgrounds
}

// Neither side is given a page before it has finished the earlier ones.
pub spec fn is_one_at_a_time(slots: [Slot]) -> Bool {
  every j in 0..slots.size {
    every i in 0..j {
      slots[i].inking.to <= slots[j].inking.from
        and slots[i].backgrounds.to <= slots[j].backgrounds.from
    }
  }
}

// The artist never pauses between pages, and the assistants are never idle while one is ready.
pub spec fn has_no_needless_wait(slots: [Slot]) -> Bool {
  every i, slot in slots {
    slot.inking.from == (if i == 0 { 0 } else { slots[i - 1].inking.to }) and every minute: Int {
      if slot.inking.to <= minute < slot.backgrounds.from { is_busy(slots, minute) }
    }
  }
}

pub spec fn runs_forward(slots: [Slot]) -> Bool {
  every slot in slots { 0 <= slot.backgrounds.from <= slot.backgrounds.to }
}
