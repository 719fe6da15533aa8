// Johnson's rule, which orders work that passes through two stages so that it ends soonest.

// A length of working time.
pub type Minutes = Int where 0 <= it <= 6_000

// The work that's left on one page.
pub data Job { page: Int, inking: Minutes, backgrounds: Minutes }

// Such a page gives the assistants at least as much work as it takes to ink.
pub fn Job.has_quick_inking(self) -> Bool { @inking <= @backgrounds }

// Pages with quick inking go first, the quickest leading. The rest follow, and end with the
// quickest backgrounds.
fn rank(job: Job) -> Int {
  if job.has_quick_inking() { job.inking } else { 20_000 - job.backgrounds }
}

// Jobs that tie stay in the order that they were given.
pub fn order(jobs: [Job]) -> List<Job> {
  claim is_permutation(result, jobs)
  claim is_in_order(result)
  claim if is_by_number(jobs) {
    every j in 0..result.size {
      every i in 0..j { comes_before(result[i], result[j]) }
    }
  }

  jobs.sorted_by(job => rank(job))
}

// Johnson's rule, as the textbooks give it.
pub spec fn may_precede(a: Job, b: Job) -> Bool {
  match (a.inking <= a.backgrounds, b.inking <= b.backgrounds) {
    (true, true) => a.inking <= b.inking
    (true, false) => true
    (false, true) => false
    (false, false) => a.backgrounds >= b.backgrounds
  }
}

pub spec fn is_in_order(jobs: [Job]) -> Bool {
  every j in 0..jobs.size {
    every i in 0..j { may_precede(jobs[i], jobs[j]) }
  }
}

// The rule with its ties settled by the page numbers, which leaves just one order.
pub spec fn comes_before(a: Job, b: Job) -> Bool {
  may_precede(a, b) and (a.page < b.page or not may_precede(b, a))
}

pub spec fn is_by_number(jobs: [Job]) -> Bool {
  every j in 0..jobs.size {
    every i in 0..j { jobs[i].page < jobs[j].page }
  }
}
