// Proofs that someone outside a studio can't tell its screens from those of one that doesn't
// exist. Nothing calls this code. Add a line for each new query that takes an id.
import server/backend { Now, User }
import ./board
import ./state { State }
import ./studios
import ./team

type Outcome<T, E> = replied(T) | refused(E)

// A refusal can give something away too, so it's compared like any reply.
fn outcome<T, E>(query: fn() -> T fails E) -> Outcome<T, E> {
  :replied(query() catch refusal { return :refused(refusal) })
}

pub fn hides_chapter(db: State, user: User, now: Now, id: Text) -> ProofOnly<Bool> fails nothing {
  claim result

  if db.chapters.get(id) is some(stored) and db.team.has((stored.owner, user.id)) {
    return proof_only(true)
  }

  real = outcome(() => board.show(user, db, now, id))
  absent = outcome(() => board.show(user, State {}, now, id))
  proof_only(real is :refused(_) and identical(real, absent))
}

pub fn hides_studio(db: State, user: User, now: Now, id: Text) -> ProofOnly<Bool> fails nothing {
  claim result

  if db.team.has((id, user.id)) { return proof_only(true) }
  real = (outcome(() => studios.one(user, db, now, id)), outcome(() => team.list(user, db, id)))
  absent = (
    outcome(() => studios.one(user, State {}, now, id)),
    outcome(() => team.list(user, State {}, id)),
  )
  proof_only(real is (:refused(_), :refused(_)) and identical(real, absent))
}
