// How a person's saved name and address may change.
import server/saved_state { Tx }
import ./state { State }

pub fn enforce(before: State, after: State, edit tx: Tx) {
  own_account = tx.keeps_rule(
    "nobody changes someone else's name or address",
    changes_only_own(before, after, tx.user_id),
  )
  proved require own_account

  same_address =
    tx.keeps_rule("an account keeps the address that it confirmed", addresses_stay(before, after))
  proved require same_address

  confirmed = tx.keeps_rule(
    "a new account has the address that it confirmed",
    new_addresses_are_confirmed(before, after, tx),
  )
  proved require confirmed
}

fn changes_only_own(before: State, after: State, user_id: Str) -> Bool {
  after.people.all_changes(before.people, (id, _, _) => id == user_id)
}

// An invitation goes by the address, so a new one would let its owner in on someone else's.
fn addresses_stay(before: State, after: State) -> Bool {
  after.people.all_changes(before.people, (_, was, now) => {
    was is none or now is none or was?.email == now?.email
  })
}

// The code to join was mailed to the member's name. Only ASCII capitals make no difference.
fn new_addresses_are_confirmed(before: State, after: State, tx: Tx) -> Bool {
  after.people.all_changes(before.people, (id, was, now) => {
    (none, some(added), some(member)) = (was, now, tx.members.get(id)) else return true
    added.email == member.name.lower_ascii()
  })
}
