// Each person's name and address.
part of rules

pub inline fn guard_people(before: State, after: State, edit tx: Tx) {
  own_name = tx.keeps_rule(
    "nobody sets another person's name or address",
    only_own_person(before, after, tx.user_id),
  )
  proved require own_name

  same_address =
    tx.keeps_rule("a person keeps the address that they joined with", addresses_stay(before, after))
  proved require same_address
}

fn only_own_person(before: State, after: State, user_id: Str) -> Bool {
  after.people.all_changes(before.people, (id, _, _) => id == user_id)
}

// An invitation goes by this address, so whoever could edit theirs could take someone else's.
fn addresses_stay(before: State, after: State) -> Bool {
  after.people.all_changes(before.people, (_, old_person, new_person) => {
    old_person is none or new_person?.email == old_person?.email
  })
}
