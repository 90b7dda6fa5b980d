// The rules for a claimed box and its scheme.
part of state

fn check_claims(before: State, after: State, edit tx: Tx) {
  State { boxes, schemes, .. } = after

  only_holder = boxes.all_changes(before.boxes, (_, was, now) => {
    holder = was?.holder() else return true
    holder == tx.user_id or (tx.role >= manager_role and now?.status == :waiting)
  })

  kept_holder = tx.keeps_rule(
    "only its holder changes a claimed box, though a manager may free it",
    only_holder,
  )
  proved require kept_holder

  for_caller = boxes.all_changes(before.boxes, (_, _, now) => {
    now?.holder() is none or now?.holder() == tx.user_id
  })

  kept_caller = tx.keeps_rule("nobody claims a box in another's name", for_caller)
  proved require kept_caller

  // It can be broken from either table, so it looks at the changes to both.
  has_schemes = boxes.all_changes(before.boxes, (number, _, _) => after.scheme_suits_box(number))
    and schemes.all_changes(before.schemes, (number, _, _) => after.scheme_suits_box(number))
  tx.guard_rule("a box has a scheme exactly while it's claimed", has_schemes)

  // That rule holds only if each box suited its scheme before the change too. `keeps_rule` would
  // try it from any rows at all, so it's proved here, from a fact that `State.rules` keeps true.
  if not tx.skips_proof {
    proved require if before.has_schemes_of_claimed() { has_schemes }
  }

  schemes_stay = schemes.all_changes(before.schemes, (_, was, now) => was is none or now is none)
  kept_schemes = tx.keeps_rule("a scheme is never replaced", schemes_stay)
  proved require kept_schemes

  are_numbered = boxes.all_changes(before.boxes, (_, was, now) => has_right_scheme_number(was, now))
  kept_numbers =
    tx.keeps_rule("a box's schemes are numbered from 1, one for each claim", are_numbered)
  proved require kept_numbers
}

fn State.scheme_suits_box(self, number: BoxNumber) -> Bool {
  @schemes.has(number) == (@boxes.get(number)?.status == :claimed)
}

spec fn State.has_schemes_of_claimed(self) -> Bool {
  every number: BoxNumber {
    (@schemes.row(number) is not none) == (@boxes.row(number)?.status == :claimed)
  }
}

// Whether a box's scheme number starts at 1, and goes up by one just when a claim is released.
fn has_right_scheme_number(was: CardBox?, now: CardBox?) -> Bool {
  later = now else return false
  earlier = was else return later.scheme_number == 1
  is_released = earlier.status is :claimed and later.status is not :claimed | :sorted
  later.scheme_number - earlier.scheme_number == if is_released { 1 } else { 0 }
}
