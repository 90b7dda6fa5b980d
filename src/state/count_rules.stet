// The rules by which no card appears or vanishes unrecorded.
part of state

fn check_counts(before: State, after: State, edit tx: Tx) {
  State { boxes, bundles, reports, differences, .. } = after

  received = boxes.total_change(before.boxes, CardBox.cards_received)
  recorded = differences.total_change(before.differences, Difference.extra_cards)
  boxed = boxes.total_change(before.boxes, CardBox.cards_inside)
  bundled = bundles.total_change(before.bundles, Bundle.cards_inside)
  kept_balance = tx.keeps_rule(
    "counts balance, or the difference is recorded",
    received + recorded == boxed + bundled,
  )
  proved require kept_balance

  records_stay = differences.all_old_rows(before.differences, _ => false)
    and reports.all_old_rows(before.reports, _ => false)
  kept_records = tx.keeps_rule("a record is never changed or removed", records_stay)
  proved require kept_records
}

pub spec fn State.is_balanced(self) -> Bool {
  @boxes.sum(CardBox.cards_received) + @differences.sum(Difference.extra_cards)
    == @boxes.sum(CardBox.cards_inside) + @bundles.sum(Bundle.cards_inside)
}
