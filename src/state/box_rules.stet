// The rules for a box's contents, and for how it leaves the queue.
part of state

fn check_boxes(before: State, after: State, edit tx: Tx) {
  State { boxes, reports, .. } = after

  only_unfinished =
    boxes.all_old_rows(before.boxes, box => box.status is :waiting | :claimed | :held)
  kept_finished =
    tx.keeps_rule("a box that's sorted, written off or withdrawn stays so", only_unfinished)
  proved require kept_finished

  contents_stay = boxes.all_changes(before.boxes, (_, was, now) => has_same_cards(was, now))
  kept_contents = tx.keeps_rule("a box keeps its count and its destinations", contents_stay)
  proved require kept_contents

  only_waiting_sacks = boxes.all_changes(before.boxes, (_, was, now) => {
    box = now else return true
    box.status is not :withdrawn
      or (was_waiting_sack(was, box)
        and box.changed.member_id == tx.user_id
        and box.changed.at == tx.now)
  })

  kept_withdrawals = tx.keeps_rule(
    "only a waiting sack is withdrawn, as it is, with who did it and when",
    only_waiting_sacks,
  )
  proved require kept_withdrawals

  only_by_report = boxes.all_changes(before.boxes, (number, was, now) => {
    now?.status != :sorted or (was?.status == :claimed and reports.has(number))
  })

  only_of_sorted =
    reports.all_changes(before.reports, (number, _, _) => boxes.get(number)?.status == :sorted)
  kept_reports = tx.keeps_rule(
    "a box is sorted by a report, which ends its claim",
    only_by_report and only_of_sorted,
  )
  proved require kept_reports
}

// A held box may be opened up to all destinations, since its cards weren't the expected ones.
fn has_same_cards(was: CardBox?, now: CardBox?) -> Bool {
  earlier = was else return true
  later = now else return false
  is_requeued = earlier.status is :held and later.destinations is none
  later.cards == earlier.cards
    and later.from_box == earlier.from_box
    and (later.destinations == earlier.destinations or is_requeued)
}

// Whether a box was a waiting sack, and only its status and its stamp have changed.
fn was_waiting_sack(was: CardBox?, now: CardBox) -> Bool {
  sack = was else return false
  sack.from_box is none and sack == CardBox { ..now, status: :waiting, changed: sack.changed }
}
