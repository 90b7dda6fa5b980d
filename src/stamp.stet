// Who did something, and when.
import error
import json { Json }
import server/saved_state { Tx }

// It keeps the member's name, so that the record still makes sense after they've left.
pub data Stamp { member_id: Text, name: Text, at: Moment }
pub Stamp is Json

pub fn Stamp.of(tx: Tx) -> Stamp {
  claim if succeeds { result.member_id == tx.user_id and result.at == tx.now }

  member = tx.members.get(tx.user_id) else fail error.forbidden()
  Stamp { member_id: tx.user_id, name: member.name, at: tx.now }
}
