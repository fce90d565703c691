// The rules that guard the names of accounts.
import server/saved_state { Tx }
import ../roles { Role }
import ../state { State }

pub fn rules(before: State, after: State, edit tx: Tx) {
  kept_only_own_name = tx.keeps_rule(
    "only a teacher can set someone else's name",
    only_own_name(before, after, tx.user_id) or tx.role >= Role.teacher.rank(),
  )
  proved require kept_only_own_name
}

fn only_own_name(before: State, after: State, user_id: Str) -> Bool {
  after.names.all_changes(before.names, (named_id, _, _) => named_id == user_id)
}
