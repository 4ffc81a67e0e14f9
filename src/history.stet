// Reads what counts against a tree's cap, whichever arborists it belongs to.
import server/db { Tx }
import ./access
import ./cap { Consent, History }

pub fn of_tree(edit tx: Tx, tree_id: Int) -> History {
  unused = tx.all<Consent>("select * from {access.consents()} where tree_id = {tree_id}")
  History { cuts: [], unused }
}
