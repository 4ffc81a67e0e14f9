// Nothing on record can be rewritten. This finds the tables and their columns by itself.
import keys
import server/scenarios
import server/test_db
import ./helpers {
  Town, accept_as, add_arborist, applied, bo_id, consented, created_id, dee_id, emergency,
  enter_on_tree, reject_as, report, revoke_as, submit_as, with_town, withdraw_as,
}
import ./statements { applicant, correction, handover, outcome_of }

with scenarios
with Keys, keys.KeyChecks = helpers.fake_keys()

// The other tables hold the register's history, including any that's added later. The last of these
// is the server library's, for idempotency keys.
const changeable_tables: List<Text> = ["account", "site", "tree", "policy", "acted_once"]

data Column { table: Text, name: Text, kind: Text }

// The library's other tables start with st_.
fn history_columns() -> List<Column> {
  test_db.rows("""
    select table_name, column_name, data_type from information_schema.columns
    where table_schema = 'public' and not starts_with(table_name, 'st_')
    order by table_name, ordinal_position
    """)
    .map(cells => cells.map(cell => cell else panic("none of those is null")))
    .map(cells => Column { table: cells[0], name: cells[1], kind: cells[2] })
    .filter(column => not changeable_tables.has(column.table))
}

// Returns every row of the table, as XML.
fn contents(table: Str) -> Text {
  query = "select * from {table} order by 1"
  test_db.rows("select query_to_xml({query}, true, false, '')::text")[0][0]
    else panic("that isn't null")
}

// Returns statements that erase a table's `nth` row, or that raise or clear one of its values,
// either in place or by replacing the row. None fills in a null, as a withdrawal or revocation
// does.
fn rewrites(column: Column, nth: Int) -> List<Text> {
  Column { table, name, kind } = column
  is_nth =
    "ctid = (select ctid from (select *, ctid from {table} order by 1) t offset {nth} limit 1)"
  erase = "delete from {table} where {is_nth}"
  raised = if kind is "text" | "bytea" { "{name} || 'x'" } else { "{name} + 1" }
  [copy erase] + [raised, "null"].flat_map(value => [
    "update {table} set {name} = {value} where {is_nth}",
    """
      with gone as ({erase} returning *)
      insert into {table} select (jsonb_populate_record(null::{table},
        to_jsonb(gone) || jsonb_build_object('{name}', {value}))).*
      from gone
      """,
  ])
}

// Its names come from the database's catalog, so it's sent as a value for the database to run.
fn outcome_of_text(statement: Str) -> Text {
  outcome_of([
    "select set_config('test.statement', {statement}, true)",
    "do $$ begin execute current_setting('test.statement'); end $$",
  ])
}

// Dee has applications that are approved, pending, withdrawn, revoked and carried out, and an
// emergency whose file was accepted and then rejected, with another from Olga. Both pieces of work
// are corrected, and a third is by nobody known. Her first application was handed to Bo and back.
// No row refers to her last one, nor has the next id.
fn with_full_register(scene: fn()) {
  with_town((Town { olga, dee, tree, .. }) => {
    ids = List.filled_by(4, _ => consented(dee, olga, tree, 5))
    expect withdraw_as(dee, ids[1]).status() == 204 and revoke_as(olga, ids[2]).status() == 204
    _ = created_id(report(dee, ids[3], 6, "2027-03-01"))
    urgent = created_id(emergency(dee, tree, 5, "2027-03-01"))
    file = created_id(submit_as(dee, urgent))
    _ = created_id(submit_as(olga, urgent))
    expect accept_as(olga, file).status() == 204 and reject_as(olga, file).status() == 204
    expect outcome_of([
      correction(percent: 5),
      correction(breach: "over_consent"),
      correction(due_on: "2027-03-08", work_id: 2),
    ]) == "saved"
    _ = created_id(enter_on_tree(olga, tree, 1, "2027-03-01"))
    _ = applied(dee, tree, 5)

    // Cy has the id after Dee's, so that it takes a rule, and not a foreign key, to refuse raising
    // hers.
    _ = add_arborist("cy")
    expect outcome_of([handover(dee_id, bo_id), applicant(bo_id)]) == "saved"
    expect outcome_of([handover(bo_id, dee_id), applicant(dee_id)]) == "saved"
    scene()
  })
}

test "no statement erases a row of the history, or raises or clears one of its values" {
  set_time_limit(120s)
  with_full_register(() => {
    for column in history_columns() {
      before = contents(column.table)
      expect before.contains("<row>")
      for nth in 0..before.count("<row>") {
        for statement in rewrites(column, nth) {
          _ = outcome_of_text(statement)
          expect (statement, contents(column.table)) == (statement, before)
        }
      }
    }
  })
}
