// An administrator deletes a certificate that was issued by mistake, with all of its records.
import error
import server/db { Tx }
import server/http
import server/row
import server/verbs { Verbs }
import ./access { Administrator }
import ./cycles { Cycle }
import ./numbers

pub fn add_routes(edit router: http.Router<Text>) {
  router.change("DELETE /certificates/:id", delete_certificate)
}

// A renewal is never taken back, and credited hours change only by a reviewer's correction.
// `credits` is how many of the open cycle's submissions are credited.
fn check_deletable(open_cycle: Cycle, credits: Int) {
  claim succeeds == (open_cycle.number == 1 and credits == 0)

  if open_cycle.number != 1 {
    fail error.conflict("That certificate has been renewed.", code: "already_renewed")
  }

  if credits != 0 {
    fail error.conflict(
      "That certificate has credited hours, which a reviewer has to cancel first.",
      code: "has_credited_hours",
    )
  }
}

// This reads and deletes rows that a submission, a decision, an extension or a renewal would use.
// So if they overlap, one is run again.
fn delete_certificate(admin: Administrator, edit tx: Tx, id: Int) {
  // Whatever is deleted, nobody loses a renewal or a credit.
  claim before erase(_, _, erased) {
    any check_deletable(checked, credits) returned _ {
      identical(checked, erased) and erased.number == 1 and credits == 0
    }
  }

  claim if succeeds { erase returned _ }

  cycle = error.found(
    tx.one<Cycle>(
      "select * from {admin.cycles()} where certificate_id = {id} and renewed_on is null"
    )
  )
  credits = row.required(
    tx.one<Int>(
      "select count(*) from {admin.submissions()} where cycle_id = {cycle.id} and status = 'credited'"
    )
  )

  check_deletable(cycle, credits)
  erase(edit tx, admin, cycle)
}

fn erase(edit tx: Tx, admin: Administrator, only_cycle: Cycle) {
  tx.execute("delete from {admin.uncredited_submissions()} where cycle_id = {only_cycle.id}")
  tx.must_change("delete from {admin.cycles()} where id = {only_cycle.id}")
  numbers.remove_certificate(edit tx, admin, only_cycle.certificate_id)
}
