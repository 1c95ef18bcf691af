// Who is calling, and which rows they may reach. A statement takes each table from one of these
// functions, and the library adds the owner's condition, so a handler can't forget it.

import error
import json { Json }
import keys
import sql { Row }
import server/auth
import server/http { MaybeStaff, SignedIn, Staff }
import server/row_ids
import server/tables
import server/verbs

// ## Callers

// In order of rank, since the library knows a role by its number. Reviewers and above are staff.
pub type Role = professional | reviewer | administrator
pub Role is Json
pub Role is Row

// The first migration adds this account.
pub const first_administrator_id = 1

data TokenOwner is Row { id: Int, role: Role }

// The first administrator's token is a setting. Every other is stored, as its hash.
pub fn sign_in(request: http.SignInRequest, admin_token: keys.Key) -> auth.SignIn<Text> {
  proof = auth.verify_key("ADMIN_TOKEN", request.bearer(), admin_token) catch e {
    return auth.key_unavailable(e)
  }

  if proof is not none {
    return auth.by_proof_lookup(
      proof,
      _ => :found("{first_administrator_id}", Int(Role.administrator)),
    )
  }

  auth.by_hash(request.bearer(), hash => {
    owner = Accounts.whole().find_by_token<TokenOwner>("token_hash", hash) else return :unknown
    :found("{owner.id}", Int(owner.role))
  })
}

fn account_id(caller_id: Str) -> Int {
  caller_id.to_int() else panic("sign_in gives an account's id")
}

pub check Administrator { staff: Staff<Text> } where @staff.role == Int(Role.administrator)

pub Administrator is verbs.Caller<Text> {
  checks = ["administrator"]
  fn admit(take by: Staff<Text>, _given: (), edit _tx: verbs.NoDatabase) -> Administrator {
    claim succeeds == (by.role == Int(Role.administrator))

    if by.role != Int(Role.administrator) {
      fail error.forbidden("Only an administrator may do that.")
    }

    Administrator { staff: by }
  }
}

pub fn Administrator.id(self) -> Int { account_id(@staff.id) }

// An administrator isn't one, so whoever sets the rules doesn't also credit the hours.
pub check Reviewer { staff: Staff<Text> } where @staff.role == Int(Role.reviewer)

pub Reviewer is verbs.Caller<Text> {
  checks = ["reviewer"]
  fn admit(take by: Staff<Text>, _given: (), edit _tx: verbs.NoDatabase) -> Reviewer {
    claim succeeds == (by.role == Int(Role.reviewer))

    if by.role != Int(Role.reviewer) { fail error.forbidden("Only a reviewer may do that.") }
    Reviewer { staff: by }
  }
}

pub fn Reviewer.id(self) -> Int { account_id(@staff.id) }

// A professional, who may renew their own certificates, or an administrator, who may renew any.
pub check Renewer { pub readonly user: MaybeStaff<Text> }
  where if @user.staff is some(staff) { staff.role == Int(Role.administrator) } else { true }

pub Renewer is verbs.Caller<Text> {
  checks = ["not a reviewer"]
  fn admit(take by: MaybeStaff<Text>, _given: (), edit _tx: verbs.NoDatabase) -> Renewer {
    claim fails == (by.staff is some(staff) and staff.role != Int(Role.administrator))

    if by.staff is some(staff) and staff.role != Int(Role.administrator) {
      fail error.forbidden("Only the holder or an administrator may renew.")
    }

    Renewer { user: by }
  }
}

// ## Accounts

pub type Accounts {}

Accounts is tables.OfMember {
  name = "account"
  member_column = "id"
}

pub Accounts is row_ids.Table {
  Key = Int
  fn column() -> row_ids.Column { Accounts.whole().ids_in("id") }
}

pub fn own_account(caller: SignedIn<Text>) -> sql.Rows<Accounts> {
  Accounts.readable(caller.owner())
}

pub fn all_accounts(staff: Staff<Text>) -> sql.Rows<Accounts> {
  Accounts.whole().for_staff(staff).read_only()
}

pub fn Administrator.accounts(self) -> sql.Writable<Accounts, sql.Everyone> {
  Accounts.whole().for_staff(@staff)
}

// ## Programs
// Everyone may read them.

pub type Programs {}
Programs is tables.Shared { name = "program" }

pub Programs is row_ids.Table {
  Key = Int
  fn column() -> row_ids.Column { Programs.whole().ids_in("id") }
}

pub fn programs() -> sql.Rows<Programs> { Programs.rows().read_only() }

pub fn Administrator.programs(self) -> sql.Writable<Programs, sql.Everyone> { Programs.rows() }

// ## A professional's records
// Staff see everyone's, and a professional only their own.

pub type Certificates {}

Certificates is tables.OfMember {
  name = "certificate"
  member_column = "holder_id"
}

pub Certificates is row_ids.Table {
  Key = Int
  fn column() -> row_ids.Column { Certificates.whole().ids_in("id") }
}

pub fn all_certificates(staff: Staff<Text>) -> sql.Rows<Certificates> {
  Certificates.whole().for_staff(staff).read_only()
}

pub fn visible_certificates(user: MaybeStaff<Text>) -> sql.Rows<Certificates> {
  if user.staff is some(staff) { return all_certificates(staff) }
  Certificates.readable(user.caller.owner())
}

pub fn Administrator.certificates(self) -> sql.Writable<Certificates, sql.Everyone> {
  Certificates.whole().for_staff(@staff)
}

pub type Cycles {}

Cycles is tables.OfMember {
  name = "cycle"
  member_column = "holder_id"
  may_cross = ["extender_id, extender_role"]
}

pub Cycles is row_ids.Table {
  Key = Int
  fn column() -> row_ids.Column { Cycles.whole().ids_in("id") }
}

pub fn all_cycles(staff: Staff<Text>) -> sql.Rows<Cycles> {
  Cycles.whole().for_staff(staff).read_only()
}

pub fn visible_cycles(user: MaybeStaff<Text>) -> sql.Rows<Cycles> {
  if user.staff is some(staff) { return all_cycles(staff) }
  Cycles.readable(user.caller.owner())
}

pub fn Administrator.cycles(self) -> sql.Writable<Cycles, sql.Everyone> {
  // An extension names its administrator, whose account isn't the holder's. No request chooses that
  // id.
  tables.any_owner_references<Cycles>()
  Cycles.whole().for_staff(@staff)
}

pub fn Reviewer.cycles(self) -> sql.Rows<Cycles> { all_cycles(@staff) }

pub fn own_cycles(caller: SignedIn<Text>) -> sql.Rows<Cycles> { Cycles.readable(caller.owner()) }

// A holder's rows have the same type as an administrator's here, so one handler serves both.
pub fn Renewer.cycles(self) -> sql.Writable<Cycles, sql.Everyone> {
  if @user.staff is some(staff) { return Cycles.whole().for_staff(staff) }
  Cycles.whole().shared().restrict_to("holder_id = {account_id(@user.caller.id)}")
}

pub type Submissions {}

Submissions is tables.OfMember {
  name = "submission"
  member_column = "holder_id"
  may_cross = ["reviewer_id", "corrector_id"]
}

pub Submissions is row_ids.Table {
  Key = Int
  fn column() -> row_ids.Column { Submissions.whole().ids_in("id") }
}

pub fn all_submissions(staff: Staff<Text>) -> sql.Rows<Submissions> {
  Submissions.whole().for_staff(staff).read_only()
}

pub fn visible_submissions(user: MaybeStaff<Text>) -> sql.Rows<Submissions> {
  if user.staff is some(staff) { return all_submissions(staff) }
  Submissions.readable(user.caller.owner())
}

pub fn own_submissions(caller: SignedIn<Text>) -> sql.Writable<Submissions> {
  Submissions.writable(caller.owner())
}

pub fn Administrator.submissions(self) -> sql.Rows<Submissions> { all_submissions(@staff) }

// These are for deleting with their certificate.
pub fn Administrator.uncredited_submissions(self) -> sql.Writable<Submissions, sql.Everyone> {
  Submissions.whole().for_staff(@staff).where("status <> 'credited'")
}

pub fn Reviewer.submissions(self) -> sql.Writable<Submissions, sql.Everyone> {
  // A decision or a correction names its reviewer, whose account isn't the holder's. No request
  // chooses that id.
  tables.any_owner_references<Submissions>()
  Submissions.whole().for_staff(@staff)
}
