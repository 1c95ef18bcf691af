// The rules that the database itself keeps today, whichever route or program writes. Its tables,
// constraints and indexes are in tables.sql.
//
// Each is a step that migrations.stet lists, so never edit one. To change a rule, add another under
// a new name, drop the old one, and move that one to the end of migrations.stet. Keep each rule's
// subqueries to one key, or all its writers take turns.
import server/db
import server/db_rules
import ./migrations

pub type Migrations {}
pub Migrations is db.Schema { steps = migrations.all }

// ## Accounts and certificates

// Since an account keeps its one role, nobody decides their own submission.
pub const role_is_final =
  db_rules.on_update("role_is_final", "account", "(new.id, new.role) = (old.id, old.role)")

pub const held_by_a_professional = db_rules.always(
  "held_by_a_professional",
  "certificate",
  "exists (select 1 from account where id = certificate.holder_id and role = 'professional')",
)

// ## A certificate's cycles
// With the index `one_open_cycle`, these give it an unbroken chain of cycles, of which just the
// last is open.

pub const certificate_has_an_open_cycle = db_rules.always(
  "certificate_has_an_open_cycle",
  "certificate",
  "exists (select 1 from cycle where certificate_id = certificate.id and renewed_on is null)",
)

pub const cycle_follows_the_last = db_rules.on_insert(
  "cycle_follows_the_last",
  "cycle",
  """
    new.number = 1 or new.starts_on = (select earlier.ends_on + 1 from cycle earlier
      where earlier.certificate_id = new.certificate_id and earlier.number = new.number - 1)
    """,
)

pub const carried_from_the_last_cycle = db_rules.on_insert(
  "carried_from_the_last_cycle",
  "cycle",
  """
    new.renewed_on is null and new.carried_in = case when new.number = 1 then 0 else (
      select earlier.carried_out from cycle earlier
      where earlier.certificate_id = new.certificate_id and earlier.number = new.number - 1) end
    """,
)

pub const cycle_keeps_its_place = db_rules.on_update(
  "cycle_keeps_its_place",
  "cycle",
  """
    (new.id, new.certificate_id, new.holder_id, new.number, new.starts_on, new.ends_on)
      = (old.id, old.certificate_id, old.holder_id, old.number, old.starts_on, old.ends_on)
    """,
)

// An open cycle only goes with its whole certificate, and a renewed one never goes.
pub const cycle_stays_with_its_certificate = db_rules.on_delete(
  "cycle_stays_with_its_certificate",
  "cycle",
  """
    old.renewed_on is null
      and not exists (select 1 from certificate where id = old.certificate_id)
    """,
)

// ## Renewals

pub const renewal_is_final = db_rules.on_update(
  "renewal_is_final",
  "cycle",
  "old.renewed_on is null and new.carried_in = old.carried_in",
)

pub const renewed_once_begun = db_rules.on_update(
  "renewed_once_begun",
  "cycle",
  "new.renewed_on is null or new.renewed_on >= new.starts_on",
)

pub const renewed_with_none_pending = db_rules.always(
  "renewed_with_none_pending",
  "cycle",
  """
    renewed_on is null
      or not exists (select 1 from submission where cycle_id = cycle.id and status = 'pending')
    """,
)

// This checks hours.stet's answer a second way. All counted hours go toward the requirement, with
// its extra hours, but only those completed by `ends_on` toward the carryover. `least` ignores the
// null of a category that has no cap.
pub const renewal_is_fully_earned = db_rules.on_update(
  "renewal_is_fully_earned",
  "cycle",
  """
    new.renewed_on is null or (
      select coalesce(sum(by_category.counted), 0) + new.carried_in
          >= new.required_hours + new.extra_hours
        and new.carried_out = least(new.carryover_limit, greatest(0,
          coalesce(sum(by_category.on_time), 0)
            - greatest(new.required_hours + new.extra_hours - new.carried_in, 0)))
      from (
        select least(sum(credited_hours), (new.category_caps ->> category)::numeric) as counted,
          least(sum(case when completed_on <= new.ends_on then credited_hours else 0 end),
            (new.category_caps ->> category)::numeric) as on_time
        from submission where cycle_id = new.id and status = 'credited'
        group by category) as by_category)
    """,
)

// ## Extensions

pub const cycle_begins_unextended = db_rules.on_insert(
  "cycle_begins_unextended",
  "cycle",
  "new.extensions = '[]' and new.extended_until is null and new.extra_hours = 0",
)

// A deadline or extra hours only change along with one more extension that says so.
pub const extension_is_only_added = db_rules.on_update(
  "extension_is_only_added",
  "cycle",
  """
    case when new.extensions = old.extensions then
      (new.extended_until, new.extra_hours, new.extender_id)
        is not distinct from (old.extended_until, old.extra_hours, old.extender_id)
    else
      new.extensions = old.extensions || jsonb_build_object(
        'until', new.extended_until, 'extra_hours', new.extra_hours,
        'administrator_id', new.extender_id,
        'granted_at', new.extensions -> -1 ->> 'granted_at',
        'note', new.extensions -> -1 ->> 'note')
      and new.extensions -> -1 ->> 'granted_at' <> ''
      and new.extensions -> -1 ->> 'note' <> '' end
    """,
)

pub const deadline_never_moves_earlier = db_rules.on_update(
  "deadline_never_moves_earlier",
  "cycle",
  "coalesce(new.extended_until, new.ends_on) >= coalesce(old.extended_until, old.ends_on)",
)

// ## Submissions

pub const submission_begins_pending =
  db_rules.on_insert("submission_begins_pending", "submission", "new.status = 'pending'")

pub const submission_fits_its_deadline = db_rules.on_insert(
  "submission_fits_its_deadline",
  "submission",
  """
    exists (select 1 from cycle where id = new.cycle_id and renewed_on is null
      and new.completed_on between starts_on and coalesce(extended_until, ends_on)
      and new.is_make_up = (new.completed_on > ends_on)
      and category_caps -> new.category is not null)
    """,
)

pub const submission_stays_as_sent = db_rules.on_update(
  "submission_stays_as_sent",
  "submission",
  """
    (new.id, new.cycle_id, new.holder_id, new.provider, new.course_code, new.course_key,
      new.key_version, new.category, new.hours, new.completed_on)
    = (old.id, old.cycle_id, old.holder_id, old.provider, old.course_code, old.course_key,
      old.key_version, old.category, old.hours, old.completed_on)
    """,
)

pub const make_up_stays_as_sent =
  db_rules.on_update("make_up_stays_as_sent", "submission", "new.is_make_up = old.is_make_up")

// ## Decisions and corrections

pub const decided_by_a_reviewer = db_rules.on_update(
  "decided_by_a_reviewer",
  "submission",
  """
    new.status = 'pending'
      or exists (select 1 from account where id = new.reviewer_id and role = 'reviewer')
    """,
)

// A decided submission can only be updated by adding one correction, from the hours that it had to
// those that it now has. A rejected one had null, which breaks the rule, and so does a correction
// with no time or note.
pub const decision_is_only_corrected = db_rules.on_update(
  "decision_is_only_corrected",
  "submission",
  """
    case when old.status = 'pending' then new.corrections = old.corrections else
      (new.submitted_at, new.reviewer_id, new.decided_at, new.note)
        is not distinct from (old.submitted_at, old.reviewer_id, old.decided_at, old.note)
      and old.credited_hours <> coalesce(new.credited_hours, 0)
      and new.corrections = old.corrections || jsonb_build_object(
        'from', old.credited_hours, 'to', coalesce(new.credited_hours, 0),
        'reviewer_id', new.corrector_id,
        'corrected_at', new.corrections -> -1 ->> 'corrected_at',
        'note', new.corrections -> -1 ->> 'note')
      and new.corrections -> -1 ->> 'corrected_at' <> ''
      and new.corrections -> -1 ->> 'note' <> '' end
    """,
)

pub const corrected_by_a_reviewer = db_rules.on_update(
  "corrected_by_a_reviewer",
  "submission",
  """
    old.status = 'pending'
      or exists (select 1 from account where id = new.corrector_id and role = 'reviewer')
    """,
)

pub const corrected_before_renewal = db_rules.on_update(
  "corrected_before_renewal",
  "submission",
  """
    old.status = 'pending'
      or exists (select 1 from cycle where id = new.cycle_id and renewed_on is null)
    """,
)

// A rejection only goes with its whole cycle, and a credit never goes.
pub const decision_stays_with_its_cycle = db_rules.on_delete(
  "decision_stays_with_its_cycle",
  "submission",
  """
    old.status = 'pending'
      or (old.status = 'rejected' and not exists (select 1 from cycle where id = old.cycle_id))
    """,
)
