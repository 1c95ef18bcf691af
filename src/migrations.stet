// The history of the database, as the steps that each release added. For what they add up to
// today, read tables.sql and database.stet.
//
// At startup the server runs any step that it hasn't run before. To change the database, add a
// release at the end, and never edit a step that has run.
import server/db
import server/db_rules
import server/idempotency_sql
import ./database

pub const all: List<db.Step> =
  first_release + stricter_release + corrections_release + extensions_release + deletions_release

pub const first_release: List<db.Step> = [
  // Another app has another id, so neither starts on the other's database.
  db.app_id("c425fd603feef1c2"),
  idempotency_sql.create_table,
  db.step(
    "create_account",
    """
      create table account (
        id bigserial primary key,
        name text not null,
        role text not null check (role in ('professional', 'reviewer', 'administrator')),
        token_hash bytea unique);
      insert into account (name, role) values ('Administrator', 'administrator')
      """,
  ),
  db.step(
    "create_program",
    """
      create table program (
        id bigserial primary key,
        name text not null unique,
        cycle_months integer not null check (cycle_months > 0),
        required_hours numeric(7, 2) not null check (required_hours >= 0),
        carryover_limit numeric(7, 2) not null check (carryover_limit >= 0),
        category_caps jsonb not null)
      """,
  ),
  db.step(
    "create_certificate_and_cycle",
    """
      create table certificate (
        id bigserial primary key,
        number text not null unique,
        holder_id bigint not null references account,
        program_id bigint not null references program,
        unique (holder_id, id));
      create table cycle (
        id bigserial primary key,
        certificate_id bigint not null,
        holder_id bigint not null,
        number integer not null check (number > 0),
        starts_on date not null,
        ends_on date not null check (ends_on >= starts_on),
        required_hours numeric(7, 2) not null check (required_hours >= 0),
        carryover_limit numeric(7, 2) not null check (carryover_limit >= 0),
        category_caps jsonb not null,
        carried_in numeric(7, 2) not null check (carried_in >= 0),
        renewed_on date,
        carried_out numeric(7, 2) check (carried_out between 0 and carryover_limit),
        check ((renewed_on is null) = (carried_out is null)),
        foreign key (holder_id, certificate_id) references certificate (holder_id, id),
        unique (holder_id, id),
        unique (certificate_id, number));
      create unique index one_open_cycle on cycle (certificate_id) where renewed_on is null
      """,
  ),
  db.step(
    "create_submission",
    """
      create table submission (
        id bigserial primary key,
        cycle_id bigint not null,
        holder_id bigint not null,
        provider text not null,
        course_code text not null,
        course_key bytea not null,
        category text not null,
        hours numeric(7, 2) not null check (hours > 0),
        completed_on date not null,
        submitted_at timestamptz not null default now(),
        status text not null default 'pending' check (status in ('pending', 'credited', 'rejected')),
        foreign key (holder_id, cycle_id) references cycle (holder_id, id));
      create unique index course_counts_once on submission (holder_id, course_key)
        where status <> 'rejected';
      create index submission_by_cycle on submission (cycle_id, id);
      create index submission_by_holder on submission (holder_id, id)
      """,
  ),
  db.step(
    "add_decision",
    """
      alter table submission
        add credited_hours numeric(7, 2) check (credited_hours > 0 and credited_hours <= hours),
        add reviewer_id bigint references account,
        add decided_at timestamptz,
        add note text,
        add check ((status = 'credited') = (credited_hours is not null)),
        add check ((status = 'pending') = (reviewer_id is null)),
        add check ((status = 'pending') = (decided_at is null));
      create index submission_by_status on submission (status, id)
      """,
  ),
  dropped_decision_is_final,
  dropped_decision_is_kept,
  dropped_submission_fits_its_cycle,
  database.renewal_is_final,
  dropped_renewal_is_earned,
  database.carried_from_the_last_cycle,
  db.step(
    "index_deadlines",
    "create index open_cycle_by_deadline on cycle (ends_on, id) where renewed_on is null",
  ),
]

// This release gave course keys a version, and had the database keep many more of the rules.
pub const stricter_release: List<db.Step> = [
  // The default is for the rows that were already stored, and for a build that was still serving.
  db.step("add_key_version", "alter table submission add key_version integer not null default 1"),
  database.certificate_has_an_open_cycle,
  database.cycle_follows_the_last,
  dropped_cycle_is_kept,
  database.cycle_keeps_its_place,
  database.renewed_once_begun,
  database.renewed_with_none_pending,
  database.submission_begins_pending,
  database.submission_stays_as_sent,
  database.decided_by_a_reviewer,
  database.held_by_a_professional,
  database.role_is_final,
]

// This release let reviewers correct credits, and took RN-1 and rn-1 for one number.
const corrections_release: List<db.Step> = [
  // Where a number was already stored in several spellings, the first holds it in the index.
  db.step(
    "one_spelling_of_a_number",
    """
      alter table certificate add has_older_twin boolean not null default false;
      update certificate set has_older_twin = true where id in (
        select unnest((array_agg(id order by id))[2:]) from certificate
        group by lower(btrim(number) collate "C"));
      create unique index number_is_issued_once on certificate (lower(btrim(number) collate "C"))
        where not has_older_twin
      """,
  ),
  // The stored rows all passed the check.
  db.step(
    "add_corrections",
    """
      alter table submission
        add corrections jsonb not null default '[]',
        add corrector_id bigint references account,
        add check (status <> 'pending' or corrections = '[]') not valid
      """,
  ),
  database.decision_is_only_corrected,
  database.corrected_by_a_reviewer,
  database.corrected_before_renewal,
  db_rules.drop("decision_is_final"),
]

// This release let administrators extend deadlines, so that hours can be made up.
const extensions_release: List<db.Step> = [
  db.step("index_roles", "alter table account add unique (id, role)"),
  // The stored rows all passed the checks.
  db.step(
    "add_extensions",
    """
      alter table cycle
        add extensions jsonb not null default '[]',
        add extended_until date,
        add extra_hours numeric(7, 2) not null default 0,
        add extender_id bigint,
        add extender_role text not null default 'administrator',
        add check (extended_until - ends_on between 1 and 365) not valid,
        add check (extra_hours between 0 and 100) not valid,
        add check ((extender_id is null) = (extended_until is null)) not valid,
        add check (extender_role = 'administrator') not valid,
        add foreign key (extender_id, extender_role) references account (id, role) not valid
      """,
  ),
  database.cycle_begins_unextended,
  database.extension_is_only_added,
  database.deadline_never_moves_earlier,
  db.step(
    "index_extended_deadlines",
    """
      create index concurrently if not exists open_cycle_by_extended_deadline
      on cycle (coalesce(extended_until, ends_on), id) where renewed_on is null
      """,
  ),
  db.step("drop_deadline_index", "drop index concurrently if exists open_cycle_by_deadline"),
  database.renewal_is_fully_earned,
  db_rules.drop("renewal_is_earned"),
  db.step("add_make_ups", "alter table submission add is_make_up boolean not null default false"),
  database.submission_fits_its_deadline,
  database.make_up_stays_as_sent,
  db_rules.drop("submission_fits_its_cycle"),
]

// This release let administrators delete certificates.
const deletions_release: List<db.Step> = [
  database.cycle_stays_with_its_certificate,
  database.decision_stays_with_its_cycle,
  db_rules.drop("cycle_is_kept"),
  db_rules.drop("decision_is_kept"),
  // A deletion looks for its number's other spellings, which `number_is_issued_once` leaves out.
  db.step(
    "index_spellings",
    """
      create index concurrently if not exists certificate_by_number
      on certificate (lower(btrim(number) collate "C"), id)
      """,
  ),
]

// ## Dropped rules
// None of these is in force. A new database still adds each of them, and then drops it.

// `decision_is_only_corrected` took its place once credits could be corrected.
const dropped_decision_is_final =
  db_rules.on_update("decision_is_final", "submission", "old.status = 'pending'")

// `renewal_is_fully_earned` took its place once cycles could be extended.
const dropped_renewal_is_earned = db_rules.on_update(
  "renewal_is_earned",
  "cycle",
  """
    new.renewed_on is null or new.carried_out = least(
      new.carryover_limit,
      (select coalesce(sum(by_category.counted), 0) from (
        select least(sum(credited_hours), (new.category_caps ->> category)::numeric) as counted
        from submission where cycle_id = new.id and status = 'credited'
        group by category) as by_category)
      - greatest(new.required_hours - new.carried_in, 0))
    """,
)

// `submission_fits_its_deadline` took its place once cycles could be extended.
const dropped_submission_fits_its_cycle = db_rules.on_insert(
  "submission_fits_its_cycle",
  "submission",
  """
    exists (select 1 from cycle where id = new.cycle_id and renewed_on is null
      and new.completed_on between starts_on and ends_on
      and category_caps -> new.category is not null)
    """,
)

// `cycle_stays_with_its_certificate` took its place once certificates could be deleted.
const dropped_cycle_is_kept = db_rules.on_delete("cycle_is_kept", "cycle", "false")

// `decision_stays_with_its_cycle` took its place once certificates could be deleted.
const dropped_decision_is_kept =
  db_rules.on_delete("decision_is_kept", "submission", "old.status = 'pending'")
