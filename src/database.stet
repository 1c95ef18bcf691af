// The tables, and the rules that the database itself keeps, whichever route or program writes.
import server/db
import server/db_rules
import server/idempotency_sql

pub type Migrations {}

// At startup the server runs any of these that it hasn't run before. To change a table, add a step
// at the end, and never edit one that has run.
pub Migrations is db.Schema {
  steps = [
    // Another app has another id, so neither starts on the other's database.
    db.app_id("c425fd603feef1c2"),
    idempotency_sql.create_table,
    db.step(
      "create_account",
      """
        create table account (
          id bigserial primary key,
          name text not null,
          role text not null check (role in ('professional', 'reviewer', 'administrator')),
          token_hash bytea unique);
        insert into account (name, role) values ('Administrator', 'administrator')
        """,
    ),
    db.step(
      "create_program",
      """
        create table program (
          id bigserial primary key,
          name text not null unique,
          cycle_months integer not null check (cycle_months > 0),
          required_hours numeric(7, 2) not null check (required_hours >= 0),
          carryover_limit numeric(7, 2) not null check (carryover_limit >= 0),
          category_caps jsonb not null)
        """,
    ),
    // A cycle repeats its certificate's holder, so that each row says whose it is. The foreign key
    // keeps the two the same.
    db.step(
      "create_certificate_and_cycle",
      """
        create table certificate (
          id bigserial primary key,
          number text not null unique,
          holder_id bigint not null references account,
          program_id bigint not null references program,
          unique (holder_id, id));
        create table cycle (
          id bigserial primary key,
          certificate_id bigint not null,
          holder_id bigint not null,
          number integer not null check (number > 0),
          starts_on date not null,
          ends_on date not null check (ends_on >= starts_on),
          required_hours numeric(7, 2) not null check (required_hours >= 0),
          carryover_limit numeric(7, 2) not null check (carryover_limit >= 0),
          category_caps jsonb not null,
          carried_in numeric(7, 2) not null check (carried_in >= 0),
          renewed_on date,
          carried_out numeric(7, 2) check (carried_out between 0 and carryover_limit),
          check ((renewed_on is null) = (carried_out is null)),
          foreign key (holder_id, certificate_id) references certificate (holder_id, id),
          unique (holder_id, id),
          unique (certificate_id, number));
        create unique index one_open_cycle on cycle (certificate_id) where renewed_on is null
        """,
    ),
    // `course_counts_once` covers all of a professional's cycles and certificates.
    db.step(
      "create_submission",
      """
        create table submission (
          id bigserial primary key,
          cycle_id bigint not null,
          holder_id bigint not null,
          provider text not null,
          course_code text not null,
          course_key bytea not null,
          category text not null,
          hours numeric(7, 2) not null check (hours > 0),
          completed_on date not null,
          submitted_at timestamptz not null default now(),
          status text not null default 'pending' check (status in ('pending', 'credited', 'rejected')),
          foreign key (holder_id, cycle_id) references cycle (holder_id, id));
        create unique index course_counts_once on submission (holder_id, course_key)
          where status <> 'rejected';
        create index submission_by_cycle on submission (cycle_id, id);
        create index submission_by_holder on submission (holder_id, id)
        """,
    ),
    db.step(
      "add_decision",
      """
        alter table submission
          add credited_hours numeric(7, 2) check (credited_hours > 0 and credited_hours <= hours),
          add reviewer_id bigint references account,
          add decided_at timestamptz,
          add note text,
          add check ((status = 'credited') = (credited_hours is not null)),
          add check ((status = 'pending') = (reviewer_id is null)),
          add check ((status = 'pending') = (decided_at is null));
        create index submission_by_status on submission (status, id)
        """,
    ),
    db_rules.on_update("decision_is_final", "submission", "old.status = 'pending'"),
    db_rules.on_delete("decision_is_kept", "submission", "old.status = 'pending'"),
    db_rules.on_insert(
      "submission_fits_its_cycle",
      "submission",
      """
        exists (select 1 from cycle where id = new.cycle_id and renewed_on is null
          and new.completed_on between starts_on and ends_on
          and category_caps -> new.category is not null)
        """,
    ),
    db_rules.on_update(
      "renewal_is_final",
      "cycle",
      "old.renewed_on is null and new.carried_in = old.carried_in",
    ),

    // This checks hours.stet's answer a second way. The difference is negative if the cycle is
    // short, and `carried_out` can't be. `least` ignores the null of a category that has no cap.
    db_rules.on_update(
      "renewal_is_earned",
      "cycle",
      """
        new.renewed_on is null or new.carried_out = least(
          new.carryover_limit,
          (select coalesce(sum(by_category.counted), 0) from (
            select least(sum(credited_hours), (new.category_caps ->> category)::numeric) as counted
            from submission where cycle_id = new.id and status = 'credited'
            group by category) as by_category)
          - greatest(new.required_hours - new.carried_in, 0))
        """,
    ),
    db_rules.on_insert(
      "carried_from_the_last_cycle",
      "cycle",
      """
        new.renewed_on is null and new.carried_in = case when new.number = 1 then 0 else (
          select earlier.carried_out from cycle earlier
          where earlier.certificate_id = new.certificate_id and earlier.number = new.number - 1) end
        """,
    ),
    db.step(
      "index_deadlines",
      "create index open_cycle_by_deadline on cycle (ends_on, id) where renewed_on is null",
    ),
    // The default is for the rows that are already stored, and for a build that's still serving.
    db.step("add_key_version", "alter table submission add key_version integer not null default 1"),

    // With `one_open_cycle`, these give a certificate an unbroken chain of cycles, of which just
    // the last is open. Keep each rule's subqueries to one key, or all its writers take turns.
    db_rules.always(
      "certificate_has_an_open_cycle",
      "certificate",
      "exists (select 1 from cycle where certificate_id = certificate.id and renewed_on is null)",
    ),
    db_rules.on_insert(
      "cycle_follows_the_last",
      "cycle",
      """
        new.number = 1 or new.starts_on = (select earlier.ends_on + 1 from cycle earlier
          where earlier.certificate_id = new.certificate_id and earlier.number = new.number - 1)
        """,
    ),
    db_rules.on_delete("cycle_is_kept", "cycle", "false"),
    db_rules.on_update(
      "cycle_keeps_its_place",
      "cycle",
      """
        (new.id, new.certificate_id, new.holder_id, new.number, new.starts_on, new.ends_on)
          = (old.id, old.certificate_id, old.holder_id, old.number, old.starts_on, old.ends_on)
        """,
    ),
    db_rules.on_update(
      "renewed_once_begun",
      "cycle",
      "new.renewed_on is null or new.renewed_on >= new.starts_on",
    ),
    db_rules.always(
      "renewed_with_none_pending",
      "cycle",
      """
        renewed_on is null
          or not exists (select 1 from submission where cycle_id = cycle.id and status = 'pending')
        """,
    ),

    // A credit is a reviewer's decision on what a professional submitted. Since an account keeps
    // its one role, nobody decides their own.
    db_rules.on_insert("submission_begins_pending", "submission", "new.status = 'pending'"),
    db_rules.on_update(
      "submission_stays_as_sent",
      "submission",
      """
        (new.id, new.cycle_id, new.holder_id, new.provider, new.course_code, new.course_key,
          new.key_version, new.category, new.hours, new.completed_on)
        = (old.id, old.cycle_id, old.holder_id, old.provider, old.course_code, old.course_key,
          old.key_version, old.category, old.hours, old.completed_on)
        """,
    ),
    db_rules.on_update(
      "decided_by_a_reviewer",
      "submission",
      """
        new.status = 'pending'
          or exists (select 1 from account where id = new.reviewer_id and role = 'reviewer')
        """,
    ),
    db_rules.always(
      "held_by_a_professional",
      "certificate",
      "exists (select 1 from account where id = certificate.holder_id and role = 'professional')",
    ),
    db_rules.on_update("role_is_final", "account", "(new.id, new.role) = (old.id, old.role)"),

    // Numbers that differ only in the case of A to Z, or in spaces at their ends, are one number.
    // Where several are already stored, the first holds it in the index, and the rest stay as they
    // are.
    db.step(
      "one_spelling_of_a_number",
      """
        alter table certificate add has_older_twin boolean not null default false;
        update certificate set has_older_twin = true where id in (
          select unnest((array_agg(id order by id))[2:]) from certificate
          group by lower(btrim(number) collate "C"));
        create unique index number_is_issued_once on certificate (lower(btrim(number) collate "C"))
          where not has_older_twin
        """,
    ),

    // A submission keeps its own corrections, oldest first, so one update changes its hours and
    // says why. `corrector_id` repeats the last one's reviewer, since a rule that looked them up
    // from the JSON would make all decisions take turns. The stored rows all pass the check.
    db.step(
      "add_corrections",
      """
        alter table submission
          add corrections jsonb not null default '[]',
          add corrector_id bigint references account,
          add check (status <> 'pending' or corrections = '[]') not valid
        """,
    ),

    // These take the place of `decision_is_final`. A decided submission can only be updated by
    // adding one correction, from the hours that it had to those that it now has. A rejected one
    // had null, which breaks the rule, and so does a correction with no time or note.
    db_rules.on_update(
      "decision_is_only_corrected",
      "submission",
      """
        case when old.status = 'pending' then new.corrections = old.corrections else
          (new.submitted_at, new.reviewer_id, new.decided_at, new.note)
            is not distinct from (old.submitted_at, old.reviewer_id, old.decided_at, old.note)
          and old.credited_hours <> coalesce(new.credited_hours, 0)
          and new.corrections = old.corrections || jsonb_build_object(
            'from', old.credited_hours, 'to', coalesce(new.credited_hours, 0),
            'reviewer_id', new.corrector_id,
            'corrected_at', new.corrections -> -1 ->> 'corrected_at',
            'note', new.corrections -> -1 ->> 'note')
          and new.corrections -> -1 ->> 'corrected_at' <> ''
          and new.corrections -> -1 ->> 'note' <> '' end
        """,
    ),
    db_rules.on_update(
      "corrected_by_a_reviewer",
      "submission",
      """
        old.status = 'pending'
          or exists (select 1 from account where id = new.corrector_id and role = 'reviewer')
        """,
    ),
    db_rules.on_update(
      "corrected_before_renewal",
      "submission",
      """
        old.status = 'pending'
          or exists (select 1 from cycle where id = new.cycle_id and renewed_on is null)
        """,
    ),
    db_rules.drop("decision_is_final"),

    // A cycle keeps its own extensions, oldest first. The other columns repeat the last one's
    // values, for queries and constraints. A foreign key checks the extender's role, since a rule
    // with a subquery would slow every change of rules. The stored rows all pass the checks.
    db.step("index_roles", "alter table account add unique (id, role)"),
    db.step(
      "add_extensions",
      """
        alter table cycle
          add extensions jsonb not null default '[]',
          add extended_until date,
          add extra_hours numeric(7, 2) not null default 0,
          add extender_id bigint,
          add extender_role text not null default 'administrator',
          add check (extended_until - ends_on between 1 and 365) not valid,
          add check (extra_hours between 0 and 100) not valid,
          add check ((extender_id is null) = (extended_until is null)) not valid,
          add check (extender_role = 'administrator') not valid,
          add foreign key (extender_id, extender_role) references account (id, role) not valid
        """,
    ),
    db_rules.on_insert(
      "cycle_begins_unextended",
      "cycle",
      "new.extensions = '[]' and new.extended_until is null and new.extra_hours = 0",
    ),

    // A deadline or extra hours only change along with one more extension that says so.
    db_rules.on_update(
      "extension_is_only_added",
      "cycle",
      """
        case when new.extensions = old.extensions then
          (new.extended_until, new.extra_hours, new.extender_id)
            is not distinct from (old.extended_until, old.extra_hours, old.extender_id)
        else
          new.extensions = old.extensions || jsonb_build_object(
            'until', new.extended_until, 'extra_hours', new.extra_hours,
            'administrator_id', new.extender_id,
            'granted_at', new.extensions -> -1 ->> 'granted_at',
            'note', new.extensions -> -1 ->> 'note')
          and new.extensions -> -1 ->> 'granted_at' <> ''
          and new.extensions -> -1 ->> 'note' <> '' end
        """,
    ),
    db_rules.on_update(
      "deadline_never_moves_earlier",
      "cycle",
      "coalesce(new.extended_until, new.ends_on) >= coalesce(old.extended_until, old.ends_on)",
    ),
    db.step(
      "index_extended_deadlines",
      """
        create index concurrently if not exists open_cycle_by_extended_deadline
        on cycle (coalesce(extended_until, ends_on), id) where renewed_on is null
        """,
    ),
    db.step("drop_deadline_index", "drop index concurrently if exists open_cycle_by_deadline"),

    // This takes the place of `renewal_is_earned`. All counted hours go toward the requirement,
    // with its extra hours, but only those completed by `ends_on` toward the carryover.
    db_rules.on_update(
      "renewal_is_fully_earned",
      "cycle",
      """
        new.renewed_on is null or (
          select coalesce(sum(by_category.counted), 0) + new.carried_in
              >= new.required_hours + new.extra_hours
            and new.carried_out = least(new.carryover_limit, greatest(0,
              coalesce(sum(by_category.on_time), 0)
                - greatest(new.required_hours + new.extra_hours - new.carried_in, 0)))
          from (
            select least(sum(credited_hours), (new.category_caps ->> category)::numeric) as counted,
              least(sum(case when completed_on <= new.ends_on then credited_hours else 0 end),
                (new.category_caps ->> category)::numeric) as on_time
            from submission where cycle_id = new.id and status = 'credited'
            group by category) as by_category)
        """,
    ),
    db_rules.drop("renewal_is_earned"),
    db.step("add_make_ups", "alter table submission add is_make_up boolean not null default false"),

    // This takes the place of `submission_fits_its_cycle`.
    db_rules.on_insert(
      "submission_fits_its_deadline",
      "submission",
      """
        exists (select 1 from cycle where id = new.cycle_id and renewed_on is null
          and new.completed_on between starts_on and coalesce(extended_until, ends_on)
          and new.is_make_up = (new.completed_on > ends_on)
          and category_caps -> new.category is not null)
        """,
    ),
    db_rules.on_update("make_up_stays_as_sent", "submission", "new.is_make_up = old.is_make_up"),
    db_rules.drop("submission_fits_its_cycle"),

    // These take the place of `cycle_is_kept` and `decision_is_kept`. An open cycle or a rejection
    // only goes with its whole certificate, and a renewal or a credit never goes.
    db_rules.on_delete(
      "cycle_stays_with_its_certificate",
      "cycle",
      """
        old.renewed_on is null
          and not exists (select 1 from certificate where id = old.certificate_id)
        """,
    ),
    db_rules.on_delete(
      "decision_stays_with_its_cycle",
      "submission",
      """
        old.status = 'pending'
          or (old.status = 'rejected' and not exists (select 1 from cycle where id = old.cycle_id))
        """,
    ),
    db_rules.drop("cycle_is_kept"),
    db_rules.drop("decision_is_kept"),

    // A deletion looks for its number's other spellings, which `number_is_issued_once` leaves out.
    db.step(
      "index_spellings",
      """
        create index concurrently if not exists certificate_by_number
        on certificate (lower(btrim(number) collate "C"), id)
        """,
    ),
  ]
}
