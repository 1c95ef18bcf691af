-- The tables as they are today. database.stet has the rules that a constraint can't state.
--
-- The server never runs this file, and migrations.stet is what makes the tables. A test in
-- database.tests checks that the two agree, so bring this up to date when you add a step there.
-- It leaves out the library's own tables: acted_once, and those whose names begin with st_.

-- Account 1 is the first administrator, whose token is the ADMIN_TOKEN setting.
create table account (
  id bigserial primary key,
  name text not null,
  role text not null check (role in ('professional', 'reviewer', 'administrator')),
  token_hash bytea unique,
  unique (id, role));

create table program (
  id bigserial primary key,
  name text not null unique,
  cycle_months integer not null check (cycle_months > 0),
  required_hours numeric(7, 2) not null check (required_hours >= 0),
  carryover_limit numeric(7, 2) not null check (carryover_limit >= 0),
  category_caps jsonb not null);

-- numbers.stet explains twins, and these two indexes.
create table certificate (
  id bigserial primary key,
  number text not null unique,
  has_older_twin boolean not null default false,
  holder_id bigint not null references account,
  program_id bigint not null references program,
  unique (holder_id, id));

create unique index number_is_issued_once on certificate (lower(btrim(number) collate "C"))
  where not has_older_twin;
create index certificate_by_number on certificate (lower(btrim(number) collate "C"), id);

-- A cycle repeats its certificate's holder, so that each row says whose it is. The foreign key
-- keeps the two the same. A submission does that too.
create table cycle (
  id bigserial primary key,
  certificate_id bigint not null,
  holder_id bigint not null,
  number integer not null check (number > 0),
  starts_on date not null,
  ends_on date not null check (ends_on >= starts_on),
  carried_in numeric(7, 2) not null check (carried_in >= 0),
  foreign key (holder_id, certificate_id) references certificate (holder_id, id),
  unique (holder_id, id),
  unique (certificate_id, number),

  -- Its own copy of the program's rules.
  required_hours numeric(7, 2) not null check (required_hours >= 0),
  carryover_limit numeric(7, 2) not null check (carryover_limit >= 0),
  category_caps jsonb not null,

  -- Its extensions, oldest first. The other columns repeat the last one's values, for queries and
  -- constraints. A foreign key checks the extender's role, since a rule with a subquery would slow
  -- every change of rules.
  extensions jsonb not null default '[]',
  extended_until date check (extended_until - ends_on between 1 and 365),
  extra_hours numeric(7, 2) not null default 0 check (extra_hours between 0 and 100),
  extender_id bigint check ((extender_id is null) = (extended_until is null)),
  extender_role text not null default 'administrator' check (extender_role = 'administrator'),
  foreign key (extender_id, extender_role) references account (id, role),

  -- Its renewal.
  renewed_on date,
  carried_out numeric(7, 2) check (carried_out between 0 and carryover_limit),
  check ((renewed_on is null) = (carried_out is null)));

create unique index one_open_cycle on cycle (certificate_id) where renewed_on is null;
create index open_cycle_by_extended_deadline on cycle (coalesce(extended_until, ends_on), id)
  where renewed_on is null;

create table submission (
  id bigserial primary key,
  cycle_id bigint not null,
  holder_id bigint not null,
  provider text not null,
  course_code text not null,
  category text not null,
  hours numeric(7, 2) not null check (hours > 0),
  completed_on date not null,
  is_make_up boolean not null default false,
  submitted_at timestamptz not null default now(),
  foreign key (holder_id, cycle_id) references cycle (holder_id, id),

  -- courses.stet explains these, and what `course_counts_once` covers.
  course_key bytea not null,
  key_version integer not null default 1,

  -- Its decision.
  status text not null default 'pending' check (status in ('pending', 'credited', 'rejected')),
  credited_hours numeric(7, 2) check (credited_hours > 0 and credited_hours <= hours),
  reviewer_id bigint references account,
  decided_at timestamptz,
  note text,
  check ((status = 'credited') = (credited_hours is not null)),
  check ((status = 'pending') = (reviewer_id is null)),
  check ((status = 'pending') = (decided_at is null)),

  -- Its corrections, oldest first, so one update changes its hours and says why. `corrector_id`
  -- repeats the last one's reviewer, since a rule that looked them up from the JSON would make all
  -- decisions take turns.
  corrections jsonb not null default '[]' check (status <> 'pending' or corrections = '[]'),
  corrector_id bigint references account);

create unique index course_counts_once on submission (holder_id, course_key)
  where status <> 'rejected';
create index submission_by_cycle on submission (cycle_id, id);
create index submission_by_holder on submission (holder_id, id);
create index submission_by_status on submission (status, id);
