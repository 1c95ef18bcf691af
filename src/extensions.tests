// Tests of extending a deadline.
import keys
import sql
import server/scenarios
import ./access { first_administrator_id }
import ./office { add_person, add_program, admin, first_cycle, refused_by, with_server }

with scenarios
with Keys, keys.KeyChecks = office.test_keys()

test "a cycle with no extension has its last day as its deadline, wherever it's shown" {
  with_server(() => {
    ann = add_person("ann")
    cycle = first_cycle(ann, add_program(with_rules: office.rules(required: 0)))
    shown = ann.client.get("/cycles/{cycle}")
    expect shown.text_at("deadline") == "2027-12-31" and shown.json_at("extensions") == "[]"
    expect shown.json_at("renewed_on") == "null"
    expect ann.client.get("/cycles").json_at("items.0") == shown.body

    renewal = office.renew(ann.client, cycle)
    expect renewal.json_at("renewed") == ann.client.get("/cycles/{cycle}").body
    expect renewal.text_at("next.deadline") == "2028-12-31"
  })
}

// ## The database's own rules

const check_violation: Str = "23514"
const foreign_key_violation: Str = "23503"

// Returns an update of the first cycle that adds an extension, and also sets `more`.
fn extension_by(account_id: Int, until: Str, extra_hours: Int = 0, more: Sql = "") -> Sql {
  """
    update cycle set extended_until = {until}::text::date, extra_hours = {extra_hours},
      extender_id = {account_id}, extensions = extensions || jsonb_build_object(
        'until', {until}::text, 'extra_hours', {extra_hours}::numeric,
        'administrator_id', {account_id}::bigint, 'granted_at', now(), 'note', 'Ill.') {more}
    where id = 1
    """
}

test "the database moves a deadline only with an extension that says so, and keeps each one" {
  with_server(() => {
    ann = add_person("ann")
    cycle = first_cycle(ann, add_program())
    expect refused_by([extension_by(first_administrator_id, "2028-02-01", 3)]) is none

    changes: [Sql] = [
      "extended_until = '2028-03-01'",
      "extra_hours = 0",
      "extensions = '[]'",
      "extensions = jsonb_set(extensions, '\{0,note}', '\"Changed.\"')",
    ]

    for change in changes {
      expect refused_by(["update cycle set {change}"]) == "extension_is_only_added"
    }

    next = `{"until":"2028-03-01","extra_hours":3,"administrator_id":1,"granted_at":"2027-03-01T10:00:00Z","note":"Again."}`
    histories: [Sql] = [
      "jsonb_build_array({next}::text::jsonb)",
      "extensions || ({next}::text::jsonb || '\{\"until\":\"2028-03-02\"}')",
      "extensions || ({next}::text::jsonb || '\{\"extra_hours\":0}')",
      "extensions || ({next}::text::jsonb || '\{\"administrator_id\":2}')",
      "extensions || ({next}::text::jsonb || '\{\"note\":null}')",
      "extensions || ({next}::text::jsonb - 'granted_at')",
    ]

    move: Sql = "update cycle set extended_until = '2028-03-01'"
    for history in histories {
      expect refused_by(["{move}, extensions = {history}"]) == "extension_is_only_added"
    }

    expect refused_by(["{move}, extensions = extensions || {next}::text::jsonb"]) is none
    expect refused_by([extension_by(first_administrator_id, "2028-02-29")])
      == "deadline_never_moves_earlier"

    seen = ann.client.get("/cycles/{cycle}")
    expect seen.text_at("deadline") == "2028-03-01" and seen.text_at("ends_on") == "2027-12-31"
    expect seen.int_at("extensions.size") == 2 and seen.text_at("extensions.1.note") == "Again."
  })
}

test "the database takes an extension only from an administrator, within limits, in an open cycle" {
  with_server(() => {
    (ann, rex) = (add_person("ann"), add_person("rex", "reviewer"))
    cycle = first_cycle(ann, add_program(with_rules: office.rules(required: 0)))
    for other in [ann, rex] {
      expect refused_by([extension_by(other.id, "2028-02-01")]) == foreign_key_violation
    }

    for write in [
      extension_by(rex.id, "2028-02-01", more: ", extender_role = 'reviewer'"),
      extension_by(first_administrator_id, "2027-12-31"),
      extension_by(first_administrator_id, "2028-12-31"),
      extension_by(first_administrator_id, "2028-02-01", 101),
      extension_by(first_administrator_id, "2028-02-01", -1),
    ] {
      expect refused_by([write]) == check_violation
    }

    expect refused_by([
      "insert into certificate (number, holder_id, program_id) values ('N-2', 2, 1)",
      """
        insert into cycle (certificate_id, holder_id, number, starts_on, ends_on, required_hours,
          carryover_limit, category_caps, carried_in, extended_until, extender_id)
        values (2, 2, 1, '2027-01-01', '2027-12-31', 30, 10, '\{}', 0, '2028-02-01', 1)
        """,
    ]) == "cycle_begins_unextended"

    _ = office.renew(admin(), cycle)
    expect refused_by([extension_by(first_administrator_id, "2028-02-01")]) == "renewal_is_final"
  })
}
