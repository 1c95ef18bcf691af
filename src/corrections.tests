// Tests of correcting a credit.
import keys
import sql
import server/scenarios
import ./access
import ./office { add_person, add_program, first_cycle, refused_by, with_server }

with scenarios
with Keys, keys.KeyChecks = office.test_keys()

// ## The database's own rules

// Returns an update of the first submission that adds a correction, and also sets `more`.
fn correction_by(reviewer_id: Int, from: Int, to: Int, more: Sql = "") -> Sql {
  """
    update submission set credited_hours = nullif({to}::numeric, 0),
      status = case when {to}::numeric = 0 then 'rejected' else 'credited' end,
      corrector_id = {reviewer_id}, corrections = corrections || jsonb_build_object(
        'from', {from}::numeric, 'to', {to}::numeric, 'reviewer_id', {reviewer_id}::bigint,
        'corrected_at', now(), 'note', 'Recounted.') {more}
    where id = 1
    """
}

test "the database changes a credit only with a correction that says so, and keeps each one" {
  with_server(() => {
    (ann, rex, roy) =
      (add_person("ann"), add_person("rex", "reviewer"), add_person("roy", "reviewer"))
    office.earn(ann, rex, first_cycle(ann, add_program()), "A", 5)
    expect refused_by([correction_by(roy.id, 5, 4)]) is none

    for write in [
      correction_by(roy.id, 5, 3),
      correction_by(roy.id, 4, 4),
      correction_by(roy.id, 4, 3, more: ", reviewer_id = {roy.id}"),
      correction_by(roy.id, 4, 3, more: ", decided_at = '2020-01-01'"),
      correction_by(roy.id, 4, 3, more: ", note = 'Changed.'"),
    ] {
      expect refused_by([write]) == "decision_is_only_corrected"
    }

    next = `{"from":4,"to":3,"reviewer_id":4,"corrected_at":"2027-03-01T10:00:00Z","note":"Again."}`
    histories: [Sql] = [
      "corrections",
      "jsonb_build_array({next}::text::jsonb)",
      "jsonb_set(corrections, '\{0,note}', '\"Changed.\"') || {next}::text::jsonb",
      "corrections || ({next}::text::jsonb || '\{\"to\":2}')",
      "corrections || ({next}::text::jsonb - 'note')",
      "corrections || ({next}::text::jsonb || '\{\"note\":null}')",
      "corrections || ({next}::text::jsonb || '\{\"reviewer_id\":3}')",
    ]

    for history in histories {
      expect refused_by(["update submission set credited_hours = 3, corrections = {history}"])
        == "decision_is_only_corrected"
    }

    expect refused_by([
      "update submission set credited_hours = 3, corrections = corrections || {next}::text::jsonb",
    ]) is none
    expect refused_by([correction_by(rex.id, 3, 0)]) is none
    expect refused_by([correction_by(rex.id, 0, 5)]) == "decision_is_only_corrected"

    seen = ann.client.get("/submissions/1")
    expect seen.int_at("corrections.size") == 3 and seen.text_at("corrections.1.note") == "Again."
  })
}

test "the database takes a correction only from a reviewer, of a credit in an open cycle" {
  with_server(() => {
    (ann, rex) = (add_person("ann"), add_person("rex", "reviewer"))
    cycle = first_cycle(ann, add_program(with_rules: office.rules(required: 0)))
    id = office.submit(ann, cycle, "A").int_at("id")
    expect refused_by([
      correction_by(rex.id, 0, 5, more: ", reviewer_id = {rex.id}, decided_at = now()"),
    ]) == "decision_is_only_corrected"

    _ = office.credit(rex, id)
    for other in [ann.id, access.first_administrator_id] {
      expect refused_by([correction_by(other, 5, 4)]) == "corrected_by_a_reviewer"
    }

    _ = office.renew(ann.client, cycle)
    expect refused_by([correction_by(rex.id, 5, 4)]) == "corrected_before_renewal"
  })
}
