import json
import keys
import server/scenarios
import ./hours { Hours }
import ./office { add_person, add_program, admin, first_cycle, with_server }
import ./plain_sql { store }

with scenarios
with Keys, keys.KeyChecks = office.test_keys()

test "a credit isn't canceled with one space as its reason" {
  with_server(() => {
    (ann, rex) = (add_person("ann"), add_person("rex", "reviewer"))
    office.earn(ann, rex, first_cycle(ann, add_program()), "A", 5)
    refused = office.correct(rex, 1, 0, " ")
    expect refused.status() == 400 and refused.text_at("field") == "note"
  })
}

type Piece = Int where 0 <= it <= 7
const pieces: List<Text> = [" ", "\t", "\n", "\u{a0}", "\u{2028}", "\u{3000}", "\u{200b}", "Late."]
type Pieces = List<Piece> where it.size <= 4

// Sends the note to each route that takes one, and returns true if they accepted it. They have to
// agree with what a name may be.
fn is_taken_as_a_note(note: Str) -> Bool {
  (ann, rex) = (add_person("ann"), add_person("rex", "reviewer"))
  cycle = first_cycle(ann, add_program())
  office.earn(ann, rex, cycle, "A", 5)
  for code in ["B", "C"] { _ = office.submit(ann, cycle, code) }
  named = json.object().put("name", note).put("role", "reviewer").finish()
  is_a_name = admin().post("/accounts", named).status() == 201

  for (client, path, action, body, shown_at) in [
    (rex.client, "/submissions/1", "correct", json.object().put("hours", 0), "corrections.0.note"),
    (rex.client, "/submissions/2", "credit", json.object(), "note"),
    (rex.client, "/submissions/3", "reject", json.object(), "note"),
    (admin(), "/cycles/1", "extend", json.object().put("until", "2028-01-31"), "extensions.0.note"),
  ] {
    before = client.get(path).body
    reply = client.post("{path}/{action}", body.put("note", note).finish())
    if is_a_name {
      expect reply.status() == 200 and client.get(path).text_at(shown_at) == note
    } else {
      expect reply.status() == 400 and reply.text_at("field") == "note"
      expect client.get(path).body == before
    }
  }

  is_a_name
}

test "no route takes a blank note, and any other is shown as typed" {
  note = each(" ", "\t\n", " Late. ")
  with_server(() => { expect is_taken_as_a_note(note) == (note == " Late. ") })
}

test "a note is blank just when a name would be" (drawn: Pieces) {
  with_server(() => {
    _ = is_taken_as_a_note(drawn.map(piece => pieces[piece]).join(""))
  })
}

test "blank notes that are stored are still shown" {
  with_server(() => {
    (ann, rex) = (add_person("ann"), add_person("rex", "reviewer"))
    _ = office.submit(ann, first_cycle(ann, add_program()), "A")
    store([
      """
        update submission
        set status = 'credited', credited_hours = 5, reviewer_id = {rex.id}, decided_at = now(), note = ' '
        """,
      """
        update submission set credited_hours = 4, corrector_id = reviewer_id,
          corrections = corrections || jsonb_build_object(
            'from', 5, 'to', 4, 'reviewer_id', reviewer_id, 'corrected_at', now(), 'note', ' ')
        """,
      """
        update cycle set extended_until = '2028-01-31', extender_id = 1,
          extensions = extensions || jsonb_build_object('until', '2028-01-31', 'extra_hours', 0,
            'administrator_id', 1, 'granted_at', now(), 'note', ' ')
        """,
    ])

    corrected = office.correct(rex, 1, 3)
    expect corrected.text_at("note") == " " and corrected.text_at("corrections.0.note") == " "
    expect office.extend(1, "2028-02-01").text_at("extensions.0.note") == " "
  })
}

test "extra hours that are out of range are refused with their own limit" {
  with_server(() => {
    cycle = first_cycle(add_person("ann"), add_program())
    amounts: [Hours] = [-1, 100.01, 10_001]
    for amount in amounts {
      refused = office.extend(cycle, "2028-01-31", amount)
      expect refused.status() == 400 and refused.text_at("field") == "extra_hours"
      expect refused.text_at("error") == "extra_hours: must be 0 to 100"
    }
  })
}

test "each amount's refusal gives the least and the most that it really takes" {
  with_server(() => {
    (ann, rex) = (add_person("ann").client, add_person("rex", "reviewer").client)
    for (client, path, field, body) in [
      (admin(), "/cycles/1/extend", "extra_hours", `{"extra_hours":N}`),
      (ann, "/cycles/1/submissions", "hours", `{"hours":N}`),
      (rex, "/submissions/1/credit", "hours", `{"hours":N}`),
      (rex, "/submissions/1/correct", "hours", `{"hours":N}`),
      (admin(), "/programs", "required_hours", `{"rules":{"required_hours":N}}`),
      (admin(), "/programs", "carryover_limit", `{"rules":{"carryover_limit":N}}`),
      (admin(), "/programs", "live", `{"rules":{"category_caps":{"live":N}}}`),
    ] {
      message = client.post(path, body.replace("N", "-1")).text_at("error")
      limits = message.words().filter_map(word => json.try_decode<Hours>(word))
      [least, most] = limits else panic("the message gives a range")
      for amount in [least - 0.01, least, most, most + 0.01] {
        reply = client.post(path, body.replace("N", "{amount}"))
        is_taken = not reply.text_at("error").contains("{field}: must")
        expect (path, amount, is_taken) == (path, amount, least <= amount <= most)
      }
    }
  })
}
