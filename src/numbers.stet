// What makes a certificate's number valid, and when it's taken. A certificate's row is what holds
// its number, so those rows are added and removed here.
import error
import sql
import unicode
import server/db { Tx }
import server/row
import ./access { Administrator }
import ./inputs { Name }

// ## Valid numbers

// A stray character would make a number that's taken look free.
pub type Number = Name
  where is_plainly_written(it),
    "may have only visible letters, their accents, digits and printable ASCII"

fn is_plainly_written(number: Str) -> Bool {
  var is_on_letter = false
  for c in number.chars {
    if is_invisible(c) { return false }
    if is_on_letter and unicode.category(c) is :nonspacing_mark | :spacing_mark { continue }
    is_on_letter = unicode.is_letter(c)

    // Unicode counts the Chinese digits as letters, apart from their zero.
    if not (is_on_letter or unicode.is_digit(c) or c is '〇' | ' '..='~') { return false }
  }

  true
}

// The last three are blanks in Egyptian and Khitan, which Unicode counts as letters and a mark.
fn is_invisible(c: Char) -> Bool {
  unicode.is_default_ignorable(c) or c is '\u{13441}' | '\u{13442}' | '\u{16fe4}'
}

// ## Taken numbers
// Spellings that differ only in the case of A to Z, or in spaces at their ends, are one number. The
// unique index `number_is_issued_once` keeps it taken. Older releases could issue it in several
// spellings. The oldest of those twins is in the index, and the rest have `has_older_twin`.

// What a number's spellings have in common. `number_is_issued_once` and `certificate_by_number`
// both index this.
const plain_number: Sql = "lower(btrim(number) collate \"C\")"

// Returns the new certificate's id, or fails if any spelling of its number is taken.
pub fn add_certificate(
  edit tx: Tx,
  admin: Administrator,
  number: Number,
  holder_id: Int,
  program_id: Int,
) -> Int {
  tx.execute_one<Int>("""
    insert into {admin.certificates()} (number, holder_id, program_id)
    values ({number}, {holder_id}, {program_id})
    on conflict do nothing returning id
    """)
    else fail error.conflict("Another certificate has that number.", code: "number_taken")
}

// This frees the number, unless a twin still has it. The oldest twin then has to be in the index,
// or the number could be issued again.
pub fn remove_certificate(edit tx: Tx, admin: Administrator, id: Int) {
  removed = row.required(
    tx.execute_one<Text>(
      "delete from {admin.certificates()} where id = {id} returning {plain_number}"
    )
  )

  tx.execute("""
    update {admin.certificates()} set has_older_twin = false
    where has_older_twin and id = (
      select min(twin.id) from {admin.certificates()} twin where {plain_number} = {removed})
    """)
}
