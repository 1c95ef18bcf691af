// How long requests may take. These have to fit together for new rules to reach a large program.

// Changing a program's current cycles takes seconds, and is undone by any write to one of them that
// commits first. After a few tries it runs alone, and other writes wait for up to this long.
pub const write_pause: Duration = 30s

// A write only spends half of its time waiting.
pub const request: Duration = 2 * write_pause

// This leaves room for the tries that are undone.
pub const rule_change: Duration = 10 * write_pause
