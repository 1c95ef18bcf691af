// How long requests may take. A route has the limit `request`, unless it's added under one of the
// options below.
import server/http

// Changing a program's current cycles takes seconds, and is undone by any write to one of them that
// commits first. After a few tries it runs alone, and other writes wait for up to this long.
pub const write_pause: Duration = 30s

// A write only spends half of its time waiting, so this lets it outlast that pause.
pub const request: Duration = 2 * write_pause

// This leaves room for the tries that are undone.
pub const for_changing_rules = http.Options { time_limit: 10 * write_pause }

// A list's rows can each have 20 notes. Its largest page is then 24 MB of JSON, which takes about
// all of the default 250 ms to read, and more on a busy machine.
pub const for_listing_notes = http.Options { cpu: 2s }

// Comparing courses may work out thousands of older keys again. The time is the usual one, but when
// a route has a limit of its own, its CPU limit is for each stretch between waits, and not for the
// whole request.
pub const for_comparing_courses = http.Options { time_limit: request }
