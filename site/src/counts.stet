// The limit on the counts that are saved.

// At a part a second, it would take over thirty years to get here.
pub const largest_count = 1_000_000_000

// A count stops at the limit, so that whatever can be read can also be added to and read again.
pub fn counted_on(count: Int, more: Size = 1) -> Int { min(count + more, largest_count) }
