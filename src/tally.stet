// Counts lines, pages, keys, bytes and races. Overflowing after 2^63 of them is the one panic that
// the commands' claims allow.
pub fn add_one(edit count: Int) { count += 1 }
pub fn add(edit count: Int, more: Size) { count += more }
