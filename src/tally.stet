// Counts one more line, page or race. Overflowing after 2^63 of them is the one panic that the
// claims on get, lookup and scan allow.
pub fn add_one(edit count: Int) { count += 1 }
