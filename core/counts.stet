// Counts dumps, for a thread, a blocker or a likely owner that lasts from one to the next.

// This is public so that the Reader's claims can name the one panic that it allows here.
pub fn one_more(dumps: Int) -> Int {
  dumps.checked_add(1) else panic("under 2^63 dumps were read")
}
