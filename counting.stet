// The count of bytes moved, and what it means for bytes to have changed.

// Every running count grows here, since this is the one sum that isn't proved to fit. It would take
// 2^63 bytes of copying to overflow it.
pub fn add_moves(edit moved: Int, more: Int) {
  claim moved == old moved + more

  moved += more
}

// How many places hold another byte than they did.
pub spec fn changed_count(now: [u8], was: [u8]) -> Int {
  opaque

  claim result >= 0

  range_list(0, was.size).count(i => now.get(i) != was.get(i))
}

proof fn none_changed(now: [u8], was: [u8]) {
  about changed_count(now, was)
  claim if now.size == was.size { (changed_count(now, was) == 0) == (now == was) }
}

// A place that changed in two steps changed in one of them.
pub proof fn changes_add_up(now: [u8], was: [u8], first: [u8]) {
  require was.size == first.size
  claim changed_count(now, first) <= changed_count(was, first) + changed_count(now, was)
}

// A step that only writes start..end changes no more places than that.
pub proof fn changed_only(now: [u8], was: [u8], first: [u8], start: Int, end: Int) {
  require now.size == was.size == first.size, start <= end
  require every i in 0..was.size { start <= i < end or now[i] == was[i] }
  claim changed_count(now, first) <= changed_count(was, first) + (end - start)

  prove every n in 0..was.size + 1 {
    range_list(0, n).count(i => now.get(i) != was.get(i)) <= max(0, min(n, end) - start)
  }
}
