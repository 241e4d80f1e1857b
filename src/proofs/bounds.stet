// No list in a running program is longer than this. A proof's lists have no limit, so one that's
// handed to the program's own code, or whose size goes into one of its types, has to be given it.
pub const max_list_size = 1 << 48
