// The most bytes that Stet lets a slice have at run time. A layout may be larger, up to
// model.max_size, but no caller can pass such a record. A proof's lists have no limit, so a spec
// function has to state this one before it gives a record to running code, as those for hashes do.
pub const max_slice_size = 1 << 48
