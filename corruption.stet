// The one panic that packing and closing up can reach, which proved.stet shows that they never do.

// The checks that depend on what's in the buffer end here. `never panics` can't have a condition,
// but a claim that this isn't called can.
internal fn corrupt() -> never { panic("a call's state doesn't match its buffer") }
