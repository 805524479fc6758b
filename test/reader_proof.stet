// Proves that nothing in reader.stet can panic, including whatever is added later.
//
// The `must` line is here because importers don't get this folder. In reader.stet, it would have
// `stet add` try the whole package's proofs, for a source that they can't cover.

pub module

must not panic

import ../layout
import ../reader

// A method that takes a closure is covered only if its type is exported.
pub type Kind = layout.Kind
pub type Field = layout.Field
pub type Layout = layout.Layout
pub type Value = layout.Value
pub type Items = layout.Items
pub type Reader = reader.Reader
pub type ReadError = reader.ReadError
