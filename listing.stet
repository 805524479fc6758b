// Answers listing calls in a buffer that the caller supplies.

pub module

import ./layout
import ./reader

pub type Kind = layout.Kind
pub type Field = layout.Field
pub type Layout = layout.Layout
pub type Value = layout.Value
pub type Reader = reader.Reader
pub type ReadError = reader.ReadError
