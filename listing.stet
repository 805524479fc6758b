// Answers listing calls in a buffer that the caller supplies.

pub module

import ./layout

pub type Kind = layout.Kind
pub type Field = layout.Field
pub type Layout = layout.Layout
