// Keeps a source's failures apart from a call's own errors, when the program is built.
//
// A call passes its source's failure on as it is, and a caller knows a failure only by its type.
// Wrapping it would add a type to every call's failures, even where the source can't fail.

import ./listing { FillError, Source, Value }

// A program that calls this doesn't build if the source can fail with a FillError.
internal fn refuse_fill_errors<S: Source>() { refuse_same_failures<S, WithFillError<S>>() }

// Generic code can't look into a set of failures. But a set has FillError just if adding that
// leaves it the same, and two sets are the same just if their names are.
fn refuse_same_failures<A: Source, B: Source>() { _ = differ<SetOf<A.Failure>, SetOf<B.Failure>> }

// A constant that fails stops the build.
const differ<A: Named, B: Named>: () = refuse_if(A.name == B.name)

fn refuse_if(is_mistakable: Bool) fails Mistakable {
  if is_mistakable { fail Mistakable {} }
}

// std's `Refused` owns memory, which `fill`'s `never allocates` would count even in a constant.
data Mistakable {}

Mistakable is Shown {
  fn text(self) -> LogLine {
    "A source can't fail with FillError, as only a call may. Wrap it in a type of your own."
  }
}

// Only its failures are used.
data WithFillError<S> {}

WithFillError<S: Source> is Source {
  fn entries_from(self, _first_key: u64, _offer: fn(u64, [Value]) -> Bool)
    fails FillError | S.Failure {}
}

// A set of failures can't meet a trait, but a type that has one for its argument can.
data SetOf<Failure> {}

trait Named { const name: Str }

every other type is Named {
  name = Self.facts.full_name
}
