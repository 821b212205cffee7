// Every reason for which the library refuses a call.

// A case holds nothing, so C gets a single byte and has nothing to free.
pub table Problem | reason: Str {
  bad_table_axis  | "a table's axes need finite numbers from 0 up, in rising order"
  bad_table_size  | "a table needs one value for each Reynolds number and spin ratio"
  bad_table_value | "a table's values have to be finite, and drag can't be negative"
}

// Says what's wrong, in English. The text is a constant, so it's never freed.
export fn Problem.message(self) -> Str { @reason }

Problem is Shown {
  fn text(self) -> Text { @reason }
}
