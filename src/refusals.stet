// An error that std has no function for.
import error

// The 400 that `error.check_field` fails with, for a field whose fault isn't a missing value.
pub fn bad_field(field: Str, message: Literal) -> error.Error {
  refusal = error.new_with_cause(400, "{message}", :invalid)
  error.with_log_tag(error.with_field(refusal, field), "unfit")
}
