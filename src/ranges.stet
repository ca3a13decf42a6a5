// A length of tunnel that a request names.
import error
import ./units { Chainage }

// This isn't a type's `where`, since routes differ in which of their refusals come before it.
pub fn check_range(from: Chainage, to: Chainage) {
  error.check(from < to, "`from` has to be before `to`", code: "no_length")
}
