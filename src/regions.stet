// When two spellings name the same region.
import unicode

// Every match follows from this, so an appeal keeps the one that it began with. To change the rule,
// add a case, and leave these as they are.
pub type Comparison =
  | ascii_case    // Only the case of A to Z is ignored.
  | any_spelling  // So are any letter's case, space at the ends, and how an accent is encoded.

// Returns a text that's the same for just the spellings of one region.
pub fn Comparison.key(self, region: Str) -> Text {
  claim @is_key(result, region)

  match self {
    :ascii_case => region.lower_ascii()
    :any_spelling => unicode.name_key(region)
  }
}

pub spec fn Comparison.is_same(self, first: Str, second: Str) -> Bool {
  match self {
    :ascii_case => first.equals_no_case_ascii(second)
    :any_spelling => unicode.name_key(first) == unicode.name_key(second)
  }
}

pub spec fn Comparison.is_key(self, key: Str, region: Str) -> Bool {
  match self {
    :ascii_case => key == region.lower_ascii()
    :any_spelling => key == unicode.name_key(region)
  }
}

test "an earlier appeal ignores the case of A to Z, and nothing else" {
  (given, is_same) =
    each(("müNCHEN", true), ("MÜNCHEN", false), ("München ", false), ("Mu\u{308}nchen", false))
  expect (Comparison.ascii_case.key(given) == Comparison.ascii_case.key("München")) == is_same
}
