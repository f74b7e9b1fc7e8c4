// How each of a budget's refusals is told to the caller.
import error
import ./budget { Refusal }

pub fn to_error(refusal: Refusal) -> error.Error {
  match refusal {
    :duplicate_category => error.new(422, "a category is listed twice", code: "duplicate_category")
    :total_mismatch =>
      error.new(422, "the categories don't add up to the total", code: "total_mismatch")
  }
}
