// How each of a budget's refusals is told to the caller.
import error
import ./budget { Refusal }

pub fn to_error(refusal: Refusal) -> error.Error {
  match refusal {
    :duplicate_category => error.new(
      422,
      "two categories have the same name, or names that look alike",
      code: "duplicate_category",
    )
    :total_mismatch =>
      error.new(422, "the categories don't add up to the total", code: "total_mismatch")
    :unknown_category => error.new(422, "the award has no such category", code: "unknown_category")
    :same_category => error.new(422, "a transfer needs two categories", code: "same_category")
    :restricted_category =>
      error.new(422, "a restricted category can't receive money", code: "restricted_category")
    :insufficient_funds => error.conflict(
      "that's more than the category has, apart from what's held for pending transfers and cuts",
      code: "insufficient_funds",
    )
    :too_many_transfers =>
      error.conflict("the award has as many transfers as it may", code: "too_many_transfers")
    :transfer_not_pending => error.conflict("the transfer isn't pending", code: "not_pending")
    :amendment_not_pending => error.conflict("the amendment isn't pending", code: "not_pending")
    :mixed_amendment =>
      error.new(422, "an amendment can't both add and cut money", code: "mixed_amendment")
    :total_out_of_range => error.new(
      422,
      "the total has to stay between 0.01 and 999,999,999,999.99",
      code: "total_out_of_range",
    )
    :amendment_pending =>
      error.conflict("the award already has an amendment waiting", code: "amendment_pending")
    :duplicate_reference => error.conflict(
      "an approved amendment has that reference, or one that looks like it",
      code: "duplicate_reference",
    )
    :too_many_categories =>
      error.conflict("the award would have too many categories", code: "too_many_categories")
    :too_many_amendments =>
      error.conflict("the award has as many amendments as it may", code: "too_many_amendments")
    :already_restricted =>
      error.conflict("the category is restricted already", code: "already_restricted")
    :transfer_pending => error.conflict(
      "a pending transfer into that category has to be answered or withdrawn before it's restricted",
      code: "transfer_pending",
    )
    :restriction_pending => error.conflict(
      "a category can't receive money while an amendment that would restrict it is pending",
      code: "restriction_pending",
    )
    :wrong_role => error.forbidden("your role can't do that")

    // An officer can't learn that another's transfer or amendment exists.
    :unknown_transfer | :unknown_amendment | :not_the_officer => error.not_found()
  }
}
