// Why a shopping list can't be made, and what the estimator is told.
import error
import ./takeoff

// plan.stet's `is_true_of` says when each of these may be given.
pub type Reason = no_product | too_many_mixes | too_costly

// `at` is the position of the takeoff's line that's named.
pub data Unplanned { at: Size, reason: Reason }

pub fn Unplanned.error(self) -> error.Error { takeoff.about_line(@at, error_for(@reason)) }

fn error_for(reason: Reason) -> error.Error {
  match reason {
    :no_product =>
      error.new(422, "the catalog has no packs of this material in this unit", code: "no_product")
    :too_many_mixes => error.new(
      422,
      "this material has too many mixes to find the cheapest",
      code: "too_many_mixes",
    )
    :too_costly => error.new(422, "with this material, the total is too large", code: "too_costly")
  }
}
