// What a caller is told when the rules refuse their change.
import error
import ./meter
import ./staff_changes

pub fn for_gateway(refusal: meter.Refusal) -> error.Error {
  match refusal {
    :no_balance => error.new(402, "The subscriber has no units left.", code: "{refusal}")
    :session_closed => error.conflict("That session is closed.", code: "{refusal}")
    :report_due =>
      error.conflict("That session holds expired units, and has to report.", code: "{refusal}")
    :usage_went_back => error.conflict("A higher total has been reported.", code: "{refusal}")
  }
}

pub fn for_staff(refusal: staff_changes.Refusal) -> error.Error {
  match refusal {
    :past_expiry => error.bad_request("That expiry has passed.", code: "past_expiry")
    :too_many_buckets =>
      error.conflict("That subscriber has too many live buckets.", code: "too_many_buckets")
    :duplicate_reference =>
      error.conflict("That payment has already been loaded.", code: "duplicate_reference")
    :id_taken => error.conflict("it already exists")
    :unknown_bucket => error.not_found()
    :bucket_closed =>
      error.conflict("That bucket has expired or been withdrawn.", code: "bucket_closed")
    :size_too_small(least) =>
      error.conflict("That bucket has {least} units reserved or used.", code: "size_too_small")
    :too_much_credit =>
      error.conflict("That's more than the session has left to credit.", code: "too_much_credit")
    :expiry_needed => error.conflict(
      "Some of those units have expired, and need a new expiry.",
      code: "expiry_needed",
    )
  }
}

// This is a fault in the stored rows and not in the call, so the caller gets 500.
pub fn mismatched_rows() -> error.Error {
  error.other("a stored session doesn't match its buckets")
}
