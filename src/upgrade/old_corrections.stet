// The rules for a correction that an earlier version of this program filed as wording, since it
// didn't recognize its price or its figure.
part of corrections

pub fn Correction.upgrade_to_price(edit self, product: Product, round: Int) {
  @hides_price = true
  if @is_old_price_pending(@status, product) { @set_status(:partial, round) }
}

// A hidden price has no place in the other editions, so they have to have all the same prices.
fn Correction.is_old_price_pending(self, status: Status, product: Product) -> Bool {
  @hides_price and status.stage is :closed and product.editions_differ()
}

// An old correction of wording gives way to one of its figure. That can't watch for its errors, so
// it goes on doing so itself.
pub fn Correction.supersede_old_wording(edit self, edit product: Product, round: Int) {
  if @status.stage is not :closed { return }
  product.edition(@request.language).watch_old_wording(@number)
  @set_status(:superseded, round)
}
