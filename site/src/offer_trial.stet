// Tries a provider's offer on the plan, when a director has come by "Use this time".
import drafts
import form_state
import ../../src/funerals { Booking, Overview }
import ./plan_draft { DaySoFar }
import ./retiming { Retiming }
import ./wording { offer_text }

// The id of the plan's form, and the name that its unsaved edits are kept under.
pub const plan_form = "plan"

// `offer_for` is the id of the part whose offer is to be tried.
pub view OfferTrial(overview: Overview, day: DaySoFar, edit offer_for: Int?, on.retime: Retiming) {
  live is_restoring = drafts.exists(plan_form) and not form_state.is_dirty(plan_form)
  var news: Text? = none

  // The offer goes on top of her unsaved edits, which are put back just after the form appears. One
  // that another tab is using never is, so the wait has a limit.
  task try_offer {
    restart on overview.id, @is_restoring

    await next_draw()
    if @is_restoring { await sleep(1s) }

    // Taking it out of the address keeps a reload from undoing what she does next.
    part_id = @offer_for.take() else return
    booking = overview.bookings.first_where(it => it.part.id == part_id)
    @news = news_of(booking, is_in_plan: day.ids.has(part_id))
    await on.retime(:use_offer(part_id, booking?.offer))
  }

  if @news is some(told) { <p class="alert offer-news" role="status">{told}</p> }
}

fn news_of(booking: Booking?, is_in_plan: Bool) -> Text {
  (some(offering), some(offer)) =
    (booking, booking?.offer) else return "That offer no longer stands, so it hasn't been used."
  if not is_in_plan {
    return "You've removed “{offering.part.title}” from this plan, so its offer hasn't been used."
  }

  "{offering.provider.name} offered {offer_text(offer)}. Nothing changes until you save."
}
