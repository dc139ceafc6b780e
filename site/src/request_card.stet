// One request, and the buttons that answer it.
import calls
import icons { Icon }
import locale
import widgets/toasts
import ../../share/contact { whom_to_phone }
import ../../share/plan { Note }
import ../../src/funeral { Standing }
import ../../src/requests { OwnRequest }
import ./layout { Field }
import ./wording { KindIcon, NameAndPhone, offer_text, span_text, terms_text }

// It stays the same when the request's time or place changes, so that its card does.
pub fn key_of(request: OwnRequest) -> Text {
  "{request.question.funeral_id} {request.question.terms.part_id}"
}

pub view RequestCard(request: OwnRequest, clash: OwnRequest?) {
  terms = request.question.terms

  <article class="card stack" class.off={request.phase.is_off}>
    <div class="heading">
      <KindIcon kind={request.kind}/>
      <h3>"{request.title} for {request.funeral_name}"</h3>
      <StandingBadge standing={request.standing}/>
    </div>
    <ul class="terms">
      <li><Icon name={icons.calendar}/>{locale.date(terms.date, :full)}</li>
      <li><Icon name={icons.clock}/>{span_text(terms.span)}</li>
      <li><Icon name={icons.map_pin}/>{terms.place}</li>
    </ul>
    if not request.instructions.is_blank() { <p class="instructions">{request.instructions}</p> }
    if request.last_accepted is some(earlier) {
      <p class="alert warning">
        if earlier == terms and request.phase is :unanswered {
          "This was changed after you accepted it, and has been changed back. Please answer again."
        } else {
          <span>
            <span>"This has changed. You had accepted {terms_text(earlier)}."</span>
            " " <strong>"That no longer holds."</strong>
          </span>
        }
      </p>
    }
    if clash is some(other) {
      how = if other.standing is :waiting { "been asked for" } else { "accepted" }
      <p class="alert warning">
        "This overlaps the funeral of {other.funeral_name}, where you've {how} {span_text(other.question.terms.span)}."
      </p>
      if request.standing is :waiting {
        <p class="left-out muted">
          "So it's left out of “Accept all”, but you can accept it by itself."
        </p>
      }
    }
    if request.standing is :declined(reason) and not reason.is_blank() {
      <p class="muted">"You said: “{reason}”"</p>
    }
    if request.offer is some(offer) {
      <p class="offer">
        "You've offered {offer_text(offer)}. If that's taken up, you'll be asked to accept it."
      </p>
    }
    <div class="foot">
      <p class="muted">
        if request.director is some(director) {
          "From " <NameAndPhone contact={director}/>
        } else {
          "Please contact the funeral home with any questions."
        }
      </p>
      if request.phase is :begun {
        <p>
          "This part has begun. If you can't do it, please phone {whom_to_phone(request.director)}."
        </p>
      }
      if request.phase.has_buttons { <Answering request={request}/> }
    </div>
  </article>
}

view StandingBadge(standing: Standing) {
  match standing {
    :waiting => <span class="badge warning">"Not answered"</span>
    :accepted => <span class="badge success">"Accepted, not yet released"</span>
    :confirmed => <span class="badge success">"Confirmed"</span>
    :declined(_) => <span class="badge danger">"Declined"</span>
    :dropped => <span class="badge">"No longer needed"</span>
    :canceled => <span class="badge">"Funeral canceled"</span>
  }
}

// An answer names the time and place that were on the screen, so it can't apply to any others.
view Answering(request: OwnRequest) {
  live decision = calls.deciding_on(request.question)
  live name = "{request.title} for {request.funeral_name}"
  live reason = if request.standing is :declined(given) { Note(given) } else { "" }
  var is_declining = false
  var is_offering = false

  // Someone who has declined already only comes back to the form to offer a time.
  fn open_form() {
    @is_declining = true
    @is_offering = request.standing is :declined(_)
  }

  if @is_declining {
    <form
      on.submit={
        await Server.requests.decline(@decision.seen, form)
        @is_declining = false
      }
    >
      if request.standing is :confirmed {
        <p class="alert danger">
          "The family already has this schedule. Declining takes it back, so please phone {whom_to_phone(request.director)} too."
        </p>
      }
      <Field
        label="Why not, or what would suit you? (optional)"
        name="reason"
        value={@reason}
        autofocus
      />
      <label><input type="checkbox" checked={edit @is_offering}/>"Offer another time"</label>
      if @is_offering { <OfferFields request={request}/> }
      <footer>
        <button type="button" on.click={@is_declining = false}>"Back"</button>
        if request.standing is :declined(_) {
          <button class="primary">"Send"</button>
        } else {
          <button class="danger">"Decline this request"</button>
        }
      </footer>
    </form>
  } else {
    <div class="row">
      if request.standing is not :declined(_) {
        <button aria-label="Decline {@name}" on.click={open_form()}>"Decline"</button>
      } else if request.offer is none {
        <button aria-label="Offer a time to do {@name}" on.click={open_form()}>
          "Offer a time"
        </button>
      } else {
        <button aria-label="Change offer to do {@name}" on.click={open_form()}>
          "Change offer"
        </button>
        <button
          aria-label="Withdraw offer to do {@name}"
          on.click={await Server.requests.decline(@decision.seen, @reason, offer: none)}
        >
          "Withdraw offer"
        </button>
      }
      if request.phase.has_accept {
        <button
          class="primary"
          aria-label="Accept {@name}"
          on.click={
            await Server.requests.accept(@decision.seen)
            toasts.show("Thank you. Your acceptance is saved.", kind: :success)
          }
        >
          if request.offer is none { "Accept" } else { "Accept as asked" }
        </button>
      }
    </div>
  }
}

view OfferFields(request: OwnRequest) {
  <div class="offer-fields">
    <Field
      label="On"
      aria-label="Date that you offer"
      name="offer.date"
      type="date"
      value={request.offer?.date else request.question.terms.date}
      required
    />
    <Field
      label="Beginning at"
      aria-label="Time that you offer"
      name="offer.begins"
      type="time"
      value={request.offer?.begins}
      required
    />
  </div>
  <p class="muted">"It's for the same length and place."</p>
}
