// Where a provider's request stands at a given moment. The page decides none of this for itself.
import zone { LocalTime }
import ./funeral { Job }

// In the order that the provider's screen has them.
pub type Pile = to_answer | called_off | answered | past

// A card that `is_off` is struck through.
pub table Phase | pile: Pile  | has_buttons: Bool | has_accept: Bool | is_off: Bool {
  unanswered    | :to_answer  | true              | true             | false
  declined      | :answered   | true              | true             | false
  accepted      | :answered   | true              | false            | false
  begun         | :answered   | false             | false            | false
  called_off    | :called_off | false             | false            | true
  past          | :past       | false             | false            | false
  past_and_off  | :past       | false             | false            | true
}

// A request can be answered until its own day has passed. But if it's an unanswered change, it's
// only past once the day that its provider had accepted has too, and is called off in between.
pub fn Phase.of(job: Job, now: LocalTime) -> Phase {
  has_day_passed = job.request.terms.date < now.date
  is_keeping_a_day = job.request.replaced_acceptance() is some(kept) and kept.date >= now.date
  if has_day_passed and not is_keeping_a_day {
    return if job.standing is :dropped | :canceled { :past_and_off } else { :past }
  }

  match job.standing {
    :dropped | :canceled => :called_off
    :waiting => if has_day_passed { :called_off } else { :unanswered }
    :declined(_) => :declined
    :accepted | :confirmed => if job.request.is_binding(now) { :begun } else { :accepted }
  }
}
