// Who is told of a change, by email. A notice has no names, times or places, only a link. So a
// forwarded one gives nothing away.
import json { Json }
import server/members { Members }
import ../share/plan { Part, Terms }
import ./access
import ./consent
import ./funeral { Funeral }
import ./roles { Role }

pub type Audience = provider | director | family

// `instructed` is for a new title or kind too. Waiting mail is saved under these names.
pub table Notice | audience: Audience | subject: Str {
  asked          | :provider          | "A funeral needs your answer"
  reminded       | :provider          | "A funeral is still waiting for your answer"
  instructed     | :provider          | "The details of your part in a funeral have changed"
  not_needed     | :provider          | "You're no longer needed for part of a funeral"
  called_off     | :provider          | "A funeral that you were asked about is canceled"
  declined       | :director          | "A provider has declined"
  all_accepted   | :director          | "Every provider has accepted"
  released       | :family            | "The funeral's schedule is ready"
  taken_back     | :family            | "The funeral's schedule is changing, so please don't share it"
  canceled       | :family            | "The funeral's arrangements are canceled"
}

pub Notice is Json { is_saved = true }

// A mail can wait for the relay, and be sent after a later one. This is what it says instead if its
// own subject is no longer true, since its reader may still have missed something.
pub const overtaken_subject = "There's been a change to a funeral"

pub fn Notice.is_true_of(self, saved: Funeral, accounts: Members, user_id: Text) -> Bool {
  day = saved.day
  has_part = day.requests.any(request => request.terms.provider_id == user_id)
  match self {
    :asked | :reminded => day.waiting_ids().has(user_id)
    :instructed => has_part and day.stage is not :canceled
    :not_needed => saved.dropped.any(it => it.request.terms.provider_id == user_id)
    :declined => day.stage is :asking and day.requests.any(it => it.answer is :declined(_))
    :all_accepted => day.stage is :released
      or (day.is_ready() and access.parts_without_provider(accounts, day.plan).is_empty())
    :released => day.stage is :released
    :taken_back => day.stage is :asking
    :called_off | :canceled => day.stage is :canceled
  }
}

// Pairs each notice with the id of the user who gets it. Nobody gets the same one twice.
pub fn between(accounts: Members, before: Funeral, after: Funeral) -> List<(Text, Notice)> {
  claim result.all_distinct(it => it)
  claim if passes_rules(before, after) {
    every id: Text { result.has((id, :asked)) == has_new_terms(id, before, after) }
  }

  claim if passes_rules(before, after) {
    every id: Text {
      result.has((id, :not_needed)) == loses_a_part(id, before, after)
    }
  }

  claim if passes_rules(before, after)
      and consent.is_sound(after.day)
      and consent.fits_in_a_day(before.day.plan) {
    every id: Text {
      result.has((id, :instructed)) == has_reworded_part(id, before, after)
    }
  }

  claim tells_of_calling_off(result, before, after)
  claim tells_the_director(result, accounts, before, after)
  claim tells_the_family(result, before, after)

  // Every decline is mailed to someone who can act on it, if the home has anyone who can.
  claim if has_new_decline(before, after)
      and any it in accounts.list().items { can_act(accounts, it.id) } {
    any it in result { it.1 is :declined and can_act(accounts, it.0) }
  }

  // The code knows a part by its id and round, and the claim knows it by its terms.
  prove if passes_rules(before, after)
      and consent.is_sound(after.day)
      and consent.fits_in_a_day(before.day.plan) {
    every i in 0..min(after.day.requests.size, after.day.plan.parts.size) {
      is_reworded(after.day.requests[i].terms, after.day.plan.parts[i], before)
        == (not is_called_off(before, after)
          and after.day.requests[i].round <= before.day.round
          and has_new_details(after.day.plan.parts[i], before))
    }
  }

  // Whoever loses a part wasn't among the dropped before, since they still had it.
  prove if passes_rules(before, after) {
    every earlier in before.day.requests {
      consent.is_needed(after.day, earlier.terms)
        or any it in after.dropped { it.request == earlier and not before.dropped.has(it) }
    }
  }

  each_once(
    for_providers(before, after) + for_director(accounts, before, after) + for_family(before, after)
  )
}

fn each_once(all: [(Text, Notice)]) -> List<(Text, Notice)> {
  claim result.all_distinct(it => it)
  claim every it: (Text, Notice) { result.has(it) == all.has(it) }

  var due = List<(Text, Notice)>()
  for it in all {
    if not due.has(it) { due.push(it) }
  }

  due
}

// `State.rules` and `State.invariants` save no change unless all of this is true.
spec fn passes_rules(before: Funeral, after: Funeral) -> Bool {
  consent.is_sound(before.day)
    and consent.has_no_future_round(before.day)
    and consent.asks_afresh_if_changed(before.day, after.day)
    and (any user_id: Text {
      consent.keeps_answer_if_unchanged(before.day, after.day, user_id)
    })
    and consent.is_frozen_if_canceled(before.day, after.day)
    and consent.drops_nobody_needed(before)
    and consent.drops_nobody_needed(after)
    and consent.forgets_nobody(before, after)
    and consent.drops_as_it_was(before, after)
}

spec fn has_new_terms(id: Str, before: Funeral, after: Funeral) -> Bool {
  any request in after.day.requests {
    request.terms.provider_id == id
      and every earlier in before.day.requests { earlier.terms != request.terms }
  }
}

spec fn has_reworded_part(id: Str, before: Funeral, after: Funeral) -> Bool {
  any i in 0..min(after.day.requests.size, after.day.plan.parts.size) {
    after.day.requests[i].terms.provider_id == id
      and is_reworded(after.day.requests[i].terms, after.day.plan.parts[i], before)
  }
}

// Its terms are as they were, but something else about the part isn't. Its timing and the spaces
// around its place don't count, since they only matter through its terms.
spec fn is_reworded(terms: Terms, part: Part, before: Funeral) -> Bool {
  (requests, parts) = (before.day.requests, before.day.plan.parts)
  any j in 0..min(requests.size, parts.size) {
    requests[j].terms == terms
      and parts[j] != Part { ..part, timing: parts[j].timing, place: parts[j].place }
  }
}

spec fn loses_a_part(id: Str, before: Funeral, after: Funeral) -> Bool {
  any earlier in before.day.requests {
    earlier.terms.provider_id == id and not consent.is_needed(after.day, earlier.terms)
  }
}

// Just those who have been given the schedule hear that it's ready, and no relative is left to
// announce times that no longer hold.
spec fn tells_the_family(due: [(Text, Notice)], before: Funeral, after: Funeral) -> Bool {
  (every id: Text {
    due.has((id, :released)) == (has_schedule(id, after) and not has_schedule(id, before))
  })
    and (every id: Text {
      due.has((id, :taken_back))
        == (after.family_ids.has(id) and has_schedule(id, before) and after.day.stage is :asking)
    })
    and every id: Text {
      due.has((id, :canceled)) == (after.family_ids.has(id) and is_called_off(before, after))
    }
}

spec fn is_called_off(before: Funeral, after: Funeral) -> Bool {
  after.day.stage is :canceled and before.day.stage is not :canceled
}

// No provider is left to turn up to a funeral that's canceled.
spec fn tells_of_calling_off(due: [(Text, Notice)], before: Funeral, after: Funeral) -> Bool {
  every id: Text {
    due.has((id, :called_off))
      == (is_called_off(before, after)
        and any request in after.day.requests { request.terms.provider_id == id })
  }
}

// Whoever acts as its director hears of every decline, and that all have accepted only if they
// have. Nobody else does.
spec fn tells_the_director(
  due: [(Text, Notice)],
  accounts: Members,
  before: Funeral,
  after: Funeral,
) -> Bool {
  (every id: Text {
    due.has((id, :declined)) == (acts_for(accounts, id, after) and has_new_decline(before, after))
  })
    and every id: Text {
      if due.has((id, :all_accepted)) and consent.is_sound(after.day) {
        acts_for(accounts, id, after) and consent.has_all_consent(after.day)
      }
    }
}

spec fn acts_for(accounts: Members, id: Text, saved: Funeral) -> Bool {
  if can_act(accounts, saved.director_id) { return id == saved.director_id }
  can_act(accounts, id) and any it in accounts.list().items { it.id == id }
}

spec fn has_new_decline(before: Funeral, after: Funeral) -> Bool {
  any it in after.day.requests {
    it.answer is :declined(_) and not before.day.requests.has(it)
  }
}

// They can sign in and change a funeral.
spec fn can_act(accounts: Members, id: Str) -> Bool {
  accounts.get(id) is some(it)
    and it.role >= Role.director.rank()
    and not it.disabled
    and not it.invited
}

spec fn has_schedule(id: Text, saved: Funeral) -> Bool {
  saved.day.stage is :released and saved.family_ids.has(id)
}

fn for_providers(before: Funeral, after: Funeral) -> List<(Text, Notice)> {
  claim every it in result { it.1 is :called_off | :asked | :instructed | :not_needed }
  claim every id: Text {
    result.has((id, :asked))
      == ((after.day.stage is not :canceled or before.day.stage is :canceled)
        and any it in after.day.requests {
          it.terms.provider_id == id and it.round > before.day.round
        })
  }

  claim every id: Text {
    result.has((id, :not_needed)) == any it in after.dropped {
      it.request.terms.provider_id == id and not before.dropped.has(it)
    }
  }

  claim every id: Text {
    result.has((id, :instructed))
      == (not is_called_off(before, after)
        and any i in 0..min(after.day.requests.size, after.day.plan.parts.size) {
          after.day.requests[i].terms.provider_id == id
            and after.day.requests[i].round <= before.day.round
            and has_new_details(after.day.plan.parts[i], before)
        })
  }

  claim tells_of_calling_off(result, before, after)

  is_canceled_now = after.day.stage is :canceled and before.day.stage is not :canceled
  var due = List<(Text, Notice)>()
  for i, request in after.day.requests {
    id = request.terms.provider_id
    if is_canceled_now {
      due.push((id, :called_off))
    } else if request.round > before.day.round {
      due.push((id, :asked))
    } else if has_new_details(after.day.plan.parts[i], before) {
      due.push((id, :instructed))
    }
  }

  for dropped in after.dropped {
    if not before.dropped.has(dropped) {
      due.push((dropped.request.terms.provider_id, :not_needed))
    }
  }

  due
}

fn has_new_details(part: Part, before: Funeral) -> Bool {
  before.day.plan.parts.any(was => {
    was.id == part.id
      and (was.title != part.title
        or was.kind != part.kind
        or was.instructions != part.instructions)
  })
}

fn for_director(accounts: Members, before: Funeral, after: Funeral) -> List<(Text, Notice)> {
  claim every it in result { it.1 is :declined | :all_accepted }
  claim tells_the_director(result, accounts, before, after)

  answered = after.day.requests.filter(request => not before.day.requests.has(request))
  notice: Notice = if answered.any(request => request.answer is :declined(_)) {
    :declined
  } else if not answered.is_empty() and after.day.is_ready() {
    :all_accepted
  } else {
    return []
  }

  access.acting_director_ids(accounts, after.director_id).map(id => (copy id, notice))
}

fn for_family(before: Funeral, after: Funeral) -> List<(Text, Notice)> {
  claim every it in result { it.1 is :released | :taken_back | :canceled }
  claim tells_the_family(result, before, after)

  var due = List<(Text, Notice)>()
  for id in after.family_ids {
    had_schedule = before.day.stage is :released and before.family_ids.has(id)
    match (had_schedule, after.day.stage) {
      (false, :released) => due.push((id, :released))
      (true, :asking) => due.push((id, :taken_back))
      (_, :canceled) if before.day.stage is not :canceled => due.push((id, :canceled))
      else => {}
    }
  }

  due
}
