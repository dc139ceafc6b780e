// Who is told of a change, by email. A notice has no names, times or places, only a link. So a late
// one can't mislead anybody, and a forwarded one gives nothing away.
import json { Json }
import ../share/plan { Part }
import ./funeral { Funeral }

pub table Notice | subject: Str {
  asked          | "A funeral needs your answer"
  reminded       | "A funeral is still waiting for your answer"
  instructed     | "Your instructions for a funeral have changed"
  not_needed     | "You're no longer needed for part of a funeral"
  called_off     | "A funeral that you were asked about is canceled"
  declined       | "A provider has declined"
  all_accepted   | "Every provider has accepted"
  released       | "The funeral's schedule is ready"
  taken_back     | "The funeral's schedule is changing, so please don't share it"
  canceled       | "The funeral's arrangements are canceled"
}

pub Notice is Json { is_saved = true }

// Pairs each notice with the id of the user who gets it. Nobody gets the same one twice.
pub fn between(before: Funeral, after: Funeral) -> List<(Text, Notice)> {
  var due = List<(Text, Notice)>()
  for it in for_providers(before, after) + for_director(before, after) + for_family(before, after) {
    if not due.has(it) { due.push(it) }
  }

  due
}

fn for_providers(before: Funeral, after: Funeral) -> List<(Text, Notice)> {
  is_called_off = after.day.stage is :canceled and before.day.stage is not :canceled
  var due = List<(Text, Notice)>()
  for i, request in after.day.requests {
    id = request.terms.provider_id
    if is_called_off {
      due.push((id, :called_off))
    } else if request.round > before.day.round {
      due.push((id, :asked))
    } else if has_new_instructions(after.day.plan.parts[i], before) {
      due.push((id, :instructed))
    }
  }

  for dropped in after.dropped {
    if not before.dropped.has(dropped) {
      due.push((dropped.request.terms.provider_id, :not_needed))
    }
  }

  due
}

fn has_new_instructions(part: Part, before: Funeral) -> Bool {
  before.day.plan.parts.any(was => was.id == part.id and was.instructions != part.instructions)
}

fn for_director(before: Funeral, after: Funeral) -> List<(Text, Notice)> {
  answered = after.day.requests.filter(request => not before.day.requests.has(request))
  if answered.any(request => request.answer is :declined(_)) {
    return [(after.director_id, :declined)]
  }

  if not answered.is_empty() and after.day.is_ready() {
    return [(after.director_id, :all_accepted)]
  }

  []
}

fn for_family(before: Funeral, after: Funeral) -> List<(Text, Notice)> {
  var due = List<(Text, Notice)>()
  for id in after.family_ids {
    had_schedule = before.day.stage is :released and before.family_ids.has(id)
    match (had_schedule, after.day.stage) {
      (false, :released) => due.push((id, :released))
      (true, :asking) => due.push((id, :taken_back))
      (_, :canceled) if before.day.stage is not :canceled => due.push((id, :canceled))
      else => {}
    }
  }

  due
}
