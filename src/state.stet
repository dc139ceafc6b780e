// What the server saves, and the rules that it follows. Rows are held in memory, and each change is
// synced to a log on disk before the reply is sent.
import server/members
import server/private_rows { Private }
import server/saved_state
import server/store
import ../share/contact { Contact }
import ./arrangement { Arrangement }
import ./consent
import ./funeral { Funeral }
import ./history { Entry }
import ./roles { Role }

pub data Profile { contact: Contact }

pub type State {
  // By user id. Show these to others, and not email addresses.
  pub profiles: store.Table<Text, Profile> = store.Table(),

  // By id, which is also the row's owner. Only access.stet can look inside one.
  pub funerals: store.Table<Text, Private<Funeral>, store.InMemory, FuneralIndexes> = store.Table(),

  // Each funeral's history, by its id and then the entry's.
  pub entries: store.Table<(Text, Text), Private<Entry>> = store.Table(),
}

pub State is store.Tables

pub data FuneralIndexes { provider: store.Index<Text>, relative: store.Index<Text> }

pub FuneralIndexes is store.Indexes<Text, Private<Funeral>> {
  fn add_keys(edit self, _id: Text, stored: Private<Funeral>) {
    for id in stored.read_for_index(@relative).family_ids { @relative.add(id) }
    for job in stored.read_for_index(@provider).jobs() {
      @provider.add(job.request.terms.provider_id)
    }
  }
}

pub const database = saved_state.Database<State>.new()

// Users sign in with an email address that they've shown is theirs. Their session is in a cookie.
pub const store_options: saved_state.Options = saved_state.Options {
  members: members.Options {
    token_transport: :cookie,
    names: :confirmed_emails,
    // So that an admin who leaves can be removed by another.
    top_role: Role.admin.rank(),
  },
}

pub State is saved_state.Stored {
  keeps_members = true
  keeps_jobs = true
  staff_role = Role.director.rank()  // The lowest rank for an export that takes `Staff`.

  // These run after every change, and nothing is saved if one is broken.
  fn rules(before: State, after: State, edit tx: saved_state.Tx) {
    State { profiles, funerals, entries } = after
    is_director = tx.role >= Role.director.rank()

    is_own_profile = profiles.all_changes(before.profiles, (id, _, _) => id == tx.user_id)
    tx.guard_rule(
      "only a director sets someone else's contact details",
      is_own_profile or is_director,
    )

    tx.guard_rule("history isn't rewritten", entries.all_old_rows(before.entries, _ => false))

    only_answers = funerals.all_changes(before.funerals, (_, old_row, new_row) => {
      (some(was), some(now)) = (opened(old_row), opened(new_row)) else return false
      consent.is_only_answered(was.day, now.day) and now == Funeral { ..was, day: now.day }
    })

    kept = tx.keeps_rule("only a director arranges a funeral", is_director or only_answers)
    proved require kept

    keep_plan_rules(before, after, edit tx)
    keep_request_rules(before, after, edit tx)
    keep_stage_rules(before, after, edit tx)
    keep_memory_rules(before, after, edit tx)
  }

  // These are also tested on all the saved rows when a new build starts.
  fn invariants(before: State, after: State, edit checks: saved_state.Checks) {
    checks.guard_rule(
      "providers are asked what's planned, and have all accepted what's released",
      all_saved(before, after, is_sound),
    )

    checks.guard_rule(
      "a plan has up to 20 parts, each once, and lies within its date",
      all_saved(before, after, fits_in_a_day),
    )

    checks.guard_rule(
      "a fixed part begins at its time, and every part has its travel time",
      all_saved(before, after, keeps_to_its_times),
    )

    checks.guard_rule(
      "no request is from a future round",
      all_saved(before, after, has_no_future_round),
    )

    checks.guard_rule(
      "nobody is dropped from a part that they still have",
      all_saved(before, after, consent.drops_nobody_needed),
    )
  }
}

// ## The rules of consent
// consent.stet defines them, in the same groups. Each `keeps_rule` is checked as a change is saved,
// and the `proved require` after it has the prover show that no route can break it.

fn keep_plan_rules(before: State, after: State, edit tx: saved_state.Tx) {
  var kept = tx.keeps_rule(
    "no change saves a plan that doesn't fit in a day",
    stays_true(before, after, fits_in_a_day),
  )
  proved require kept

  kept = tx.keeps_rule(
    "no change misses a fixed time or cuts travel short",
    stays_true(before, after, keeps_to_its_times),
  )
  proved require kept

  kept = tx.keeps_rule(
    "a part that's entered again is the same part",
    all_edits(before, after, swaps_no_part_for_its_like),
  )
  proved require kept
}

fn keep_request_rules(before: State, after: State, edit tx: saved_state.Tx) {
  var kept = tx.keeps_rule(
    "a new time or place needs fresh consent",
    all_days(before, after, consent.asks_afresh_if_changed),
  )
  proved require kept

  kept = tx.keeps_rule(
    "any other answer stands until its provider changes it",
    all_days(before, after, (was, now) => consent.keeps_answer_if_unchanged(was, now, tx.user_id)),
  )
  proved require kept

  kept = tx.keeps_rule(
    "no change asks in a future round",
    stays_true(before, after, has_no_future_round),
  )
  proved require kept

  kept =
    tx.keeps_rule("no request is answered without end", stays_true(before, after, has_few_answers))
  proved require kept
}

fn keep_stage_rules(before: State, after: State, edit tx: saved_state.Tx) {
  var kept = tx.keeps_rule(
    "a funeral goes through its stages in order",
    after.funerals.all_changes(before.funerals, (_, was, now) => {
      consent.is_next_stage(opened(was)?.day.stage, opened(now)?.day.stage)
    }),
  )
  proved require kept

  kept = tx.keeps_rule(
    "no change releases a schedule without consent",
    stays_true(before, after, is_sound),
  )
  proved require kept

  kept = tx.keeps_rule(
    "releasing is a step of its own",
    all_days(before, after, consent.releases_on_its_own),
  )
  proved require kept

  kept = tx.keeps_rule(
    "nothing is released while a provider is disabled or gone",
    all_days(
      before,
      after,
      (was, now) => consent.releases_with_nobody_missing(was, now, tx.members),
    ),
  )
  proved require kept

  kept = tx.keeps_rule(
    "a release lasts until a change or a decline",
    all_days(before, after, consent.takes_back_if_changed),
  )
  proved require kept

  kept = tx.keeps_rule(
    "a canceled day doesn't change",
    all_days(before, after, consent.is_frozen_if_canceled),
  )
  proved require kept
}

// What a provider is left with when they lose a part, or it changes.
fn keep_memory_rules(before: State, after: State, edit tx: saved_state.Tx) {
  var kept = tx.keeps_rule(
    "a provider who loses a part can see that",
    all_edits(before, after, consent.forgets_nobody),
  )
  proved require kept

  kept = tx.keeps_rule(
    "a dropped provider's part stays as it was",
    all_edits(before, after, consent.drops_as_it_was),
  )
  proved require kept

  kept = tx.keeps_rule(
    "no change drops a provider who is still needed",
    stays_true(before, after, consent.drops_nobody_needed),
  )
  proved require kept

  kept = tx.keeps_rule(
    "a change keeps what its provider had accepted",
    all_edits(before, after, consent.remembers_acceptances),
  )
  proved require kept
}

// ## Looking at the rows that changed

// The funeral that's saved under an id. Only claims can use this.
pub spec fn State.funeral(self, id: Str) -> Funeral? { opened(@funerals.row(id)) }

fn opened(row: Private<Funeral>?) -> Funeral? {
  stored = try row
  stored.read(private_rows.read_as(stored.owner))
}

// Tests each funeral that was edited, as it was before and after.
fn all_edits(before: State, after: State, holds: fn(Funeral, Funeral) -> Bool) -> Bool {
  after.funerals.all_changes(before.funerals, (_, old_row, new_row) => {
    (some(was), some(now)) = (opened(old_row), opened(new_row)) else return true
    holds(was, now)
  })
}

// The same, for a rule that only needs its day.
fn all_days(before: State, after: State, holds: fn(Arrangement, Arrangement) -> Bool) -> Bool {
  all_edits(before, after, (was, now) => holds(was.day, now.day))
}

// Tests each funeral that was added or edited.
fn all_saved(before: State, after: State, holds: fn(Funeral) -> Bool) -> Bool {
  after.funerals.all_changes(before.funerals, (_, _, row) => {
    holds(opened(row) else return true)
  })
}

// A proof starts from any rows at all, so this is how an invariant is proved.
fn stays_true(before: State, after: State, holds: fn(Funeral) -> Bool) -> Bool {
  after.funerals.all_changes(before.funerals, (_, old_row, new_row) => {
    now = opened(new_row) else return true
    holds(now) or (opened(old_row) is some(was) and not holds(was))
  })
}

fn swaps_no_part_for_its_like(was: Funeral, now: Funeral) -> Bool {
  consent.swaps_no_part_for_its_like(was.day.plan, now.day.plan)
}

fn is_sound(saved: Funeral) -> Bool { consent.is_sound(saved.day) }

fn fits_in_a_day(saved: Funeral) -> Bool { consent.fits_in_a_day(saved.day.plan) }

fn keeps_to_its_times(saved: Funeral) -> Bool { consent.keeps_to_its_times(saved.day.plan) }

fn has_no_future_round(saved: Funeral) -> Bool { consent.has_no_future_round(saved.day) }

fn has_few_answers(saved: Funeral) -> Bool { consent.has_few_answers(saved.day) }
