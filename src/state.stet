// What the server saves, and the rules that it follows. Rows are held in memory, and each change is
// synced to a log on disk before the reply is sent.
import server/members
import server/private_rows { Private }
import server/saved_state
import server/store
import ../share/contact { Contact }
import ./consent
import ./funeral { Funeral }
import ./history { Entry }
import ./roles { Role }

pub data Profile { contact: Contact }

pub type State {
  // By user id. Show these to others, and not email addresses.
  pub profiles: store.Table<Text, Profile> = store.Table(),

  // By id, which is also the row's owner. Only access.stet can look inside one.
  pub funerals: store.Table<Text, Private<Funeral>, store.InMemory, FuneralIndexes> = store.Table(),

  // Each funeral's history, by its id and then the entry's.
  pub entries: store.Table<(Text, Text), Private<Entry>> = store.Table(),
}

pub State is store.Tables

pub data FuneralIndexes { provider: store.Index<Text>, relative: store.Index<Text> }

pub FuneralIndexes is store.Indexes<Text, Private<Funeral>> {
  fn add_keys(edit self, _id: Text, stored: Private<Funeral>) {
    for id in stored.read_for_index(@relative).family_ids { @relative.add(id) }
    for job in stored.read_for_index(@provider).jobs() {
      @provider.add(job.request.terms.provider_id)
    }
  }
}

pub const database = saved_state.Database<State>.new()

// Users sign in with an email address that they've shown is theirs. Their session is in a cookie.
pub const store_options: saved_state.Options = saved_state.Options {
  members: members.Options {
    token_transport: :cookie,
    names: :confirmed_emails,
    // So that an admin who leaves can be removed by another.
    top_role: Role.admin.rank(),
  },
}

pub State is saved_state.Stored {
  keeps_members = true
  keeps_jobs = true
  staff_role = Role.director.rank()  // The lowest rank for an export that takes `Staff`.

  // These run after every change, and nothing is saved if one is broken.
  fn rules(before: State, after: State, edit tx: saved_state.Tx) {
    State { profiles, funerals, entries } = after
    is_director = tx.role >= Role.director.rank()

    is_own_profile = profiles.all_changes(before.profiles, (id, _, _) => id == tx.user_id)
    tx.guard_rule(
      "only a director sets someone else's contact details",
      is_own_profile or is_director,
    )

    tx.guard_rule("history isn't rewritten", entries.all_old_rows(before.entries, _ => false))

    asks_afresh =
      all_edits(before, after, (was, now) => consent.asks_afresh_if_changed(was.day, now.day))

    kept_asks_afresh = tx.keeps_rule("a new time or place needs fresh consent", asks_afresh)
    proved require kept_asks_afresh

    answers_stand = all_edits(
      before,
      after,
      (was, now) => consent.keeps_answer_if_unchanged(was.day, now.day, tx.user_id),
    )

    kept_answers_stand =
      tx.keeps_rule("any other answer stands until its provider changes it", answers_stand)
    proved require kept_answers_stand

    same_parts = all_edits(
      before,
      after,
      (was, now) => consent.swaps_no_part_for_its_like(was.day.plan, now.day.plan),
    )

    kept_same_parts = tx.keeps_rule("a part that's entered again is the same part", same_parts)
    proved require kept_same_parts

    only_answers = funerals.all_changes(before.funerals, (_, old_row, new_row) => {
      (some(was), some(now)) = (opened(old_row), opened(new_row)) else return false
      consent.is_only_answered(was.day, now.day) and now == Funeral { ..was, day: now.day }
    })

    kept_directors_arrange =
      tx.keeps_rule("only a director arranges a funeral", is_director or only_answers)
    proved require kept_directors_arrange

    in_order = funerals.all_changes(before.funerals, (_, old_row, new_row) => {
      consent.is_next_stage(opened(old_row)?.day.stage, opened(new_row)?.day.stage)
    })

    kept_in_order = tx.keeps_rule("a funeral goes through its stages in order", in_order)
    proved require kept_in_order

    own_step = all_edits(before, after, (was, now) => consent.releases_on_its_own(was.day, now.day))

    kept_own_step = tx.keeps_rule("releasing is a step of its own", own_step)
    proved require kept_own_step

    nobody_missing = all_edits(
      before,
      after,
      (was, now) => consent.releases_with_nobody_missing(was.day, now.day, tx.members),
    )

    kept_nobody_missing =
      tx.keeps_rule("nothing is released while a provider is disabled or gone", nobody_missing)
    proved require kept_nobody_missing

    taken_back =
      all_edits(before, after, (was, now) => consent.takes_back_if_changed(was.day, now.day))

    kept_taken_back = tx.keeps_rule("a release lasts until a change or a decline", taken_back)
    proved require kept_taken_back

    frozen = all_edits(before, after, (was, now) => consent.is_frozen_if_canceled(was.day, now.day))

    kept_frozen = tx.keeps_rule("a canceled day doesn't change", frozen)
    proved require kept_frozen

    stays_sound = stays_true(before, after, is_sound)

    kept_sound = tx.keeps_rule("no change releases a schedule without consent", stays_sound)
    proved require kept_sound

    still_fits = stays_true(before, after, fits_in_a_day)

    kept_fit = tx.keeps_rule("no change saves a plan that doesn't fit in a day", still_fits)
    proved require kept_fit

    on_time = stays_true(before, after, keeps_to_its_times)
    kept_on_time = tx.keeps_rule("no change misses a fixed time or cuts travel short", on_time)
    proved require kept_on_time

    rounds_begun = stays_true(before, after, has_no_future_round)
    kept_rounds_begun = tx.keeps_rule("no change asks in a future round", rounds_begun)
    proved require kept_rounds_begun

    few_answers = stays_true(before, after, has_few_answers)
    kept_few_answers = tx.keeps_rule("no request is answered without end", few_answers)
    proved require kept_few_answers

    none_forgotten = all_edits(before, after, consent.forgets_nobody)
    kept_none_forgotten = tx.keeps_rule("a provider who loses a part can see that", none_forgotten)
    proved require kept_none_forgotten

    as_it_was = all_edits(before, after, consent.drops_as_it_was)
    kept_as_it_was = tx.keeps_rule("a dropped provider's part stays as it was", as_it_was)
    proved require kept_as_it_was

    none_needed = stays_true(before, after, consent.drops_nobody_needed)
    kept_none_needed = tx.keeps_rule("no change drops a provider who is still needed", none_needed)
    proved require kept_none_needed

    remembered = all_edits(before, after, consent.remembers_acceptances)
    kept_remembered = tx.keeps_rule("a change keeps what its provider had accepted", remembered)
    proved require kept_remembered
  }

  // These are also tested on all the saved rows when a new build starts.
  fn invariants(before: State, after: State, edit checks: saved_state.Checks) {
    checks.guard_rule(
      "providers are asked what's planned, and have all accepted what's released",
      all_saved(before, after, is_sound),
    )

    checks.guard_rule(
      "a plan has up to 20 parts, each once, and lies within its date",
      all_saved(before, after, fits_in_a_day),
    )

    checks.guard_rule(
      "a fixed part begins at its time, and every part has its travel time",
      all_saved(before, after, keeps_to_its_times),
    )

    checks.guard_rule(
      "no request is from a future round",
      all_saved(before, after, has_no_future_round),
    )

    checks.guard_rule(
      "nobody is dropped from a part that they still have",
      all_saved(before, after, consent.drops_nobody_needed),
    )
  }
}

// The funeral that's saved under an id. Only claims can use this.
pub spec fn State.funeral(self, id: Str) -> Funeral? { opened(@funerals.row(id)) }

fn opened(row: Private<Funeral>?) -> Funeral? {
  stored = try row
  stored.read(private_rows.read_as(stored.owner))
}

// Tests each funeral that was edited, as it was before and after.
fn all_edits(before: State, after: State, holds: fn(Funeral, Funeral) -> Bool) -> Bool {
  after.funerals.all_changes(before.funerals, (_, old_row, new_row) => {
    (some(was), some(now)) = (opened(old_row), opened(new_row)) else return true
    holds(was, now)
  })
}

// Tests each funeral that was added or edited.
fn all_saved(before: State, after: State, holds: fn(Funeral) -> Bool) -> Bool {
  after.funerals.all_changes(before.funerals, (_, _, row) => {
    holds(opened(row) else return true)
  })
}

// A proof starts from any rows at all, so this is how an invariant is proved.
fn stays_true(before: State, after: State, holds: fn(Funeral) -> Bool) -> Bool {
  after.funerals.all_changes(before.funerals, (_, old_row, new_row) => {
    now = opened(new_row) else return true
    holds(now) or (opened(old_row) is some(was) and not holds(was))
  })
}

fn is_sound(saved: Funeral) -> Bool { consent.is_sound(saved.day) }

fn fits_in_a_day(saved: Funeral) -> Bool { consent.fits_in_a_day(saved.day.plan) }

fn keeps_to_its_times(saved: Funeral) -> Bool { consent.keeps_to_its_times(saved.day.plan) }

fn has_no_future_round(saved: Funeral) -> Bool { consent.has_no_future_round(saved.day) }

fn has_few_answers(saved: Funeral) -> Bool { consent.has_few_answers(saved.day) }
