// What the server saves, and the rules that it follows. Rows are held in memory, and each change is
// synced to a log on disk before the reply is sent.
import server/members
import server/private_rows { Private }
import server/saved_state
import server/store
import ../share/correction { Correction }
import ../share/plan { Plan }
import ../share/readiness
import ../share/town { Town }
import ../share/validity
import ./roles { Role }

// A form shows the message that follows each `where`.
pub type UserName = Text
  where not it.is_blank() and it.char_count() <= 100, "Enter a name of up to 100 characters."

pub type Title = Text
  where not it.is_blank() and it.char_count() <= 100, "Enter a title of up to 100 characters."

pub type Guidance = Text where it.char_count() <= 1_000, "Keep it to 1,000 characters."

// What residents are told about an exercise. Unlike its town, this can change at any time.
pub data Details { title: Title, guidance: Guidance = "", deadline: Moment? = none }

pub fn Details.is_past_deadline(self, now: Moment) -> Bool { @deadline is some(end) and end <= now }

pub type Stage = setup | open | closed

pub data Exercise {
  details: Details,
  town: Town,
  stage: Stage = :setup,
  is_arranged_by_hand: Bool = false,  // Until it is, each change to the town redraws its whole map.
  corrections: List<Correction> = [],  // Those since it was opened, oldest first.
}

pub fn Exercise.takes_proposals(self, now: Moment) -> Bool {
  // The rules and the mutations both call this, so only this claim would notice a mistake in it.
  claim result == (@stage == :open and if @details.deadline is some(end) { now < end })

  @stage == :open and not @details.is_past_deadline(now)
}

// Whether just one population differs from `was`, and the list has gained just that correction.
fn Exercise.is_correction_of(self, was: Exercise, now: Moment) -> Bool {
  latest = @corrections.last() else return false
  neighborhood = was.town.neighborhoods.get(latest.place) else return false
  @corrections[..@corrections.size - 1] == was.corrections
    and @town == was.town.with_population(latest.place, latest.to)
    and latest.from == neighborhood.population
    and latest.from != latest.to
    and latest.at == now
}

pub data Draft { plan: Plan }
pub data Proposal { plan: Plan, submitted_at: Moment }

pub type State {
  // By user id. Show these to others, and not email addresses.
  pub names: store.Table<Text, UserName> = store.Table(),

  // By user id. This repeats what the accounts say, so that a query can read it with the proposals.
  pub disabled_at: store.Table<Text, Moment> = store.Table(),

  pub exercises: store.Table<Text, Exercise> = store.Table(),  // by id

  // These go by the ids of the exercise and the author, so nobody has room for a second one.
  pub drafts: store.Table<(Text, Text), Private<Draft>> = store.Table(),
  pub proposals: store.Table<(Text, Text), Proposal> = store.Table(),
}

pub State is store.Tables

pub spec fn State.has_valid_proposals(self) -> Bool {
  every key: (Text, Text) {
    if @proposals.row(key) is some(proposal) {
      @exercises.row(key.0) is some(exercise)
        and exercise.stage != :setup
        and validity.meets_the_rule(exercise.town, proposal.plan)
    }
  }
}

pub proof fn new_state_has_valid_proposals() { claim State {}.has_valid_proposals() }

pub const database = saved_state.Database<State>.new()

// Users sign in with an email address that they've shown is theirs. Their session is in a cookie.
pub const store_options: saved_state.Options = saved_state.Options {
  members: members.Options {
    token_transport: :cookie,
    names: :confirmed_emails,
    // So that an admin who leaves can be removed by another. Any admin can then demote or disable
    // the rest.
    top_role: Role.admin.rank(),
  },
}

pub State is saved_state.Stored {
  keeps_members = true
  keeps_jobs = true
  staff_role = Role.commissioner.rank()  // The lowest rank for an export that takes `Staff`.

  // This runs after every change. If a rule is broken, nothing is saved.
  fn rules(before: State, after: State, edit tx: saved_state.Tx) {
    State { names, disabled_at, exercises, drafts, proposals } = after
    is_commissioner = tx.role >= Role.commissioner.rank()

    only_own_name = names.all_changes(before.names, (member_id, _, _) => member_id == tx.user_id)
    tx.guard_rule(
      "only a commissioner can set someone else's name",
      only_own_name or is_commissioner,
    )

    by_commissioner = exercises.all_changes(before.exercises, (_, _, _) => is_commissioner)
      and disabled_at.all_changes(before.disabled_at, (_, _, _) => is_commissioner)
    kept_by_commissioner =
      tx.keeps_rule("only a commissioner can change an exercise, or who counts", by_commissioner)
    proved require kept_by_commissioner

    // This can't see an account that changes without its row, so main.stet rules that out.
    matches_accounts = disabled_at.all_changes(before.disabled_at, (member_id, _, since) => {
      (since is not none) == (tx.members.get(member_id)?.disabled == true)
    })

    tx.guard_rule("who counts agrees with the accounts", matches_accounts)

    map_is_fixed = exercises.all_changes(before.exercises, (_, earlier, later) => {
      was = earlier else return true
      if was.stage == :setup { return true }
      saved = later else return false
      is_unchanged = saved.town == was.town and saved.corrections == was.corrections
      is_corrected = was.takes_proposals(tx.now) and saved.is_correction_of(was, tx.now)
      saved.stage != :setup and (is_unchanged or is_corrected)
    })

    kept_map_is_fixed = tx.keeps_rule(
      "an opened map is never deleted, and only changes by a listed correction while it's open",
      map_is_fixed,
    )
    proved require kept_map_is_fixed

    starts_unlisted = exercises.all_changes(before.exercises, (_, earlier, later) => {
      saved = later else return true
      was = earlier else return saved.corrections.is_empty()
      was.stage != :setup or saved.corrections == was.corrections
    })

    kept_starts_unlisted = tx.keeps_rule("an exercise starts with no corrections", starts_unlisted)
    proved require kept_starts_unlisted

    is_ready = exercises.all_changes(before.exercises, (_, earlier, later) => {
      saved = later else return true
      was_in_use = earlier is some(was) and was.stage != :setup and was.town == saved.town
      saved.stage == :setup or was_in_use or readiness.obstacles(saved.town).is_empty()
    })

    kept_is_ready =
      tx.keeps_rule("a map is only opened or corrected if nothing is in the way", is_ready)
    proved require kept_is_ready

    only_own_draft = drafts.all_changes(before.drafts, (key, _, draft) => {
      key.1 == tx.user_id and (draft is none or draft?.owner == tx.user_id)
    })

    kept_only_own_draft = tx.keeps_rule("only its author can change a draft", only_own_draft)
    proved require kept_only_own_draft

    only_own_proposal = proposals.all_changes(before.proposals, (key, _, _) => key.1 == tx.user_id)
    kept_only_own_proposal =
      tx.keeps_rule("only its author can change a proposal", only_own_proposal)
    proved require kept_only_own_proposal

    is_in_time = proposals.all_changes(before.proposals, (key, _, _) => {
      exercises.get(key.0) is some(exercise) and exercise.takes_proposals(tx.now)
    })

    kept_is_in_time =
      tx.keeps_rule("proposals only change while their exercise is open", is_in_time)
    proved require kept_is_in_time

    is_valid = proposals.all_changes(before.proposals, (key, _, proposal) => {
      submitted = proposal else return true
      exercises.get(key.0) is some(exercise) and validity.is_valid(exercise.town, submitted.plan)
    })

    kept_is_valid = tx.keeps_rule("a proposal is a valid plan of its town", is_valid)
    proved require kept_is_valid

    still_fit = exercises.all_changes(before.exercises, (id, earlier, later) => {
      saved = later else return true
      earlier?.town == saved.town
        or proposals.all()
          .under(id)
          .values()
          .all(it => validity.is_within_limits(saved.town, it.plan))
    })

    tx.guard_rule("a correction leaves every proposal within the limits", still_fit)

    // A proposal also stays valid, whatever is done to its exercise.
    if not tx.skips_proof {
      proved require if before.has_valid_proposals() { after.has_valid_proposals() }
    }
  }
}
