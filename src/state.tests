// These tests break each rule on purpose. The mutations never do, so nothing else would notice if a
// rule were weakened or removed.
import ../share/plan { by_columns }
import ../share/town { Population, six_blocks }

const commissioner = Role.commissioner.rank()

fn wards() -> Exercise {
  Exercise { details: Details { title: "Wards" }, town: six_blocks() }
}

fn proposal(plan: Plan) -> Proposal { Proposal { plan, submitted_at: Moment.epoch() } }

// Returns the rule that stops `user_id` from making this edit. Each exercise is named for its
// stage, and Ann has a proposal in those that have been opened.
fn broken_rule(user_id: Str, role: Int = 0, make_edit: fn(edit State)) -> Text? {
  var before = State {}
  before.exercises.put("setup", wards())
  before.exercises.put("open", Exercise { ..wards(), stage: :open })
  before.exercises.put("closed", Exercise { ..wards(), stage: :closed })
  late = Details { title: "Wards", deadline: Moment.epoch() }
  before.exercises.put("late", Exercise { ..wards(), stage: :open, details: late })
  for id in ["open", "closed", "late"] { before.proposals.put((id, "ann"), proposal(by_columns)) }

  var after = copy before, tx = saved_state.fake_tx(user_id, Moment.epoch(), role)
  make_edit(edit after)
  saved_state.run_rules(before, after, edit tx)
  tx.broken_rule.map(rule => "{rule.text()}")
}

fn is_allowed(user_id: Str, role: Int = 0, make_edit: fn(edit State)) -> Bool {
  broken_rule(user_id, role, make_edit) is none
}

test "only a commissioner can set someone else's name" {
  expect is_allowed("ann", db => db.names.put("ann", "Ann"))
  expect not is_allowed("bo", db => db.names.put("ann", "Ann"))
  expect is_allowed("bo", commissioner, db => db.names.put("ann", "Ann"))
}

test "only a commissioner can change an exercise, or who counts" {
  expect broken_rule("ann", db => db.disabled_at.put("bo", Moment.epoch()))
    == "only a commissioner can change an exercise, or who counts"
  expect is_allowed("cy", commissioner, db => db.exercises.put("new", wards()))
  expect not is_allowed("ann", db => db.exercises.put("new", wards()))
}

test "who counts agrees with the accounts" {
  (is_disabled, is_listed) = (each(true, false), each(true, false))
  var tx = saved_state.fake_tx("cy", Moment.epoch(), commissioner), listed = State {}
  ann = members.add_account(edit tx, "ann", members.no_password(), database)
  if is_disabled {
    members.disable(edit tx, ann.id, members.allowed_by_app(), database)
  }

  listed.disabled_at.put(ann.id, Moment.epoch())
  (before, after) = if is_listed { (State {}, listed) } else { (listed, State {}) }
  saved_state.run_rules(before, after, edit tx)
  expect (tx.broken_rule is none) == (is_listed == is_disabled)
}

test "an opened map is never deleted, and its limits never change" {
  id = each("setup", "open", "closed")
  expect (id == "setup") == is_allowed("cy", commissioner, db => db.exercises.remove(id))
  expect (id == "setup") == is_allowed("cy", commissioner, db => db.exercises.put(id, wards()))
  expect (id == "setup") == is_allowed("cy", commissioner, db => {
    _ = db.exercises.update(id, it => { it.town.limits.largest = 80 })
  })
}

// The rule that stops a commissioner from correcting Ash, and then tampering with the result.
fn rule_against_correcting(id: Str, to: Population, tamper: fn(edit Exercise)) -> Text? {
  broken_rule("cy", commissioner, db => {
    _ = db.exercises.update(id, it => {
      it.town.neighborhoods[0].population = to
      it.corrections.push(Correction { place: 0, from: 10, to, at: Moment.epoch() })
      tamper(edit it)
    })
  })
}

test "a population is only corrected while its exercise is open" {
  id = each("open", "setup", "closed", "late")
  expect (id == "open") == (rule_against_correcting(id, 12, _ => {}) is none)
}

test "a correction changes one population, and is listed as it was made" {
  slip = each(0..8)
  broken = rule_against_correcting("open", 12, it => match slip {
    0 => it.corrections.clear()
    1 => it.corrections[0].from = 11
    2 => it.corrections[0].to = 13
    3 => it.corrections[0].at = Moment.epoch() + 1h
    4 => it.corrections.push(it.corrections[0])
    5 => it.town.neighborhoods[0].population = 10
    6 => it.town.neighborhoods[1].population = 21
    else => it.town.neighborhoods[0].name = "Alder"
  })

  expect broken is some(rule) and rule.contains("only changes by a listed correction")
}

test "a correction stays listed" {
  var before = State {}, tx = saved_state.fake_tx("cy", Moment.epoch(), commissioner)
  corrections: List<Correction> = [Correction { place: 0, from: 8, to: 10, at: Moment.epoch() }]
  before.exercises.put("open", Exercise { ..wards(), stage: :open, corrections })
  var after = copy before
  after.exercises.put("open", Exercise { ..wards(), stage: :open })
  saved_state.run_rules(before, after, edit tx)
  expect tx.broken_rule is not none
}

test "a correction leaves the map ready, and every proposal within the limits" {
  expect rule_against_correcting("open", 71, _ => {})
    == "a map is only opened or corrected if nothing is in the way"
  expect rule_against_correcting("open", each(4, 26), _ => {})
    == "a correction leaves every proposal within the limits"
  expect rule_against_correcting("open", each(5, 25), _ => {}) is none
}

test "a map is only opened if nothing is in the way" {
  id = each("setup", "new")
  var opening = Exercise { ..wards(), stage: each(:open, :closed) }
  expect is_allowed("cy", commissioner, db => db.exercises.put(id, opening))
  opening.town.limits.largest = 55
  expect not is_allowed("cy", commissioner, db => db.exercises.put(id, opening))
}

test "only its author can change a draft" {
  draft = Draft { plan: by_columns }
  (anns, bos) = (Private("ann", draft), Private("bo", draft))
  expect is_allowed("ann", db => db.drafts.put(("open", "ann"), anns))
  expect not is_allowed("ann", db => db.drafts.put(("open", "ann"), bos))
  expect not is_allowed("bo", commissioner, db => db.drafts.put(("open", "ann"), bos))
}

test "only its author can change a proposal, and she has only one" {
  expect is_allowed("ann", db => db.proposals.remove(("open", "ann")))
  expect not is_allowed("cy", commissioner, db => db.proposals.remove(("open", "ann")))
  expect not is_allowed("ann", db => db.proposals.put(("open", "ann-again"), proposal(by_columns)))
}

test "proposals only change while their exercise is open" {
  id = each("open", "setup", "closed", "late", "missing")
  expect (id == "open")
    == is_allowed("bo", db => db.proposals.put((id, "bo"), proposal(by_columns)))
  expect not is_allowed("ann", db => db.proposals.remove((each("closed", "late"), "ann")))
}

test "a proposal is a valid plan of its town" {
  unfinished = Plan { districts: [[0, 3], [1, 4]] }
  expect not is_allowed("ann", db => db.proposals.put(("open", "ann"), proposal(unfinished)))
}
