// These tests break each rule on purpose. The mutations never do, so nothing else would notice if a
// rule were weakened or removed.
import ../share/plan { by_columns }
import ../share/town { six_blocks }

const commissioner = Role.commissioner.rank()

fn wards() -> Exercise {
  Exercise { details: Details { title: "Wards" }, town: six_blocks() }
}

// Returns whether the rules let `user_id` make this edit.
fn is_allowed(user_id: Str, role: Int = 0, make_edit: fn(edit State)) -> Bool {
  var before = State {}
  before.exercises.put("setup", wards())
  before.exercises.put("open", Exercise { ..wards(), stage: :open })
  before.exercises.put("closed", Exercise { ..wards(), stage: :closed })
  var after = copy before, tx = saved_state.fake_tx(user_id, Moment.epoch(), role)
  make_edit(edit after)
  saved_state.run_rules(before, after, edit tx)
  tx.broken_rule is none
}

test "only a commissioner can set someone else's name" {
  expect is_allowed("ann", db => db.names.put("ann", "Ann"))
  expect not is_allowed("bo", db => db.names.put("ann", "Ann"))
  expect is_allowed("bo", commissioner, db => db.names.put("ann", "Ann"))
}

test "only a commissioner can change an exercise" {
  expect is_allowed("cy", commissioner, db => db.exercises.put("new", wards()))
  expect not is_allowed("ann", db => db.exercises.put("new", wards()))
}

test "an opened map is never changed or deleted" {
  id = each("setup", "open", "closed")
  expect (id == "setup") == is_allowed("cy", commissioner, db => db.exercises.remove(id))
  expect (id == "setup") == is_allowed("cy", commissioner, db => db.exercises.put(id, wards()))
  expect (id == "setup") == is_allowed("cy", commissioner, db => {
    _ = db.exercises.update(id, it => { it.town.limits.largest = 80 })
  })
}

test "only its author can change a draft" {
  draft = Draft { plan: by_columns }
  (anns, bos) = (Private("ann", draft), Private("bo", draft))
  expect is_allowed("ann", db => db.drafts.put(("open", "ann"), anns))
  expect not is_allowed("ann", db => db.drafts.put(("open", "ann"), bos))
  expect not is_allowed("bo", commissioner, db => db.drafts.put(("open", "ann"), bos))
}
