// These tests break each rule in `State.rules` on purpose. The mutations never do, so nothing else
// would notice if a rule were weakened or removed.

fn outing_by(starter_id: Str) -> Private<Outing> {
  Private(starter_id, Outing { title: "Race", date: time.date(Moment.epoch()), notes: "" })
}

fn reading_by(author_id: Str, outing_id: Str = "race", sails_id: Str = "jib") -> Reading {
  measurement = Measurement { sails_id, wind: 12, angle: 45, side: :port, speed: 5 }
  Reading { outing_id, author_id, logged_at: Moment.epoch(), measurement }
}

// Ann has started two outings, and logged a reading in one.
fn sample_state() -> State {
  var sample = State {}
  sample.sail_plans.insert("jib", SailPlan { name: "Main + jib" })
  sample.sail_plans.insert("torn", SailPlan { name: "Old spinnaker", is_retired: true })
  sample.outings.insert("race", outing_by("ann"))
  sample.outings.insert("empty", outing_by("ann"))
  sample.readings.insert("anns", reading_by("ann"))
  sample
}

table role_of(user_id: Str) -> Role {
  "owner"    => :owner
  "stranger" => :ashore
  else       => :crew
}

fn is_allowed(user_id: Str, make_edit: fn(edit State)) -> Bool {
  before = sample_state()
  var after = copy before
  var tx = saved_state.fake_tx(user_id, Moment.epoch(), role_of(user_id).rank())
  make_edit(edit after)
  saved_state.run_rules(before, after, edit tx)
  tx.broken_rule is none
}

test "only the owner can set someone else's name" {
  expect is_allowed(each("ann", "owner"), db => db.names.put("ann", "Ann"))
  expect not is_allowed("bo", db => db.names.put("ann", "Ann"))
}

test "only the owner lists the sails" {
  genoa = SailPlan { name: "Main + genoa" }
  expect is_allowed("owner", db => db.sail_plans.put("genoa", genoa))
  expect not is_allowed("ann", db => db.sail_plans.put(each("genoa", "jib"), genoa))
}

test "only those aboard can change the log" {
  expect is_allowed("bo", db => db.outings.put("new", outing_by("bo")))
  expect not is_allowed("stranger", db => db.outings.put("new", outing_by("stranger")))
  expect not is_allowed("stranger", db => db.readings.put("new", reading_by("stranger")))
}

test "only its starter or the owner changes an outing" {
  expect is_allowed(each("ann", "owner"), db => db.outings.remove("empty"))
  expect not is_allowed("bo", db => db.outings.remove("empty"))
  expect not is_allowed("bo", db => db.outings.put("empty", outing_by("bo")))
  expect not is_allowed("bo", db => db.outings.put("new", outing_by("ann")))
}

test "only its author can log or change a reading" {
  moved = reading_by("ann", outing_id: "empty")
  expect is_allowed("ann", db => db.readings.put(each("anns", "new"), moved))
  expect is_allowed("ann", db => db.readings.remove("anns"))

  other = each("bo", "owner")
  expect not is_allowed(other, db => db.readings.put(each("anns", "new"), moved))
  expect not is_allowed(other, db => db.readings.put("anns", reading_by(other)))
  expect not is_allowed(other, db => db.readings.remove("anns"))
}

test "no reading is logged with retired sails" {
  retired = reading_by("ann", sails_id: "torn")
  expect not is_allowed("ann", db => db.readings.put(each("anns", "new"), retired))
}

test "a reading never loses its outing or its sails" {
  expect not is_allowed("owner", db => db.outings.remove("race"))
  expect not is_allowed("owner", db => db.sail_plans.remove("jib"))
  expect not is_allowed("ann", db => db.readings.put("new", reading_by("ann", outing_id: "gone")))
  expect not is_allowed("ann", db => db.readings.put("new", reading_by("ann", sails_id: "gone")))
}
