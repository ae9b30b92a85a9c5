// These tests break each rule in `State.rules` on purpose. The mutations never do, so nothing else
// would notice if a rule were weakened or removed.

fn outing_by(starter_id: Str) -> Private<Outing> {
  Private(starter_id, Outing { title: "Race", date: time.date(Moment.epoch()), notes: "" })
}

fn reading_by(author_id: Str, outing_id: Str = "race", sails_id: Str = "jib") -> Reading {
  measurement = Measurement { sails_id, wind: 12, angle: 45, side: :port, speed: 5 }
  Reading { outing_id, author_id, logged_at: Moment.epoch(), measurement }
}

fn from_log(author_id: Str, minute: Minute, log_id: Str = "first") -> Reading {
  Reading {
    ..reading_by(author_id),
    origin: Origin { log_id, day: time.date(Moment.epoch()), minute },
  }
}

fn question_by(asker_id: Str, reason: Remark = "Surfing?") -> Question {
  Question {
    reason: Private(asker_id, reason),
    asked_at: Moment.epoch(),
    measurement: reading_by("ann").measurement,
  }
}

// Ann has started two outings. In one, she and the owner each have a reading that Bo has
// questioned. She also has a reading from a log.
fn sample_state() -> State {
  var sample = State {}
  sample.sail_plans.insert("jib", SailPlan { name: "Main + jib" })
  sample.sail_plans.insert("torn", SailPlan { name: "Old spinnaker", is_retired: true })
  sample.outings.insert("race", outing_by("ann"))
  sample.outings.insert("empty", outing_by("ann"))
  sample.readings.insert("anns", reading_by("ann"))
  sample.readings.insert("logged", from_log("ann", 840))
  for author_id in ["ann", "owner"] {
    sample.readings.insert("doubted-{author_id}", reading_by(author_id))
    sample.questions.insert(("doubted-{author_id}", "bo"), question_by("bo"))
  }

  sample
}

table role_of(user_id: Str) -> Role {
  "owner"    => :owner
  "stranger" => :ashore
  else       => :crew
}

fn is_allowed(user_id: Str, make_edit: fn(edit State)) -> Bool {
  is_allowed_on(sample_state(), user_id, make_edit)
}

fn is_allowed_on(before: State, user_id: Str, make_edit: fn(edit State)) -> Bool {
  var after = copy before
  var tx = saved_state.fake_tx(user_id, Moment.epoch(), role_of(user_id).rank())
  make_edit(edit after)
  saved_state.run_rules(before, after, edit tx)
  tx.broken_rule is none
}

test "only the owner can set someone else's name" {
  expect is_allowed(each("ann", "owner"), db => db.names.put("ann", "Ann"))
  expect not is_allowed("bo", db => db.names.put("ann", "Ann"))
}

test "only the owner lists the sails" {
  genoa = SailPlan { name: "Main + genoa" }
  expect is_allowed("owner", db => db.sail_plans.put("genoa", genoa))
  expect not is_allowed("ann", db => db.sail_plans.put(each("genoa", "jib"), genoa))
}

test "only those aboard can change the log" {
  expect is_allowed("bo", db => db.outings.put("new", outing_by("bo")))
  expect not is_allowed("stranger", db => db.outings.put("new", outing_by("stranger")))
  expect not is_allowed("stranger", db => db.readings.put("new", reading_by("stranger")))
  expect not is_allowed(
    "stranger",
    db => db.questions.put(("anns", "stranger"), question_by("stranger")),
  )
}

test "only its starter or the owner changes an outing" {
  expect is_allowed(each("ann", "owner"), db => db.outings.remove("empty"))
  expect not is_allowed("bo", db => db.outings.remove("empty"))
  expect not is_allowed("bo", db => db.outings.put("empty", outing_by("bo")))
  expect not is_allowed("bo", db => db.outings.put("new", outing_by("ann")))
}

test "only its author can log or change a reading" {
  moved = reading_by("ann", outing_id: "empty")
  expect is_allowed("ann", db => db.readings.put(each("anns", "new"), moved))
  expect is_allowed("ann", db => db.readings.remove("anns"))

  other = each("bo", "owner")
  expect not is_allowed(other, db => db.readings.put(each("anns", "new"), moved))
  expect not is_allowed(other, db => db.readings.put("anns", reading_by(other)))
  expect not is_allowed(other, db => db.readings.remove("anns"))
}

test "no reading is logged with retired sails" {
  retired = reading_by("ann", sails_id: "torn")
  expect not is_allowed("ann", db => db.readings.put(each("anns", "new"), retired))
}

// Adds readings of Ann's to the race, until the boat has this many.
fn filled_to(count: Int) -> State {
  var sample = sample_state()
  for i in sample.readings.size()..count { sample.readings.insert("{i}", reading_by("ann")) }

  sample
}

test "the boat never gains readings past its limit" {
  set_time_limit(5m)
  var boat = filled_to(299_999)
  another = reading_by("ann", outing_id: "empty")
  expect is_allowed_on(boat, "ann", db => db.readings.put("new", another))
  for id in ["last", "too-many", "far-too-many"] {
    boat.readings.insert(id, another)
    expect not is_allowed_on(boat, "ann", db => db.readings.put("new", another))
    expect is_allowed_on(boat, "ann", db => db.readings.put("anns", another))
    expect is_allowed_on(boat, "ann", db => db.readings.remove("anns"))
  }
}

test "no outing gains readings past its limit" {
  var boat = filled_to(9_999)
  another = reading_by("ann")
  expect is_allowed_on(boat, "ann", db => db.readings.put("new", another))
  for id in ["last", "too-many", "far-too-many"] {
    boat.readings.insert(id, another)
    expect not is_allowed_on(boat, "ann", db => db.readings.put("new", another))
    expect is_allowed_on(
      boat,
      "ann",
      db => db.readings.put("new", reading_by("ann", outing_id: "empty")),
    )
    expect is_allowed_on(boat, "ann", db => _ =
      db.readings.update("anns", it => { it.measurement.speed = 6 }))
    expect is_allowed_on(boat, "ann", db => db.readings.remove("anns"))
  }
}

test "no minute has two readings from logs" {
  author_id = each("ann", "bo")
  expect is_allowed(
    author_id,
    db => db.readings.put("new", from_log(author_id, 841, log_id: "next")),
  )
  again = from_log(author_id, 840, log_id: each("first", "next"))
  expect not is_allowed(author_id, db => db.readings.put("new", again))
}

test "a reading keeps its log and its minute" {
  expect is_allowed("ann", db => _ =
    db.readings.update("logged", it => { it.measurement.speed = 6 }))
  changed = each(from_log("ann", 841), from_log("ann", 840, log_id: "next"), reading_by("ann"))
  expect not is_allowed("ann", db => db.readings.put("logged", changed))
  expect not is_allowed("ann", db => db.readings.put("anns", from_log("ann", 841)))
}

test "a reading never loses its outing or its sails" {
  expect not is_allowed("owner", db => db.outings.remove("race"))
  expect not is_allowed("owner", db => db.sail_plans.remove("jib"))
  expect not is_allowed("ann", db => db.readings.put("new", reading_by("ann", outing_id: "gone")))
  expect not is_allowed("ann", db => db.readings.put("new", reading_by("ann", sails_id: "gone")))
}

test "only the asker asks, and only the author replies" {
  expect is_allowed("bo", db => db.questions.put(("anns", "bo"), question_by("bo")))
  reworded = question_by("bo", reason: "Looks fine")
  reading_id = each("anns", "doubted-ann")
  expect not is_allowed(each("ann", "owner"), db => db.questions.put((reading_id, "bo"), reworded))

  answered = Question { ..question_by("bo"), reply: question_by("ann", reason: "No").reason }
  expect is_allowed("ann", db => db.questions.put(("doubted-ann", "bo"), answered))
  expect not is_allowed(
    each("bo", "owner"),
    db => db.questions.put(("doubted-ann", "bo"), answered),
  )
}

test "a question records what was asked about, and when" {
  asked = question_by("bo")
  forged = each(
    Question { ..asked, measurement: Measurement { ..asked.measurement, speed: 9 } },
    Question { ..asked, asked_at: asked.asked_at + 1h },
  )

  expect not is_allowed("bo", db => db.questions.put(("anns", "bo"), forged))
  for user_id in ["ann", "bo", "cy", "owner"] {
    expect not is_allowed(user_id, db => db.questions.put(("doubted-ann", "bo"), forged))
  }
}

test "an author can't clear someone else's question" {
  expect is_allowed(each("bo", "owner"), db => db.questions.remove(("doubted-ann", "bo")))
  expect not is_allowed(each("ann", "cy"), db => db.questions.remove(("doubted-ann", "bo")))
  expect not is_allowed("owner", db => db.questions.remove(("doubted-owner", "bo")))
}

test "a question goes when its reading does" {
  expect not is_allowed("ann", db => db.readings.remove("doubted-ann"))
  expect not is_allowed("bo", db => db.questions.put(("gone", "bo"), question_by("bo")))
}
