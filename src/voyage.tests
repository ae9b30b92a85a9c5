// Takes generated steps on both the server and the model. The server has to accept just those that
// NOTES.md allows, and then show what the model does.
import calls { Edit, Seen }
import server/scenarios { Reply, TestClient, kill, start }
import ../share/measurement { Measurement, Side }
import ../share/minutes { Ends, Stretch }
import ../share/sample_logs { four_of, two_pm }
import ./helpers/boat { Boat, launch_in_june, start_outing }
import ./helpers/bringing { saving, set_from }
import ./logs
import ./main { play }
import ./model { Doubt, Logged, Model }
import ./outings
import ./people { id_of }
import ./questions
import ./readings
import ./sails
import ./stretches { Preview }

table Person | shown_as: Str {
  owner      | "Skipper"
  ann        | "ann"
  bo         | "bo"
}

// There are few of these, so that readings are often pooled and points often tie. The first three
// share a point, unless a reading is far too fast. So do the two broad ones, on either side of
// 120°.
table Course   | wind: measurement.WindSpeed | angle: Int | is_apparent: Bool {
  close_hauled | 10.0                        | 43         | false
  eased        | 13.9                        | 47         | false
  by_masthead  | 16.0                        | 32         | true
  halfway      | 12.0                        | 65         | false
  pinching     | 12.0                        | 27         | false
  broad        | 12.0                        | 115        | false
  broader      | 12.0                        | 124        | false
  light_air    | 9.9                         | 45         | false
}

table Pace | speed: measurement.BoatSpeed {
  slow     | 4.9
  usual    | 5.0
  fast     | 5.3
  wild     | 30.0
}

data Sailing { is_genoa: Bool, course: Course, side: Side, pace: Pace }

type Deed =
  | correct(Sailing)
  | delete
  | ask
  | reply(asker: u8)
  | close(asker: u8)
  | take_back_its_log

type Step =
  | log(Person, Sailing, outing: u8)
  | bring_log(Person, Sailing, outing: u8, start: u8)
  | set_sails(Person, is_genoa: Bool, outing: u8, start: u8, length: u8)
  | act(Person, Deed, reading: u8)
  | retire_or_bring_back(Person, is_genoa: Bool)
  | put_bo_ashore_or_aboard
  | crash

type Steps = List<Step> where it.size <= 24

data Voyage { boat: Boat, model: Model, log_count: Int = 0, is_bo_ashore: Bool = false }

// At the start, Bo has questioned a reading of Ann's and one of the owner's. The two sails each
// have a point with just three readings, and those tie. Bo has also brought a log.
fn Voyage.new() -> Voyage {
  boat = launch_in_june()
  var voyage = Voyage {
    model: Model { outing_ids: [boat.outing, start_outing(boat.bo, "Race", day: "2026-06-01")] },
    boat,
  }

  usual = Sailing { is_genoa: false, course: :close_hauled, side: :port, pace: :usual }
  for i, author in [Person.ann, :owner] {
    voyage.take_step(:log(author, usual, 0))
    voyage.take_step(:act(:bo, :ask, u8(i)))
  }

  for person in Person.all {
    voyage.take_step(:log(person, usual, 0))
    voyage.take_step(:log(person, Sailing { ..usual, is_genoa: true }, 1))
  }

  voyage.take_step(:bring_log(:bo, Sailing { ..usual, course: :light_air }, 0, 0))
  voyage
}

fn Voyage.client(self, person: Person) -> TestClient {
  match person {
    :owner => @boat.owner
    :ann => @boat.ann
    :bo => @boat.bo
  }
}

fn Voyage.is_aboard(self, person: Person) -> Bool { person != :bo or not @is_bo_ashore }

fn Voyage.sails_id(self, is_genoa: Bool) -> Text {
  if is_genoa { @boat.genoa } else { @boat.jib }
}

fn Voyage.measure(self, sailing: Sailing) -> Measurement {
  Sailing { is_genoa, course, side, pace } = sailing
  Measurement {
    sails_id: @sails_id(is_genoa),
    wind: course.wind,
    angle: course.angle,
    side,
    speed: pace.speed,
    is_apparent: course.is_apparent,
  }
}

// Expects the status that the model calls for, and returns whether the change was made.
fn is_accepted(reply: Reply, is_allowed: Bool, is_valid: Bool = true) -> Bool {
  expect reply.status() == if not is_allowed { 403 } else if not is_valid { 400 } else { 200 }
  is_allowed and is_valid
}

fn Voyage.take_step(edit self, step: Step) {
  match step {
    :log(person, sailing, outing) =>
      @log(person, @measure(sailing), copy @model.outing_ids[outing % 2])
    :bring_log(person, sailing, outing, start) => @bring_log(
      person,
      @measure(sailing),
      copy @model.outing_ids[outing % 2],
      two_pm + Int(start % 6),
    )
    :set_sails(person, is_genoa, outing, start, length) => {
      first = two_pm + Int(start % 4)
      stretch: Stretch = Ends { first, last: first + Int(length % 6) }
      @set_sails(person, @sails_id(is_genoa), copy @model.outing_ids[outing % 2], stretch)
    }
    :act(person, deed, reading) => if not @model.readings.is_empty() {
      @act(person, deed, Int(reading) % @model.readings.size)
    }
    :retire_or_bring_back(person, is_genoa) => @retire_or_bring_back(person, @sails_id(is_genoa))
    :put_bo_ashore_or_aboard => {
      @is_bo_ashore = not @is_bo_ashore
      bo_id = id_of(@boat.owner, "bo")
      @boat.owner.send(Server.people.set_role(bo_id, if @is_bo_ashore { :ashore } else { :crew }))
    }
    :crash => {
      kill()
      start([])
    }
  }
}

fn Voyage.log(edit self, person: Person, measurement: Measurement, outing_id: Str) {
  reply = @client(person).post_call(Server.readings.log(outing_id, measurement))
  is_in_use = not @model.retired_ids.has(measurement.sails_id)
  if is_accepted(reply, @is_aboard(person), is_valid: is_in_use) {
    @model.readings.push(Logged {
      id: reply.text_at(""),
      outing_id,
      author: person.shown_as,
      measurement,
    })
  }
}

// The log has three steady minutes from `first` on, and the two outings are on the same day.
fn Voyage.bring_log(
  edit self,
  person: Person,
  measurement: Measurement,
  outing_id: Str,
  first: Int,
) {
  Measurement { sails_id, wind, angle, side, speed, is_apparent } = measurement
  columns = if is_apparent { "time,speed,aws,awa\n" } else { "time,speed,tws,twa\n" }
  values = "{speed},{wind},{if side is :port { -angle } else { angle }}"
  steady = [first, first + 1, first + 2]
  text = columns + steady.map(it => four_of("14:0{it - two_pm}", values: values)).join("")
  call = saving(outing_id, text, set_from(sails_id))
  reply = @client(person).post_call(call)
  if not is_accepted(reply, @is_aboard(person), is_valid: not @model.retired_ids.has(sails_id)) {
    return
  }

  free = steady.filter(minute => not @model.readings.any(it => it.minute == minute))
  expect call.result_in(reply.body) == free.size
  entries = @boat.ann.send(Server.outings.report(outing_id)).entries
  @log_count += 1
  for minute in free {
    id = entries.first_where(it => it.minute == minute)?.id else panic("a minute has no reading")
    @model.readings.push(Logged {
      id,
      outing_id,
      author: person.shown_as,
      measurement,
      log: @log_count,
      minute,
    })
  }
}

fn Voyage.set_sails(edit self, person: Person, sails_id: Str, outing_id: Str, stretch: Stretch) {
  var own = List<Int>(), others_count = 0
  for minute in stretch.first..=stretch.last {
    position = @model.readings.find_where(it => it.minute == minute) else continue
    logged = @model.readings[position]
    if logged.outing_id != outing_id or logged.measurement.sails_id == sails_id { continue }
    if logged.author == person.shown_as { own.push(position) } else { others_count += 1 }
  }

  if @is_aboard(person) {
    expect @client(person).send(Server.stretches.preview(outing_id, stretch, sails_id))
      == Preview { own_count: own.size, others_count }
  }

  call = Server.stretches.set_sails(outing_id, stretch, sails_id)
  reply = @client(person).post_call(call)
  if is_accepted(reply, @is_aboard(person), is_valid: not @model.retired_ids.has(sails_id)) {
    expect call.result_in(reply.body) == own.size
    for position in own { @model.readings[position].measurement.sails_id = sails_id }
  }
}

fn Voyage.retire_or_bring_back(edit self, person: Person, id: Str) {
  was_retired = @model.retired_ids.has(id)
  reply = @client(person).post_call(Server.sails.set_retired(id, not was_retired))
  if not is_accepted(reply, person is :owner) { return }
  if was_retired { @model.retired_ids.retain(it => it != id) } else { @model.retired_ids.push(id) }
}

fn Voyage.act(edit self, person: Person, deed: Deed, position: Int) {
  (client, name, is_aboard) = (@client(person), person.shown_as, @is_aboard(person))
  logged = copy @model.readings[position]
  is_author = is_aboard and logged.author == name
  match deed {
    :correct(sailing) => {
      (was, now) = (logged.measurement, @measure(sailing))
      reply = client.post_call(Server.readings.correct(logged.id, Edit.of(was, now)))
      may_use_sails = now.sails_id == was.sails_id or not @model.retired_ids.has(now.sails_id)
      if is_accepted(reply, is_author, is_valid: may_use_sails) {
        @model.readings[position].measurement = now
      }
    }
    :delete => {
      reply = client.post_call(Server.readings.delete(@boat.seen(logged.id)))
      if is_accepted(reply, is_author) { @model.readings.remove(position) }
    }
    :take_back_its_log => {
      number = logged.log else return
      which = @model.logs_in(logged.outing_id).find(number) else never
      listed = copy @boat.ann.send(Server.logs.list(logged.outing_id))[which]
      reply = client.post_call(Server.logs.take_back(Seen.of(listed.log)))
      if is_accepted(reply, is_author) { @model.readings.retain(it => it.log != logged.log) }
    }
    :ask => {
      reply = client.post_call(Server.questions.ask(@boat.seen(logged.id), "Really?"))
      if is_accepted(reply, is_aboard, is_valid: logged.doubts.all(it => it.asker != name)) {
        @model.readings[position].doubts.push(Doubt { asker: name, about: logged.measurement })
      }
    }
    :reply(_) | :close(_) if logged.doubts.is_empty() => {}
    :reply(asker) => {
      which = Int(asker) % logged.doubts.size
      reply = client.post_call(Server.questions.reply(@seen_question(logged, which), "Really."))
      if is_accepted(reply, is_author) { @model.readings[position].doubts[which].has_reply = true }
    }
    :close(asker) => {
      which = Int(asker) % logged.doubts.size
      reply = client.post_call(Server.questions.close(@seen_question(logged, which)))
      may_close = logged.doubts[which].asker == name or (person is :owner and not is_author)
      if is_accepted(reply, is_aboard and may_close) {
        @model.readings[position].doubts.remove(which)
      }
    }
  }
}

fn Voyage.seen_question(self, logged: Logged, which: Int) -> Seen<questions.Question> {
  open = @boat.ann.send(Server.questions.about(logged.id))
  Seen.of(
    open.first_where(it => it.asker == logged.doubts[which].asker)?.question
      else panic("the server has lost a question")
  )
}

fn Voyage.expect_questions_shown_to(self, person: Person) {
  expected = @model.readings.flat_map(logged => logged.doubts.map(doubt => {
    is_answered = doubt.has_reply or doubt.about != logged.measurement
    (
      logged.id,
      doubt.asker,
      person.shown_as == if is_answered { doubt.asker } else { logged.author },
    )
  }))

  shown = @client(person).send(Server.questions.all())
  expect shown.map(it => (it.listed.question.reading.id, it.listed.asker, it.is_my_turn)).sorted()
    == expected.sorted()
  expect @client(person).send(Server.questions.waiting_count()) == expected.count(it => it.2)
}

test "whatever the crew do, the server agrees with a plain model" (steps: Steps) with scenarios {
  set_time_limit(5m)
  play(() => {
    var voyage = Voyage()
    for step in steps {
      voyage.take_step(step)
      voyage.model.expect_shown_to(voyage.boat.ann)
      for person in Person.all {
        if voyage.is_aboard(person) { voyage.expect_questions_shown_to(person) }
      }
    }
  })
}
