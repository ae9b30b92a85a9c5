// Proves that no reply to someone ashore depends on the boat's sails, outings, readings, logs or
// questions. Nothing calls this code, and main.stet imports it only so that it's proved.
import calls { CallError, Edit, Seen }
import time { Date }
import server/backend { Now, Tx, User }
import ../share/grid { Angle, Band }
import ../share/log_plan { Steps }
import ../share/measurement { Measurement }
import ../share/minutes { Stretch }
import ../share/paging { PageRequest }
import ./account { UserName }
import ./diagram
import ./logs { LogFile, SavedLog }
import ./outings { Details, Outing }
import ./questions { Question, Remark }
import ./readings { Reading }
import ./roles { Role }
import ./sails
import ./state { State }
import ./stretches

// Every export about the boat that takes a `User`, with its arguments. Add a case for each new one.
// The server refuses an export that takes `Staff` before it runs.
pub type Call =
  | diagrams
  | point_report(band: Band, sails_id: Text, round_angle: Angle, request: PageRequest)
  | list_sails
  | list_outings
  | outing_report(id: Text)
  | start_outing(Details)
  | update_outing(id: Text, change: Edit<Details>)
  | delete_outing(Seen<Outing>)
  | reading_report(id: Text)
  | my_latest_reading
  | log_reading(outing_id: Text, logged: Measurement)
  | correct_reading(id: Text, change: Edit<Measurement>)
  | delete_reading(Seen<Reading>)
  | list_logs(outing_id: Text)
  | minutes_in(Date)
  | save_log(outing_id: Text, day: Date, file: LogFile, steps: Steps)
  | take_back_log(Seen<SavedLog>)
  | preview_stretch(outing_id: Text, stretch: Stretch, sails_id: Text)
  | set_sails(outing_id: Text, stretch: Stretch, sails_id: Text)
  | questions_about(reading_id: Text)
  | all_questions
  | waiting_count
  | ask(seen: Seen<Reading>, reason: Remark)
  | reply(seen: Seen<Question>, text: Remark)
  | close(Seen<Question>)

fn make(call: Call, user: User, now: Now, edit db: State, edit tx: Tx) {
  match call {
    :diagrams => _ = diagram.all(user, db)
    :point_report(band, sails_id, round_angle, request) =>
      _ = diagram.point_report(user, db, band, sails_id, round_angle, request: request)
    :list_sails => _ = sails.list(user, db)
    :list_outings => _ = outings.list(user, db)
    :outing_report(id) => _ = outings.report(user, db, id)
    :start_outing(details) => _ = outings.start(user, now, edit db, edit tx, details)
    :update_outing(id, change) => _ = outings.update(user, now, edit db, id, change)
    :delete_outing(seen) => outings.delete(user, edit db, seen)
    :reading_report(id) => _ = readings.report(user, db, id)
    :my_latest_reading => _ = readings.my_latest(user, db)
    :log_reading(outing_id, logged) => _ = readings.log(user, edit db, edit tx, outing_id, logged)
    :correct_reading(id, change) => _ = readings.correct(user, edit db, id, change)
    :delete_reading(seen) => readings.delete(user, edit db, seen)
    :list_logs(outing_id) => _ = logs.list(user, db, outing_id)
    :minutes_in(day) => _ = logs.minutes_in(user, db, day)
    :save_log(outing_id, day, file, steps) =>
      _ = logs.save(user, edit db, edit tx, outing_id, day, file, steps)
    :take_back_log(seen) => logs.take_back(user, edit db, seen)
    :preview_stretch(outing_id, stretch, sails_id) =>
      _ = stretches.preview(user, db, outing_id, stretch, sails_id)
    :set_sails(outing_id, stretch, sails_id) =>
      _ = stretches.set_sails(user, edit db, outing_id, stretch, sails_id)
    :questions_about(reading_id) => _ = questions.about(user, db, reading_id)
    :all_questions => _ = questions.all(user, db)
    :waiting_count => _ = questions.waiting_count(user, db)
    :ask(seen, reason) => questions.ask(user, edit db, edit tx, seen, reason)
    :reply(seen, text) => questions.reply(user, edit db, seen, text)
    :close(seen) => questions.close(user, edit db, seen)
  }
}

type Outcome<T, E> = replied(T) | refused(E)

fn outcome<T, E>(f: fn() -> T fails E) -> Outcome<T, E> {
  :replied(f() catch failure { return :refused(failure) })
}

// On any two boats, someone ashore gets exactly the same refusal.
pub fn ashore_learns_nothing_from_a_refusal(
  call: Call,
  user: User,
  now: Now,
  edit one_boat: State,
  edit another: State,
  edit tx: Tx,
) -> ProofOnly<Bool> fails nothing {
  claim result

  if user.role > Role.ashore.rank() { return proof_only(true) }
  first = outcome(() => make(call, user, now, edit one_boat, edit tx))
  second = outcome(() => make(call, user, now, edit another, edit tx))
  proof_only(first is :refused(_) and identical(first, second))
}

// These two exports read the store and do work ashore, but depend only on the user's own name.
pub fn own_account_tells_nothing_of_the_boat(
  user: User,
  edit one_boat: State,
  edit another: State,
  name: Edit<UserName>,
) -> ProofOnly<Bool> fails nothing {
  claim result

  if one_boat.names.get(user.id) != another.names.get(user.id) { return proof_only(true) }
  first = (
    outcome(() => account.me(user, one_boat)),
    outcome(() => account.rename(user, edit one_boat, name)),
  )
  second = (
    outcome(() => account.me(user, another)),
    outcome(() => account.rename(user, edit another, name)),
  )
  proof_only(identical(first, second))
}
