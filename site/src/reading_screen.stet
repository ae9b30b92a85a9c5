// One reading, with the questions about it.
import calls
import icons { Icon }
import locale
import router
import widgets/dialog
import ../../share/minutes
import ../../src/questions
import ../../src/readings { Reading, ReadingReport }
import ../../src/sails { Sails }
import ./labels { SailsLabel }
import ./layout { Shell }
import ./question_cards { AskForm, QuestionCard }
import ./reading_forms { CorrectionDialog }
import ./sails_choices { offered }

view ReadingScreen(id: Text) at "/readings/{id}" in Shell {
  live report = await Server.readings.report(id)
  live open = await Server.questions.about(id)
  live locker = await Server.sails.list()
  live reading = @report.reading

  <title>"{@report.author}'s reading"</title>
  <header>
    <hgroup>
      <h1>"{@report.author}'s reading"</h1>
      <p>
        <a href="/outings/{@reading.outing_id}">{@report.outing_title}</a>
        " · logged {locale.date_time(@report.logged_at)}"
      </p>
      if @report.minute is some((day, minute)) {
        <p>"From the instruments' log, for {minutes.label(minute)} on {locale.date(day)}"</p>
      }
    </hgroup>
    if @report.may_change {
      <AuthorButtons reading={@reading} all_sails={@locker.sails}/>
    }
  </header>
  <Instruments report={@report}/>
  <div class="with-aside">
    <div class="stack" tabindex="-1">
      if @open.is_empty() {
        <p class="alert success">"Nobody is questioning this reading, so it counts."</p>
      } else {
        <p class="alert warning">
          "This reading is left out until every question about it is closed."
        </p>
      }
      for listed in @open key listed.question.asker_id { <QuestionCard listed={listed}/> }
    </div>
    if not @open.any(it => it.is_mine) { <AskForm reading={@reading}/> }
  </div>
}

view Instruments(report: ReadingReport) {
  live logged = report.reading.measurement

  <dl class="stats">
    <div>
      <dt>"Boat speed"</dt>
      <dd>"{@logged.speed} kn"</dd>
      <dd><SailsLabel of={report.sails}/></dd>
    </div>
    <div>
      <dt>"True wind"</dt>
      <dd>"{report.true_wind.speed} kn"</dd>
      if @logged.is_apparent { <dd>"{@logged.wind} kn apparent"</dd> }
    </div>
    <div>
      <dt>"True angle, on {@logged.side.name}"</dt>
      <dd>"{report.true_wind.angle}°"</dd>
      if @logged.is_apparent { <dd>"{@logged.angle}° apparent"</dd> }
    </div>
  </dl>
}

view AuthorButtons(reading: Reading, all_sails: List<Sails>) {
  live decision = calls.deciding_on(reading)
  live choices = offered(all_sails, chosen_id: reading.measurement.sails_id)
  var is_correcting = false

  action delete() {
    skip if running

    outing_id = copy reading.outing_id
    if await dialog.confirm("Delete this reading?", accept: "Delete", is_destructive: true) {
      await Server.readings.delete(@decision.seen)
      router.replace("/outings/{outing_id}")
    }
  }

  <button on.click={@is_correcting = true}><Icon name={icons.pencil}/>"Correct"</button>
  <button class="ghost" on.click={delete()}>"Delete…"</button>
  if @is_correcting {
    <CorrectionDialog reading={reading} choices={@choices} on.close={@is_correcting = false}/>
  }
}
