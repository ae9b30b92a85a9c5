// The part of an outing's page for the instruments' logs.
import calls
import icons { Icon }
import locale
import page { Files }
import time { Date }
import uploads
import widgets/dialog
import ../../share/log_file { Log }
import ../../share/minutes
import ../../src/logs { ListedLog }
import ../../src/sails { Sails }
import ./log_review { Chosen, LogReview }
import ./stretch_form { StretchButton }

pub view LogSection(outing_id: Text, day: Date, saved: List<ListedLog>, all_sails: List<Sails>) {
  var choice: Choice? = none
  live look = @choice.map(it => look_at(it, day))

  action choose(file: File) {
    restart if running

    @choice = none
    @choice = await load(file)
  }

  <section class="stack">
    <h2>"The instruments' logs"</h2>
    if not saved.is_empty() {
      <ul class="list logs" tabindex="-1">
        for listed in saved key listed.log.id { <LogRow listed={listed}/> }
      </ul>
      if saved.any(it => it.may_take_back) {
        <div><StretchButton outing_id={outing_id} all_sails={all_sails}/></div>
      } else {
        <p class="muted">"If a log has the wrong sails, whoever brought it can put them right."</p>
      }
    }
    if @choice is some(:loaded(chosen)) and @look is some(:accepted(log)) {
      <LogReview
        key={day}
        outing_id={outing_id}
        day={day}
        chosen={chosen}
        log={log}
        all_sails={all_sails}
        on.close={@choice = none}
      />
    } else {
      <p class="muted">
        "Get a reading for each steady minute of a CSV file. It needs the columns time and speed, and either tws and twa or aws and awa."
      </p>
      if @look is some(:refused(reason)) { <p class="alert danger" role="alert">{reason}</p> }
      <div>
        <uploads.FileButton
          accept=".csv,text/*"
          multiple={false}
          disabled={choose.running}
          on.files={if value.first() is some(file) { choose(file) }}
        >
          <Icon name={icons.file_up}/>
          if choose.running { "Reading the log…" } else { "Choose a log" }
        </uploads.FileButton>
      </div>
    }
  </section>
}

view LogRow(listed: ListedLog) {
  live decision = calls.deciding_on(listed.log)
  live times = "{minutes.label(listed.log.first)} to {minutes.label(listed.log.last)}"
  live readings = listed.log.reading_count.with_noun("reading", "readings")

  action take_back() {
    skip if running

    question =
      "Take back the log from {@times}? That deletes its {@readings}, along with any questions."
    if await dialog.confirm(question, accept: "Take back", is_destructive: true) {
      await Server.logs.take_back(@decision.seen)
    }
  }

  <li>
    <div>
      "{@times} on {locale.date(listed.log.day)}"
      <small>"{@readings} · brought by {listed.brought_by}"</small>
    </div>
    if listed.may_take_back {
      <button class="ghost" aria-label="Take back the log from {@times}" on.click={take_back()}>
        "Take back…"
      </button>
    }
  </li>
}

// What came of choosing a file, which doesn't depend on the outing's date.
type Choice = too_large | unreadable | loaded(Chosen)

fn load(file: File) -> Choice {
  if Files.size(file) > log_file.max_bytes { return :too_large }
  bytes = await Files.read_bytes(file) else return :unreadable
  name = Files.name(file)

  // This copy is what's sent, since the file may be changed or unplugged before it's saved.
  :loaded(Chosen { name, file: Files.from_bytes(name, "text/csv", bytes), bytes })
}

// What the page makes of that choice, for the date that the outing has now.
type Look = accepted(Log) | refused(Text)

fn look_at(choice: Choice, day: Date) -> Look {
  match choice {
    :too_large => :refused("That file is over 10 MB.")
    :unreadable => :refused("That file can't be read.")
    :loaded(chosen) =>
      :accepted(log_file.read(chosen.bytes, day) catch refusal { return :refused(refusal.reason) })
  }
}
