// The part of an outing's page for the instruments' logs.
import calls
import icons { Icon }
import locale
import page { Files }
import time { Date }
import uploads
import widgets/dialog
import ../../share/log_file { Log }
import ../../share/minutes
import ../../src/logs { ListedLog }
import ../../src/sails { Sails }
import ./log_review { Chosen, LogReview }
import ./stretch_form { StretchButton }

pub view LogSection(outing_id: Text, day: Date, saved: List<ListedLog>, all_sails: List<Sails>) {
  var chosen: Chosen? = none
  var unreadable: Text? = none
  live look = @chosen.map(it => look_at(it.bytes, day))
  live refusal = if @look is some(:refused(reason)) { reason } else { @unreadable }

  action choose(file: File) {
    restart if running

    (@chosen, @unreadable) = (none, none)
    @chosen = await load(file) catch refused {
      @unreadable = refused.reason
      return
    }
  }

  <section class="stack">
    <h2>"The instruments' logs"</h2>
    if not saved.is_empty() {
      <ul class="list logs" tabindex="-1">
        for listed in saved key listed.log.id { <LogRow listed={listed}/> }
      </ul>
      if saved.any(it => it.may_take_back) {
        <div><StretchButton outing_id={outing_id} all_sails={all_sails}/></div>
      } else {
        <p class="muted">"If a log has the wrong sails, whoever brought it can put them right."</p>
      }
    }
    if @chosen is some(chosen) and @look is some(:accepted(log)) {
      <LogReview
        key={day}
        outing_id={outing_id}
        day={day}
        chosen={chosen}
        log={log}
        all_sails={all_sails}
        on.close={@chosen = none}
      />
    } else {
      <p class="muted">
        "Get a reading for each steady minute of a CSV file. It needs the columns time and speed, and either tws and twa or aws and awa."
      </p>
      if @refusal is some(reason) { <p class="alert danger" role="alert">{reason}</p> }
      <div>
        <uploads.FileButton
          accept=".csv,text/*"
          multiple={false}
          disabled={choose.running}
          on.files={if value.first() is some(file) { choose(file) }}
        >
          <Icon name={icons.file_up}/>
          if choose.running { "Reading the log…" } else { "Choose a log" }
        </uploads.FileButton>
      </div>
    }
  </section>
}

view LogRow(listed: ListedLog) {
  live decision = calls.deciding_on(listed.log)
  live times = "{minutes.label(listed.log.first)} to {minutes.label(listed.log.last)}"
  live readings = listed.log.reading_count.with_noun("reading", "readings")

  action take_back() {
    skip if running

    question =
      "Take back the log from {@times}? That deletes its {@readings}, along with any questions."
    if await dialog.confirm(question, accept: "Take back", is_destructive: true) {
      await Server.logs.take_back(@decision.seen)
    }
  }

  <li>
    <div>
      "{@times} on {locale.date(listed.log.day)}"
      <small>"{@readings} · brought by {listed.brought_by}"</small>
    </div>
    if listed.may_take_back {
      <button class="ghost" aria-label="Take back the log from {@times}" on.click={take_back()}>
        "Take back…"
      </button>
    }
  </li>
}

fn load(file: File) -> Chosen {
  if Files.size(file) > log_file.max_bytes {
    fail log_file.Refusal { reason: "That file is over 10 MB." }
  }

  bytes = await Files.read_bytes(file)
    else fail log_file.Refusal { reason: "That file can't be read." }
  name = Files.name(file)

  // This copy is what's sent, since the file may be changed or unplugged before it's saved.
  Chosen { name, file: Files.from_bytes(name, "text/csv", bytes), bytes }
}

type Look = accepted(Log) | refused(Text)

fn look_at(bytes: [u8], day: Date) -> Look {
  :accepted(log_file.read(bytes, day) catch refused { return :refused(refused.reason) })
}
