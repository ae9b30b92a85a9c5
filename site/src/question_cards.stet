// Asking a question, replying to one and closing one.
import avatar { Avatar }
import calls
import widgets/relative_time { RelativeTime }
import ../../share/measurement { Measurement }
import ../../src/questions { ListedQuestion }
import ../../src/readings { Reading }
import ./labels

pub view AskForm(reading: Reading) {
  live decision = calls.deciding_on(reading)

  <form class="card" on.submit={await Server.questions.ask(@decision.seen, form)}>
    <hgroup>
      <h2>"Does it look wrong?"</h2>
      <p>"A question keeps it out of the diagram until you withdraw it, or the owner closes it."</p>
    </hgroup>
    <div>
      <label>
        "Your question"
        <textarea name="reason" placeholder="Were we surfing on a wave?" required></textarea>
      </label>
    </div>
    <button>"Question this reading"</button>
  </form>
}

// `children` goes at the top, for a list that has to say which reading is meant.
pub view QuestionCard(listed: ListedQuestion, children: view()) {
  live decision = calls.deciding_on(listed.question)

  <article class="card stack question">
    children()
    <Remark name={listed.asker} text={listed.question.reason}>
      " asked " <RelativeTime at={listed.question.asked_at} is_past={true}/>
    </Remark>
    if listed.question.reply is some(reply) {
      <Remark name={listed.author} text={reply}>" replied"</Remark>
    }
    if listed.was is some(was) {
      <Correction was={was} now={listed.question.reading.measurement}/>
    }
    if listed.may_reply {
      <form
        class="row"
        on.submit={
          await Server.questions.reply(@decision.seen, form)
          form.reset()
        }
      >
        <div>
          <input
            name="text"
            aria-label="Reply to {listed.asker}"
            placeholder="Your reply"
            required
          />
        </div>
        <button>
          if listed.question.reply is none { "Reply" } else { "Replace reply" }
        </button>
      </form>
    }
    if listed.may_close {
      <div class="row">
        <button class="closing" on.click={await Server.questions.close(@decision.seen)}>
          if listed.is_mine { "Withdraw my question" } else { "Close {listed.asker}'s question" }
        </button>
      </div>
    }
  </article>
}

view Remark(name: Str, text: Str, children: view()) {
  <div class="remark">
    <Avatar name={name}/>
    <div>
      <small class="muted"><strong>{name}</strong> children()</small>
      <p class="typed">{text}</p>
    </div>
  </div>
}

view Correction(was: Measurement, now: Measurement) {
  <p class="correction muted">
    "Corrected since this was asked. It was {labels.summary(was)}"
    if was.sails_id == now.sails_id { "." } else { ", with other sails." }
  </p>
}
