// Every open question, beginning with those that are waiting for this person.
import ../../src/questions { OpenQuestion }
import ./labels { SailsLabel }
import ./layout { Shell }
import ./question_cards { QuestionCard }

view QuestionsScreen() at "/questions" in Shell {
  live all_open = await Server.questions.all()

  <title>"Questions"</title>
  <header>
    <hgroup>
      <h1>"Questions"</h1>
      <p>"A reading is left out of the diagram for as long as anyone is questioning it."</p>
    </hgroup>
  </header>
  if @all_open.is_empty() {
    <p class="empty">"Nothing is in question. To question a reading, open it from its outing."</p>
  }
  <div class="questions" tabindex="-1">
    for open in @all_open key (open.listed.question.reading.id, open.listed.question.asker_id) {
      <QuestionCard listed={open.listed}><Subject open={open}/></QuestionCard>
    }
  </div>
}

view Subject(open: OpenQuestion) {
  live reading = open.listed.question.reading

  <div class="subject">
    if open.is_my_turn { <span class="badge warning">"Your turn"</span> }
    <a href="/readings/{@reading.id}">{labels.summary(@reading.measurement)}</a>
    <small class="muted typed">
      <SailsLabel of={open.sails}/>
      " · {open.listed.author} · {open.outing_title}"
    </small>
  </div>
}
