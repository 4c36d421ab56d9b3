// Where an administrator writes a survey, or edits a draft.
import editing { Draft }
import icons { Icon }
import router
import extra/sortable { Sortable }
import widgets/menus
import ../../share/limits { lowest_minimum, max_questions }
import ../../share/statements
import ../../src/survey { Plan, Statement }
import ../../src/surveys
import ./layout { Field, Shell }

const suggestions: List<Statement> = [
  "I know what is expected of me at work.",
  "My workload is manageable.",
  "I can raise a concern without fear.",
  "My manager gives me useful feedback.",
  "I have chances to learn and grow.",
  "I would recommend this as a place to work.",
]

view NewSurveyScreen() at "/surveys/new" in Shell {
  var draft = Draft<Plan>.blank().preset((edit new) => new.questions.add().id.set(1))

  <title>"New survey"</title>
  <h1>"New survey"</h1>
  <form
    class="card plan-form"
    edits={edit @draft}
    key={1}
    on.submit={
      id = await Server.surveys.add(form)
      router.push("/surveys/{id}")
    }
  >
    <PlanFields plan={edit @draft} on.cancel={router.push("/surveys")}/>
  </form>
}

view EditSurveyScreen(id: Text) at "/surveys/{id}/edit" in Shell {
  live listed = await Server.surveys.one(id)
  var draft = Draft.of(@listed.plan)

  <title>"Edit the draft"</title>
  <h1>"Edit the draft"</h1>
  <form
    class="card plan-form"
    edits={edit @draft}
    key={id}
    on.submit={
      await Server.surveys.change(id, form)
      router.push("/surveys/{id}")
    }
  >
    <PlanFields plan={edit @draft} on.cancel={router.push("/surveys/{id}")}/>
  </form>
}

view PlanFields(edit plan: Draft<Plan>, on.cancel) {
  <Field label="Title" value={edit @plan.title} required autocomplete="off"/>
  <div>
    <label>"Message to staff (optional)" <textarea value={edit @plan.intro}></textarea></label>
  </div>
  <QuestionFields plan={edit @plan}/>
  <div class="picker">
    <Field
      label="Minimum group size"
      type="number"
      min={lowest_minimum}
      value={edit @plan.minimum}
      required
    />
    <small class="muted">
      "No figure will cover fewer replies than this. A higher one is safer, and withholds more."
    </small>
  </div>
  <footer>
    <button type="button" on.click={on.cancel()}>"Cancel"</button>
    <button class="primary">"Save draft"</button>
  </footer>
}

view QuestionFields(edit plan: Draft<Plan>) {
  live ids = @plan.questions.map(it => it.id.value() else 0)
  live unused = suggestions.filter(text => {
    not @plan.questions.any(it => statements.key(it.text.text()) == statements.key(text))
  })

  live is_full = @ids.size >= max_questions

  fn add_blank() { @plan.questions.add().id.set(Random.below(1 << 50)) }

  fn suggest(text: Statement) {
    if @plan.questions.last()?.text.text() != "" { add_blank() }
    @plan.questions[@plan.questions.size - 1].text.set(text)
  }

  <div class="picker">
    <h2>"Questions"</h2>
    <small class="muted">
      "Word each as a statement that it's good to agree with. People rate it from 1 to 5, or skip it."
    </small>
    <Sortable
      items={@ids}
      id={id => id}
      name={id => "Question {(@ids.find(id) else 0) + 1}"}
      label="Questions"
      by_handle_only
      on.move={
        moved = @plan.questions.remove(value.from.index)
        @plan.questions.insert(value.to.index, moved)
      }
    >
      view row(id) {
        if @ids.find(id) is some(at) { <QuestionField plan={edit @plan} at={at}/> }
      }
    </Sortable>
    <div class="row">
      <button type="button" disabled={@is_full} on.click={add_blank()}>
        <Icon name={icons.plus}/>"Add a question"
      </button>
      <menus.Menu class="ghost" disabled={@is_full or @unused.is_empty()}>
        view label() { <Icon name={icons.lightbulb}/> "Suggestions" }
        for text in @unused {
          <menus.MenuItem on.click={suggest(text)}>{text}</menus.MenuItem>
        }
      </menus.Menu>
    </div>
  </div>
}

view QuestionField(edit plan: Draft<Plan>, at: Int) {
  <div class="question-field">
    <div>
      <input
        aria-label="Question {at + 1}"
        value={edit @plan.questions[at].text}
        required
        autocomplete="off"
      />
    </div>
    <button
      type="button"
      class="ghost icon"
      aria-label="Remove question {at + 1}"
      disabled={@plan.questions.size == 1}
      on.click={_ = @plan.questions.remove(at)}
    >
      <Icon name={icons.x}/>
    </button>
  </div>
}
