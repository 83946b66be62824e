// Where the student writes the reference or the citation, and the buttons that any answer has.
import ../session

// The longest right answer is about a third of this.
const max_answer = 600

pub fn check() {
  if not session.round.has_answer() { return }
  session.hand_in()
  Window.focus("verdict")
}

// Goes to a task that has just come.
pub fn show_task() {
  Window.focus("answer")
  Window.scroll_into_view("top")
}

pub view AnswerForm() {
  <form class="answer" on.submit={check()}>
    <label>
      "Your {session.source.form.noun}"
      <textarea
        id="answer"
        maxlength={max_answer}
        spellcheck="false"
        autocomplete="off"
        autocapitalize="off"
        value={session.round.answer}
        on.input={session.write(value)}
        on.keydown.enter.prevent={check()}
      ></textarea>
    </label>
    <AnswerButtons/>
  </form>
}

pub view AnswerButtons() {
  // A filing has a form of its own, so this button can't keep the focus on the way to or from one.
  fn skip() {
    was_filing = session.round.task == :filing
    session.move_on()
    if was_filing or session.round.task == :filing { show_task() }
  }

  <div class="row">
    <button class="primary" disabled={not session.round.has_answer()}>"Mark it"</button>
    <small class="muted wide-only">"or press Enter"</small>
    <button type="button" class="ghost end" on.click={skip()}>"Skip this one"</button>
  </div>
}
