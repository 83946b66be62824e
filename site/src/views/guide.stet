// The house style, in full on its own tab and in short under the answer. Its examples are written
// by the code that marks answers, so the two can't disagree.
import ../house/names { NameKind, rule_for, text_rule_for }
import ../house/style { Form, Kind, Part }
import ../sources/examples { example, example_list, example_name }
import ../sources/skills { Task }
import ../sources/source { Source }
import ../sources/traps { text_traps, traps_in }
import ./reference { HouseAnswer }

fn optional_fields(source: Source) -> Text {
  source.fields()
    .filter(field => field.is_optional())
    .map(field => field.label.lower_ascii())
    .join(", ")
}

view Example(kind: Kind, form: Form = :full) {
  source = example(kind, form: form)

  <HouseAnswer source={source}/>
  if not optional_fields(source).is_empty() {
    <p class="note">"Only if the source has one: {optional_fields(source)}."</p>
  }
}

view NameExample(kind: NameKind, form: Form = :full) {
  author = Part { field: :author, fact: :name(example_name(kind)), form }

  <span class="name">"{author.fact.printed()} → " <b>{author.cited()}</b></span>
}

pub view Reminder(kind: Kind, form: Form, edit is_shown: Bool) {
  <section class="sheet" aria-label="Reminder">
    <div class="row">
      <h3>"Another {if form == :full { kind.name } else { form.noun }}, in the house style"</h3>
      <button class="link small end" aria-expanded={@is_shown} on.click={@is_shown = not @is_shown}>
        if @is_shown { "Hide the example" } else { "Show an example" }
      </button>
    </div>
    if @is_shown {
      <Example kind={kind} form={form}/>
      <dl class="names">
        for name_kind in NameKind.all {
          <dt>{name_kind.label}</dt>
          <dd><NameExample kind={name_kind} form={form}/></dd>
        }
      </dl>
    }
  </section>
}

pub view Guide(on.start: Task) {
  <div class="screen">
    <section>
      <h2>"Names"</h2>
      <p>
        "Spelling can’t tell you what kind a name is. Helen Simon may be an Ethiopian whose father is Simon, and Meron Desta may have Desta as a family name. So go by the cataloguer’s slip, and leave out titles such as Dr."
      </p>
      <div class="cards">
        for kind in NameKind.all {
          <div class="sheet">
            <h3>{kind.label}</h3>
            <NameExample kind={kind}/>
            <p class="note">{rule_for(kind)}</p>
          </div>
        }
      </div>
    </section>
    <section>
      <h2>"References"</h2>
      <div class="cards wide-cards">
        for kind in Kind.all { <KindCard kind={kind}/> }
      </div>
    </section>
    <Citing on.start={on.start(:citation)}/>
    <FilingRules on.start={on.start(:filing)}/>
    <HowMarked/>
  </div>
}

view KindCard(kind: Kind) {
  <div class="sheet">
    <h3>{kind.label}</h3>
    <Example kind={kind}/>
    <p class="note">"Pass over: {traps_in(kind).map(trap => Text(trap.label)).join(", ")}."</p>
  </div>
}

view Citing(on.start) {
  <section>
    <div class="row">
      <h2>"Citing in the text"</h2>
      <button class="end" on.click={on.start()}>"Start a citation"</button>
    </div>
    <p>
      "After a sentence that you quote, give the author, any second author, the year and the number that’s printed on its page. A citation is the same for every kind of source, and begins with the word that its reference is filed under."
    </p>
    <div class="cards wide-cards">
      <div class="sheet">
        <h3>"Citation"</h3>
        <Example kind={:book} form={:in_text}/>
        <p class="note">
          "Pass over: {text_traps.map(trap => Text(trap.label)).join(", ")}, and whatever else could be taken for an author or the year."
        </p>
        <p class="note">"It’s marked as a reference is. A full stop after it isn’t marked."</p>
      </div>
      <div class="sheet">
        <h3>"Names in the text"</h3>
        for kind in NameKind.all {
          <NameExample kind={kind} form={:in_text}/>
          <p class="note">"{kind.label}. {text_rule_for(kind)}"</p>
        }
      </div>
    </div>
  </section>
}

view FilingRules(on.start) {
  <section>
    <div class="row">
      <h2>"Filing in the list"</h2>
      <button class="end" on.click={on.start()}>"Start a filing"</button>
    </div>
    <p>
      "References go in order of the first author’s name, as a reference gives it. Compare names word by word, ignoring capitals, accents and punctuation. One author’s works go by year, earliest first."
    </p>
    <div class="cards wide-cards">
      <div class="sheet">
        <h3>"What a name is filed under"</h3>
        for kind in NameKind.all {
          name = example_name(kind)
          <span class="name">"{name.printed()} → " <b>{name.filed_under()}</b></span>
          <p class="note">{kind.label}</p>
        }
      </div>
      <div class="sheet">
        <h3>"A list in order"</h3>
        for i, work in example_list() key i { <span class="name">{work.heading()}</span> }
        <p class="note">
          "A wrong gap is one mistake. It’s under names if another word of the author’s name would go there, and otherwise under order."
        </p>
      </div>
    </div>
  </section>
}

view HowMarked() {
  <section>
    <h2>"How an answer is marked"</h2>
    <dl class="cards strands">
      <div data-strand="facts">
        <dt>"Facts"</dt>
        <dd>
          "Did you pick the right things off the page, and nothing else? It doesn’t matter here where you put them."
        </dd>
      </div>
      <div data-strand="names">
        <dt>"Names"</dt>
        <dd>
          "Does each name follow the rule for its kind? The right person in the wrong form is still the right fact."
        </dd>
      </div>
      <div data-strand="order">
        <dt>"Order"</dt>
        <dd>
          "A fact in the wrong place is one mistake, however far it has strayed. It’s never also called missing."
        </dd>
      </div>
      <div data-strand="punctuation">
        <dt>"Punctuation"</dt>
        <dd>
          "This is marked between facts that are in place. Capitals, accents and italics aren’t marked, and straight double quotes and hyphens will do."
        </dd>
      </div>
    </dl>
  </section>
}
