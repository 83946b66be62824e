// The house style, in full on its own tab and in short under the answer. Its examples are written
// by the code that marks answers, so the two can't disagree.
import ../house/names { NameKind, rule_for }
import ../house/style { Kind }
import ../sources/examples { example, example_name }
import ../sources/traps { traps_in }
import ./reference { HouseReference }

fn optional_fields(kind: Kind) -> Text {
  kind.fields()
    .filter(field => field.is_optional())
    .map(field => field.label.lower_ascii())
    .join(", ")
}

view Example(kind: Kind) {
  <HouseReference source={example(kind)}/>
  if not optional_fields(kind).is_empty() {
    <p class="note">"Only if the source has one: {optional_fields(kind)}."</p>
  }
}

view NameExample(kind: NameKind) {
  <span class="name">"{example_name(kind).printed()} → " <b>{example_name(kind).cited()}</b></span>
}

pub view Reminder(kind: Kind, edit is_shown: Bool) {
  <section class="sheet" aria-label="Reminder">
    <div class="row">
      <h3>"Another {kind.name}, in the house style"</h3>
      <button class="link small end" aria-expanded={@is_shown} on.click={@is_shown = not @is_shown}>
        if @is_shown { "Hide the example" } else { "Show an example" }
      </button>
    </div>
    if @is_shown {
      <Example kind={kind}/>
      <dl class="names">
        for name_kind in NameKind.all {
          <dt>{name_kind.label}</dt>
          <dd><NameExample kind={name_kind}/></dd>
        }
      </dl>
    }
  </section>
}

pub view Guide() {
  <div class="screen">
    <section>
      <h2>"Names"</h2>
      <p>
        "Spelling can’t tell you what kind a name is. Helen Simon may be an Ethiopian whose father is Simon, and Meron Desta may have Desta as a family name. So go by the cataloguer’s slip, and leave out titles such as Dr."
      </p>
      <div class="cards">
        for kind in NameKind.all {
          <div class="sheet">
            <h3>{kind.label}</h3>
            <NameExample kind={kind}/>
            <p class="note">{rule_for(kind)}</p>
          </div>
        }
      </div>
    </section>
    <section>
      <h2>"References"</h2>
      <div class="cards wide-cards">
        for kind in Kind.all { <KindCard kind={kind}/> }
      </div>
    </section>
    <HowMarked/>
  </div>
}

view KindCard(kind: Kind) {
  <div class="sheet">
    <h3>{kind.label}</h3>
    <Example kind={kind}/>
    <p class="note">"Pass over: {traps_in(kind).map(trap => Text(trap.label)).join(", ")}."</p>
  </div>
}

view HowMarked() {
  <section>
    <h2>"How an answer is marked"</h2>
    <dl class="cards strands">
      <div data-strand="facts">
        <dt>"Facts"</dt>
        <dd>
          "Did you pick the right things off the page, and nothing else? It doesn’t matter here where you put them."
        </dd>
      </div>
      <div data-strand="names">
        <dt>"Names"</dt>
        <dd>
          "Does each name follow the rule for its kind? The right person in the wrong form is still the right fact."
        </dd>
      </div>
      <div data-strand="order">
        <dt>"Order"</dt>
        <dd>
          "A fact in the wrong place is one mistake, however far it has strayed. It’s never also called missing."
        </dd>
      </div>
      <div data-strand="punctuation">
        <dt>"Punctuation"</dt>
        <dd>
          "This is marked between facts that are in place. Capitals, accents and italics aren’t marked, and straight double quotes and hyphens will do."
        </dd>
      </div>
    </dl>
  </section>
}
