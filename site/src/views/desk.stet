// The source as it lies on the desk: its two pages, and the slip that states each name's kind.
import ../house/names { Name }
import ../house/style { Kind }
import ../marking/highlights { highlight }
import ../marking/marking { Marking }
import ../sources/source { Item, Line, Source }

table captions(kind: Kind) -> (Str, Str) {
  :book    => ("Title page", "Back of the title page")
  :chapter => ("Title page", "Contents")
  :article => ("Cover", "First page of the article")
  :thesis  => ("Title page", "Approval sheet")
}

// With a marking, the pages show which of their facts were wanted.
pub view Desk(source: Source, marking: Marking?) {
  <section class="desk" aria-label="The source">
    <div class="spread kind-{source.kind.name}">
      <Leaf caption={captions(source.kind).0} lines={source.front} marking={marking} class="front"/>
      <Leaf caption={captions(source.kind).1} lines={source.back} marking={marking} class="back"/>
    </div>
    if marking is not none { <Legend/> }
    <Slip names={source.names()}/>
  </section>
}

view Leaf(caption: Str, lines: [Line], marking: Marking?, ...figure) {
  <figure ...>
    <figcaption>{caption}</figcaption>
    <div class="leaf">
      for i, block in lines.chunks_by(line => line.look) key i {
        <div class="look-{block[0].look.name}">
          if block[0].look == :marked_entry { <b class="flag">"Cite this chapter"</b> }
          for j, line in block key j { <Printed line={line} marking={marking}/> }
        </div>
      }
    </div>
  </figure>
}

view Printed(line: Line, marking: Marking?) {
  <span class="line">
    {line.before}
    if line.item is some(item) {
      <span
        class="fact"
        data-highlight={marking.map(it => highlight(it, item).name)}
        data-tip={if marking is not none { tip(item) }}
      >
        {item.fact.printed()}
      </span>
    }
    {line.after}
  </span>
}

fn tip(item: Item) -> Text {
  match item.role {
    :wanted(field) => field.label
    :decoy(trap) => trap.lesson
  }
}

view Legend() {
  <p class="legend">
    <span data-highlight="found">"Wanted"</span>
    <span data-highlight="overlooked">"Wanted, and missed"</span>
    <span data-highlight="avoided">"Distraction"</span>
    <span data-highlight="taken">"Distraction that you took"</span>
  </p>
}

view Slip(names: [Name]) {
  <aside class="slip" aria-label="Cataloguer’s slip">
    <h3>"Cataloguer’s slip " <span>"Go by this, and not by how a name is spelled."</span></h3>
    <ul>
      for i, name in names key i {
        <li>
          <b>{name.kind().label}</b>
          <div>
            for j, (word, meaning) in name.explained() key j {
              <span class="word">"{word} " <small>"{meaning} "</small></span>
            }
          </div>
        </li>
      }
    </ul>
  </aside>
}
