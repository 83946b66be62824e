// The source as it lies on the desk: its two pages, and the slip that states each name's kind.
import ../house/names { Name }
import ../house/style { Kind }
import ../sources/source { Line, Source }

table captions(kind: Kind) -> (Str, Str) {
  :book    => ("Title page", "Back of the title page")
  :chapter => ("Title page", "Contents")
  :article => ("Cover", "First page of the article")
  :thesis  => ("Title page", "Approval sheet")
}

pub view Desk(source: Source) {
  <section class="desk" aria-label="The source">
    <div class="spread kind-{source.kind.name}">
      <Leaf caption={captions(source.kind).0} lines={source.front} class="front"/>
      <Leaf caption={captions(source.kind).1} lines={source.back} class="back"/>
    </div>
    <Slip names={source.names()}/>
  </section>
}

view Leaf(caption: Str, lines: [Line], ...figure) {
  <figure ...>
    <figcaption>{caption}</figcaption>
    <div class="leaf">
      for i, block in lines.chunks_by(line => line.look) key i {
        <div class="look-{block[0].look.name}">
          if block[0].look == :marked_entry { <b class="flag">"Cite this chapter"</b> }
          for j, line in block key j { <Printed line={line}/> }
        </div>
      }
    </div>
  </figure>
}

view Printed(line: Line) {
  <span class="line">
    {line.before}
    if line.item is some(item) { <span class="fact">{item.fact.printed()}</span> }
    {line.after}
  </span>
}

view Slip(names: [Name]) {
  <aside class="slip" aria-label="Cataloguer’s slip">
    <h3>"Cataloguer’s slip " <span>"Go by this, and not by how a name is spelled."</span></h3>
    <ul>
      for i, name in names key i {
        <li>
          <b>{name.kind().label}</b>
          <div>
            for j, (word, meaning) in name.explained() key j {
              <span class="word">"{word} " <small>"{meaning} "</small></span>
            }
          </div>
        </li>
      }
    </ul>
  </aside>
}
