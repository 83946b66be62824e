// The list of corrections under an answer.
import ../marking/corrections { Correction }

pub view Corrections(found: [Correction]) {
  if not found.is_empty() {
    <ol class="corrections" aria-label="Corrections">
      for i, correction in found key i { <CorrectionItem correction={correction}/> }
    </ol>
  }
}

view CorrectionItem(correction: Correction) {
  <li data-strand={correction.strand.name}>
    <div class="heading">
      <strong>{correction.heading}</strong><small>{correction.strand.label}</small>
    </div>
    <div class="change">
      if not correction.wrote.is_empty() { <del>{correction.wrote}</del> }
      if not correction.expected.is_empty() { <ins>{correction.expected}</ins> }
    </div>
    <p>{correction.advice}</p>
  </li>
}
