// The stretch and the score of a road, or of a night, in large type.
import ../wording

pub view Figures(stretch: F64, score: Int) {
  <dl class="figures">
    <div><dt>"Stretch"</dt><dd>{wording.times(stretch)}</dd></div>
    <div><dt>"Score"</dt><dd>"{score}"<small>"/100"</small></dd></div>
  </dl>
}
