// Lists what a buyer should know about a verdict.
import icons { Icon }
import ./appraisals { Appraisal }
import ./cautions { cautions_for }

pub view CautionList(appraisal: Appraisal) {
  live found = cautions_for(appraisal)

  if @found.is_empty() { return }
  <section class="panel">
    <h2>"Worth knowing"</h2>
    <ul>
      for caution in @found {
        <li class="caution" class.warning={caution.is_warning}>
          <Icon name={if caution.is_warning { icons.triangle_alert } else { icons.info }}/>
          {caution.text}
        </li>
      }
    </ul>
  </section>
}
