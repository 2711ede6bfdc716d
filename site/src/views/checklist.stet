// The results of the checks. This view has no handlers, so a diagnosis can only be read.
import icons { Icon }
import ../checks { Check }

pub view Checklist(results: List<Check>) {
  <ul class="checks" aria-label="Checks">
    for at, check in results key at {
      <li class="check-{check.outcome.name}">
        match check.outcome {
          :fits => <Icon name={icons.search_check}/>
          :possible | :unexplained | :unknown => <Icon name={icons.circle_question_mark}/>
          :no_sign => <Icon name={icons.minus}/>
          :exceeded => <Icon name={icons.triangle_alert}/>
          :within => <Icon name={icons.check}/>
        }
        <strong>{check.title}</strong>
        <span class="outcome">{check.outcome.label}</span>
        if check.detail != "" { <span class="detail">{check.detail}</span> }
      </li>
    }
  </ul>
}
