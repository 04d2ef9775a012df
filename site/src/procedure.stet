// A procedure's words. Every screen draws them with these views, so the tester and the crew read
// just what the author saw.
import icons { Icon }
import ../../share/wording { Step, Wording }

// `above` and `below` draw what goes over and under a step's words, given the step's index.
pub view Procedure(wording: Wording, above: view(Int), below: view(Int)) {
  <Needs needs={wording.needs}/>
  <ol class="steps">
    for index, step in wording.steps {
      <li class="step">
        <span class="step-number">"{index + 1}"</span>
        <div class="step-body">above(index)<StepWords step={step}/>below(index)</div>
      </li>
    }
  </ol>
}

pub view Needs(needs: Str) {
  if not needs.is_empty() {
    <div class="needs"><strong>"Before you start"</strong><p>{needs}</p></div>
  }
}

pub view StepWords(step: Step) {
  // A caution comes first, since it's no use to someone who has already done the step.
  if not step.caution.is_empty() {
    <p class="caution">
      <Icon name={icons.triangle_alert}/><span><b>"Caution: "</b>{step.caution}</span>
    </p>
  }
  <p class="step-text">{step.text}</p>
}
