// The storm's controls, and what goes wrong in it.
import browser
import icons { Icon }
import ./clicks { focus_when_pressed }
import ./document
import ./editor
import ./measure { Measure }
import ./offers/offer_list { OfferList }
import ./rules/plan { Rainfall, max_rainfall }
import ./rules/problems { Problem }
import ./wording { explanation, headline, weather }
import ./words

fn set_rainfall(rainfall: Rainfall) { document.change(plan => plan.settings.rainfall = rainfall) }

fn try_rainfall(rainfall: Rainfall) {
  var plan = document.saved
  plan.settings.rainfall = rainfall
  document.preview(plan)
}

pub view Rain() {
  rainfall = document.plan.settings.rainfall

  <section class="rain" aria-label="Storm">
    <header>
      <h2><Icon name={icons.cloud_rain}/>{weather(rainfall)}</h2>
      <p class="muted">"{words.flow(document.storm.rain())} off the roofs"</p>
    </header>
    <input
      type="range"
      aria-label="Rainfall slider"
      min="0"
      max={max_rainfall}
      value={rainfall}
      on.mount={focus_when_pressed(element)}
      on.input={try_rainfall(value)}
      on.change={set_rainfall(value)}
    />
    <Measure
      label="Rainfall"
      amount={rainfall}
      unit={:rainfall}
      low={0}
      high={max_rainfall}
      on.change={set_rainfall(value)}
    />
  </section>
}

pub view Findings() {
  problems = document.problems

  <section class="findings" aria-label="Problems">
    if document.plan.faces.is_empty() {
      <p class="muted">"Draw a roof, and the rain will find it."</p>
    } else if problems.is_empty() {
      <div class="all-clear" role="status">
        <Icon name={icons.circle_check}/>
        <div>
          <strong>"No problems at {document.plan.settings.rainfall} mm/h"</strong>
          <p>"Every gutter drains, and no outlet soaks a path."</p>
        </div>
      </div>
    } else {
      <h2 role="status">{problems.size.with_noun("problem", "problems")}</h2>
      <ol>
        for i, problem in problems key problem.identity(document.storm.house) {
          <li><Finding problem={problem} number={i + 1}/></li>
        }
      </ol>
      <OfferList/>
    }
  </section>
}

view Finding(problem: Problem, number: Int) {
  plan = document.plan
  face = plan.faces.get(problem.face) else return

  <button class="plain finding" on.click={editor.select(problem.spout() else face.id)}>
    <span class="count" class.spills={problem.spills()}>"{number}"</span>
    <span>
      <strong>{headline(plan, problem)}</strong>
      <small>{explanation(plan, problem)}</small>
    </span>
  </button>
}
