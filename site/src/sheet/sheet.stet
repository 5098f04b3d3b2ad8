// The job sheet: everything to take to the shop and up the ladder.
import icons { Icon }
import ../camera { Camera, Frame }
import ../document
import ../drawing/elevation { Elevation }
import ../drawing/flags { Flags }
import ../drawing/handles { Fixtures }
import ../drawing/picture { Picture }
import ../measure { Measure }
import ../rules/storm { GutterFlow, Storm }
import ../wording { eave_name, explanation, gutter_name, headline }
import ../words
import ./listing { Listing }
import ./rows { bracket_rows, downspout_rows, shopping_lists, stretch_rows, water_rows }

const full_width = 960.0

pub view Sheet() {
  (plan, storm) = (document.plan, document.storm)

  <article class="sheet">
    <header>
      <hgroup>
        <h2>"Job sheet"</h2>
        <p>
          "For {plan.settings.rainfall} mm of rain an hour, and a fall of at least {plan.settings.fall} mm a meter."
        </p>
      </hgroup>
      <button class="primary screen-only" on.click={Window.print()}>
        <Icon name={icons.printer}/>"Print"
      </button>
    </header>
    if plan.faces.is_empty() {
      <p class="empty">"Draw a roof on the plan, and its gutters are listed here."</p>
    } else {
      <Overview storm={storm}/>
      <Shopping storm={storm}/>
      <Water storm={storm}/>
      if not storm.gutters.is_empty() {
        <section>
          <h3>"Hanging the gutters"</h3>
          <p class="muted">
            "Face the wall, and set a level line at the eave’s height. Measure each bracket along from the left end, "
            "and down from that line. Where an outlet is in the way, set the bracket just beside it."
            if not storm.house.joins.is_empty() {
              " Beside a wing, measure each piece of eave from its own left end."
            }
          </p>
        </section>
      }
      for i, flow in storm.gutters key i { <Hanging storm={storm} flow={flow}/> }
    }
  </article>
}

view Overview(storm: Storm) {
  var width = min(full_width, F64(Window.size().0))

  plan = storm.house.plan
  camera = Camera.fitting(plan)
  pixel = camera.pixel(Frame { width: @width, height: @width / 2.0 })

  <div class="overview" inert={true}>
    <svg class="plot" viewBox={camera.view_box()}>
      <Picture storm={storm} pixel={pixel}/>
      <Flags plan={plan} problems={document.problems} pixel={pixel}/>
      <Fixtures storm={storm} selected={none} pixel={pixel}/>
    </svg>
  </div>
  if not document.problems.is_empty() {
    <div class="alert warning">
      <ol aria-label="Still to mend">
        for i, problem in document.problems key i {
          <li><strong>"{headline(plan, problem)}. "</strong>{explanation(plan, problem)}</li>
        }
      </ol>
    </div>
  }
}

view Shopping(storm: Storm) {
  settings = storm.house.plan.settings

  <section>
    <h3>"What to buy"</h3>
    <div class="stock screen-only">
      <Measure
        label="Gutter comes in"
        amount={settings.gutter_stock}
        unit={:exact_meters}
        low={100}
        high={1200}
        on.change={document.change(it => it.settings.gutter_stock = value)}
      />
      <Measure
        label="Pipe comes in"
        amount={settings.pipe_stock}
        unit={:exact_meters}
        low={100}
        high={1200}
        on.change={document.change(it => it.settings.pipe_stock = value)}
      />
      <Measure
        label="Widest bracket gap"
        amount={settings.bracket_spacing}
        unit={:centimeters}
        low={30}
        high={120}
        on.change={document.change(it => it.settings.bracket_spacing = value)}
      />
    </div>
    <div class="side-by-side shopping">
      for (title, items) in shopping_lists(storm) key title {
        <Listing
          label={title}
          headings={[title, "Buy"]}
          numbers={["Buy"]}
          rows={items}
          is_narrow={true}
        />
      }
    </div>
    <p class="muted">"Offcuts are reused where they fit. Nothing is added for mistakes."</p>
  </section>
}

view Water(storm: Storm) {
  if not storm.spouts.is_empty() {
    <section>
      <h3>"Downspouts"</h3>
      <Listing
        label="Downspouts"
        headings={["Downspout", "Eave", "From the left", "Pipe", "Carries", "Empties"]}
        numbers={["From the left", "Pipe", "Carries"]}
        rows={downspout_rows(storm)}
      />
    </section>
  }
  <section>
    <h3>"Where the rain ends up"</h3>
    <Listing
      label="Where the rain ends up"
      headings={["Roof face", "Area", "Catches", "Reaches the ground, in L/s"]}
      numbers={["Area", "Catches"]}
      rows={water_rows(storm)}
    />
    <p class="muted">"Each figure is rounded by itself, so a sum may be out in its last place."</p>
  </section>
}

// A gutter on one eave has room for its brackets beside it.
view Hanging(storm: Storm, flow: GutterFlow) {
  (name, is_short) = (gutter_name(storm.house, flow.gutter), flow.gutter.eaves.size == 1)

  <section class="hanging" class.short={is_short}>
    <h3>{name} " " <small class="muted">"{words.meters(flow.gutter.length)} of gutter"</small></h3>
    <div class="stack">
      <div class="side-drawing">
        <Elevation storm={storm} flow={flow} width={if is_short { 700.0 } else { full_width }}/>
      </div>
      <Listing
        label="Stretches of {name}"
        headings={["From", "To", "Length", "Drop", "Gets", "In this storm"]}
        numbers={["Length", "Drop", "Gets"]}
        rows={stretch_rows(storm, flow)}
      />
    </div>
    <div class="side-by-side">
      for eave in flow.gutter.eaves key eave.piece {
        title = "Brackets on {eave_name(storm.house, eave)}"
        <div class="brackets">
          <h4>{title}</h4>
          <Listing
            label={title}
            headings={["Along", "Down", "Height"]}
            numbers={["Along", "Down", "Height"]}
            rows={bracket_rows(storm.house.plan, flow.gutter, eave)}
            is_narrow={true}
          />
        </div>
      }
    </div>
  </section>
}
