import ./drawing/patterns { Patterns }
import ./drawing/picture { Picture }
import ./rules/examples { Example }
import ./rules/storm { storm_over }

live plan = Example.wet_corner.plan()

view Page() {
  <main>
    <Patterns/>
    <svg class="plot" viewBox="-700 -200 2500 1300" role="img" aria-label="Roof plan">
      <Picture plan={@plan} storm={storm_over(@plan)} pixel={2.0}/>
    </svg>
  </main>
}
