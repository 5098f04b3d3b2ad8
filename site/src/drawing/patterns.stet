// The fills that the pictures share. Draw this once on the page.
pub view Patterns() {
  <svg class="patterns" aria-hidden="true">
    <defs>
      <pattern id="meters" width="100" height="100" patternUnits="userSpaceOnUse">
        <path d="M0,0H100M0,0V100" stroke-width="3"/>
      </pattern>
      <pattern id="slabs" width="60" height="60" patternUnits="userSpaceOnUse">
        <path d="M0,1H60M0,31H60M1,0V30M31,30V60" stroke-width="1.5"/>
      </pattern>
      <pattern id="tiles-across" width="30" height="30" patternUnits="userSpaceOnUse">
        <path d="M0,15H30" stroke-width="1.5"/>
      </pattern>
      <pattern id="tiles-down" width="30" height="30" patternUnits="userSpaceOnUse">
        <path d="M15,0V30" stroke-width="1.5"/>
      </pattern>
    </defs>
  </svg>
}
