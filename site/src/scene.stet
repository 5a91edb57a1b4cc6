// A picture of a room. Its window shows how bright it was, and its clock the time.
import ./sensor { day, hour }

// The eye sees brightness by its logarithm, and 400 lux looks like full day indoors.
fn daylight(lux: Int) -> F64 { (F64(max(lux, 1)).ln() / 400.0.ln()).clamp(0.0, 1.0) }

// If the brightness isn't known, the blind is down.
pub view Scene(wall_time: Int, lux: Int?, has_cat: Bool = false) {
  brightness = lux.map(daylight) else 0.3
  seconds = F64(wall_time.floor_mod(day / 2))

  <svg class="scene" viewBox="0 0 320 240" aria-hidden="true">
    <rect width="320" height="240" fill="#8d93a8"/>
    <rect y="196" width="320" height="44" fill="#7a6253"/>
    <rect y="190" width="320" height="7" fill="#b9bac4"/>
    <Furniture/>
    <rect class="gloom" width="320" height="240" fill="#0b1026" opacity={0.76 - 0.7 * brightness}/>
    <Pane daylight={brightness}/>
    if lux is none { <rect x="20" y="28" width="92" height="112" fill="#6b7089"/> }
    <g transform="translate(148 52)" stroke="#20243a" stroke-linecap="round">
      <circle r="19" fill="#d9d4c5" stroke-width="3"/>
      <path
        class="hour-hand"
        d="M0 0V-9"
        stroke-width="3"
        transform="rotate({seconds * 30.0 / F64(hour)})"
      />
      <path d="M0 0V-14" stroke-width="2" transform="rotate({seconds * 360.0 / F64(hour)})"/>
    </g>
    <g class="glow" fill="#ffc857">
      <circle cx="268" cy="68" r="84" opacity="0.07"/>
      <circle cx="268" cy="68" r="52" opacity="0.11"/>
      <path d="M244 84h48l28 60v74H150z" opacity="0.24"/>
      <ellipse cx="246" cy="218" rx="96" ry="14" opacity="0.26"/>
      <path d="M255 50h26l11 34h-48z" fill="#ffe3a1"/>
    </g>
    if has_cat { <Cat/> }
  </svg>
}

view Pane(daylight: F64) {
  <g transform="translate(24 32)">
    <rect width="84" height="108" fill="#18224d"/>
    <path d="M66 14a12 12 0 1 0 8 19 11 11 0 0 1-8-19z" fill="#f1edd8"/>
    <path
      d="M14 18h.1M28 38h.1M18 70h.1M60 66h.1"
      stroke="#f1edd8"
      stroke-width="2"
      stroke-linecap="round"
    />
    <rect width="84" height="108" fill="#d99a7c" opacity={min(1.0, daylight * 2.2)}/>
    <rect width="84" height="108" fill="#c4e4ff" opacity={max(0.0, daylight * 2.0 - 1.0)}/>
    <path d="M0 108V92q20-14 40-2t44-8v26z" fill="#10261f" opacity="0.7"/>
    <path
      d="M0 0h84v108H0zM42 0v108M0 54h84M-7 110h98"
      fill="none"
      stroke="#565c78"
      stroke-width="4"
    />
  </g>
}

view Furniture() {
  <ellipse cx="212" cy="218" rx="84" ry="12" fill="#4f6d72"/>
  <path
    d="M268 84v128M254 213h28M178 200v16M232 200v16"
    stroke="#3a2c26"
    stroke-width="5"
    stroke-linecap="round"
  />
  <path d="M255 50h26l11 34h-48z" fill="#efe3c8"/>
  <rect x="174" y="112" width="62" height="80" rx="20" fill="#b5533f"/>
  <rect x="172" y="170" width="66" height="34" rx="8" fill="#d06c52"/>
  <rect x="160" y="152" width="20" height="52" rx="10" fill="#9c4434"/>
  <rect x="230" y="152" width="20" height="52" rx="10" fill="#9c4434"/>
}

view Cat() {
  <g transform="translate(84 222)" fill="#05070f">
    <path d="M-15 0q-4-24 7-33-5-6-3-13l-1-10 8 5h8l8-5-1 10q2 7-3 13 11 9 7 33z"/>
    <path
      d="M-12-3q-22 2-19-22"
      fill="none"
      stroke="#05070f"
      stroke-width="5"
      stroke-linecap="round"
    />
    <path d="M-4.5-43v1M4.5-43v1" stroke="#ffd76a" stroke-width="3" stroke-linecap="round"/>
  </g>
}
