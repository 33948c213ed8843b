// The small pictures that stand along the street.

pub view Cabinet() {
  <svg class="figure cabinet" viewBox="0 0 30 52">
    <rect x="0" y="48" width="30" height="4" fill="#8b939c"/>
    <rect x="2" y="4" width="26" height="44" rx="1.5" fill="#c3cad2" stroke="#6b747e"/>
    <rect x="0.5" y="1" width="29" height="4" rx="1.5" fill="#6b747e"/>
    <path d="M8 11h14M8 14h14M8 17h14M23 27v7" stroke="#6b747e" stroke-width="1.5"/>
    <path d="M13 26l5 9H8z" fill="#ffcf33" stroke="#30363d" stroke-width="0.8"/>
  </svg>
}

pub view ButtonPole() {
  <svg class="figure pole" viewBox="0 0 24 88">
    <rect x="10" y="20" width="4" height="66" fill="#6b747e"/>
    <rect x="7" y="83" width="10" height="5" rx="1" fill="#6b747e"/>
    <rect x="3" y="1" width="18" height="32" rx="4" fill="#23282e" stroke="#6b747e"/>
    <circle cx="12" cy="10" r="5" fill="#ff5c47"/>
    <circle cx="12" cy="24" r="5" fill="#3b4a43"/>
    <rect x="6" y="52" width="12" height="15" rx="2.5" fill="#ffcf33" stroke="#30363d"/>
    <circle cx="12" cy="60" r="3" fill="#30363d"/>
  </svg>
}

pub view Technician() {
  <svg class="figure person" viewBox="0 0 24 50">
    <path d="M9 31v17M15 31v17" stroke="#3b5680" stroke-width="4.5" stroke-linecap="round"/>
    <path d="M5 18L3 30M19 18l1.5 10" stroke="#3b5680" stroke-width="3" stroke-linecap="round"/>
    <path d="M8 8q-4 3-3 8" fill="none" stroke="#5a3620" stroke-width="2.5" stroke-linecap="round"/>
    <rect x="6" y="15" width="12" height="18" rx="3" fill="#ff7a1a"/>
    <path d="M6 27h12M9.5 15v12M14.5 15v12" stroke="#fdf6c3" stroke-width="1.5"/>
    <circle cx="12" cy="9.5" r="4.5" fill="#c98c62"/>
    <path d="M7 7a5 5.5 0 0 1 10 0h2v1.5H6z" fill="#ffcf33"/>
    <rect
      x="18"
      y="28"
      width="5.5"
      height="8"
      rx="1"
      fill="#ffcf33"
      stroke="#30363d"
      stroke-width="0.8"
    />
  </svg>
}
