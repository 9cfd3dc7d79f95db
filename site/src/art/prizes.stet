// The rosettes that puzzles are rewarded with.
import ../rules/progress { Rosette }

pub view Prize(rosette: Rosette) {
  <svg
    viewBox="0 0 40 48"
    width="1em"
    height="1.2em"
    role="img"
    aria-label="{rosette.name} rosette"
    stroke="#38263b"
    stroke-width="2"
    stroke-linejoin="round"
    fill={if rosette == :gold { "#ffcf3f" } else { "#6db3f2" }}
  >
    <path d="M12 26l-6 17l8-2l5 6l4-17zM28 26l6 17l-8-2l-5 6l-4-17z"/>
    <circle cx="20" cy="18" r="16"/>
    if rosette == :gold {
      <path
        fill="white"
        d="M20 7l3.4 7l7.6 1l-5.5 5.3l1.3 7.7l-6.8-3.7l-6.8 3.7l1.3-7.7l-5.5-5.3l7.6-1z"
      />
    } else {
      <circle fill="white" cx="20" cy="18" r="8"/>
    }
  </svg>
}
