// The wizard and the apprentices. Each is drawn 120 wide and 160 high.
import ../rules/readers { Reader }

table robe(reader: Reader) -> Literal {
  :wizard   => "#5b45b0"
  :pip      => "#2f9e77"
  :marigold => "#ee9a22"
  :bram     => "#3c7fc9"
}

table skin(reader: Reader) -> Literal {
  :wizard   => "#f6cfae"
  :pip      => "#fbd9bd"
  :marigold => "#a96c45"
  :bram     => "#dca577"
}

pub view Figure(reader: Reader, is_alarmed: Bool, ...svg) {
  <svg class="person" viewBox="0 0 120 160" aria-hidden="true" ...>
    <g class="wand">
      <path class="stick" d="M96 106l13-34"/>
      <path fill="#ffe27a" d="M110 58l3 7l7 1l-5 5l1 7l-6-4l-7 3l2-7l-5-5l7-1z"/>
      <path fill={robe(reader)} d="M66 98l26 2l3 16l-28 4z"/>
      <circle fill={skin(reader)} cx="96" cy="107" r="6"/>
    </g>
    <path fill={robe(reader)} d="M36 92h36q10 30 13 62q-30 7-62 0q3-32 13-62z"/>
    <path class="line" d="M40 106q-6 14 2 24"/>
    <Head reader={reader} is_alarmed={is_alarmed}/>
  </svg>
}

pub view Portrait(reader: Reader) {
  <svg class="person portrait" viewBox="12 22 84 84" aria-hidden="true">
    <Head reader={reader} is_alarmed={false}/>
  </svg>
}

view Head(reader: Reader, is_alarmed: Bool) {
  if reader == :marigold {
    <circle fill="#3a2420" cx="28" cy="84" r="13"/>
    <circle fill="#3a2420" cx="80" cy="84" r="13"/>
  }
  <circle fill={skin(reader)} cx="54" cy="76" r="23"/>
  <Features reader={reader}/>
  <circle class="ink" cx="48" cy="74" r={if is_alarmed { 3.6 } else { 2.6 }}/>
  <circle class="ink" cx="66" cy="74" r={if is_alarmed { 3.6 } else { 2.6 }}/>
  if is_alarmed {
    <ellipse class="ink" cx="57" cy="89" rx="4.5" ry="6"/>
  } else {
    <path class="line" d="M51 87q6 6 12 0"/>
  }
  <path fill={robe(reader)} d="M32 56q8-22 12-40q-8-2-16 4q6-18 22-16q12 16 26 52z"/>
  <path fill="#ffe27a" d="M35 48q18 4 38 0l3 9h-44z"/>
  <path fill={robe(reader)} d="M16 61q38-15 76 0q-38 9-76 0z"/>
}

view Features(reader: Reader) {
  match reader {
    :wizard => {
      <path fill="white" d="M31 74q8 12 26 7q14 4 20-7q6 34-22 54q-26-20-24-54z"/>
      <ellipse fill="#efb08c" cx="58" cy="79" rx="5" ry="4"/>
    }
    :pip => {
      <path fill="#e2603f" d="M30 62l-5 14l7-3l1 7l7-15zM78 62l5 13l-7-3l-4-8z"/>
      <path class="freckles" d="M42 82h0m4 2h0m-5 2h0M69 82h0m3 2h0"/>
    }
    :marigold => {
      <circle fill="#fff8" cx="47" cy="75" r="8"/>
      <circle fill="#fff8" cx="67" cy="75" r="8"/>
    }
    :bram => {
      <path fill="#f2d36b" d="M30 62l-3 18l8-6l3-8zM78 62l3 17l-7-6l-2-8z"/>
      <path fill="white" d="M70 50q0-22 22-26q0 20-22 26z"/>
    }
  }
}
