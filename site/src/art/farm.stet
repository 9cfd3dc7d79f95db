// The sky, hills and barn behind the parade. The picture is cropped from the top and sides to fit.

pub view Farm(...svg) {
  <svg viewBox="0 0 900 200" preserveAspectRatio="xMidYMax slice" aria-hidden="true" ...>
    <circle fill="#fff0ad" cx="850" cy="62" r="42" opacity="0.5"/>
    <circle fill="#ffe27a" cx="850" cy="62" r="28"/>
    <path
      fill="white"
      opacity="0.85"
      d="M610 78a14 14 0 0 1 16-18a22 22 0 0 1 42-4a15 15 0 0 1 20 22zM170 66a12 12 0 0 1 14-15a18 18 0 0 1 34-3a12 12 0 0 1 16 18z"
    />
    <path fill="#a9d6a0" d="M0 140q120-50 260-10t300-8t340 4v74h-900z"/>
    <Tree x={660} y={140}/>
    <Tree x={868} y={146}/>
    <path fill="#8fc77c" d="M0 160q200-26 420 2t480-8v46h-900z"/>
    <Barn/>
    <path fill="#a6d47c" d="M0 190h900v10h-900z"/>
    <g stroke="#fff6df" stroke-linecap="round">
      <path stroke-width="4" d="M0 174h900M0 185h900"/>
      for post in 0..23 { <path stroke-width="6" d="M{10 + post * 40} 167v27"/> }
    </g>
  </svg>
}

view Tree(x: Int, y: Int) {
  <g transform="translate({x} {y})">
    <path fill="#8a6140" d="M-3 0h6v22h-6z"/>
    <path fill="#5fa86a" d="M-14 6a13 13 0 0 1-3-24a17 17 0 0 1 34 0a13 13 0 0 1-3 24z"/>
  </g>
}

view Barn() {
  <g transform="translate(712 84)" stroke-linejoin="round" stroke-linecap="round">
    <path fill="#d1533f" d="M4 100v-56l14-26l36-16l36 16l14 26v56z"/>
    <path fill="none" stroke="#6b3540" stroke-width="7" d="M0 48l17-31l37-16l37 16l17 31"/>
    <g fill="#a83d30" stroke="#fff6df" stroke-width="3">
      <path d="M32 54h44v46h-44zM32 54l44 46M76 54l-44 46"/>
      <circle cx="54" cy="30" r="8"/>
    </g>
  </g>
}
