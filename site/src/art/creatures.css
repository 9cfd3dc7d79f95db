.creature {
  stroke: var(--ink);
  stroke-width: 3;
  stroke-linecap: round;
  stroke-linejoin: round;
}

.line { fill: none }
.flat { stroke: none }
.ink { fill: var(--ink); stroke: none }
.glint { fill: white; stroke: none }

.token {
  display: inline-block;
  flex: none;
  width: var(--token-size, 2rem);
  height: var(--token-size, 2rem);
}

.lineup {
  display: inline-flex;
  flex-wrap: wrap;
  align-items: center;
  min-height: var(--token-size, 2rem);
  vertical-align: middle;
}

.lineup b { padding-inline: 0.2rem 0.1rem; font-size: 1.1em }
.lineup em { padding-inline: 0.2rem; opacity: 0.75 }
