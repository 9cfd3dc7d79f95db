// The animals' drawings. Each fills a square of 100, faces right, and stands on its bottom edge.
import ../rules/animals { Animal }

pub table color(animal: Animal) -> Literal {
  :duck  => "#ffcf3f"
  :hen   => "#e2603f"
  :goose => "#fffdf5"
  :moose => "#a06b42"
  :cat   => "#8f78d6"
  :rat   => "#93a8b5"
  :pig   => "#f9abbb"
}

const orange = "#f58a2b"

// One animal, to go inside an <svg>.
pub view Creature(animal: Animal) {
  <g class="creature" data-animal={animal.name} fill={color(animal)}>
    match animal {
      :duck => <Duck/>
      :hen => <Hen/>
      :goose => <Goose/>
      :moose => <Moose/>
      :cat => <Cat/>
      :rat => <Rat/>
      :pig => <Pig/>
    }
  </g>
}

// One animal, to go among words.
pub view Token(animal: Animal, ...svg) {
  <svg class="token" viewBox="0 0 100 100" aria-hidden="true" ...>
    <Creature animal={animal}/>
  </svg>
}

// A run that's too long to count at a glance is drawn once, with its number.
pub view Lineup(row: [Animal]) {
  <span class="lineup" role="img" aria-label={animals.describe(row)}>
    for run in animals.runs(row) key run.from {
      if run.size > 6 {
        <b>"{run.size}×"</b>
        <Token animal={run.animal}/>
      } else {
        for _ in 0..run.size { <Token animal={run.animal}/> }
      }
    }
    if row.is_empty() { <em>"nobody"</em> }
  </span>
}

view Eye(x: Int, y: Int) {
  <circle class="ink" cx={x} cy={y} r="3.2"/>
  <circle class="glint" cx={x + 1} cy={y - 1} r="1"/>
}

view Duck() {
  <path fill={orange} d="M38 82v9l-5 5h17l-6-5v-9zM54 82v9l-4 5h18l-8-5v-9z"/>
  <path d="M9 49q10 9 24 7q10-2 17-3a20 20 0 1 1 25 0q8 7 7 16q-3 18-34 18q-37 0-39-38z"/>
  <path fill={orange} d="M78 35q8 2 17 0q1 11-11 12q-9 0-6-12z"/>
  <path fill="#f2b322" d="M28 64q14-4 28 0q2 13-11 13q-12 0-17-13z"/>
  <path class="line" d="M60 17q-1-6-6-7m9 7q1-5 5-7"/>
  <Eye x={69} y={33}/>
}

view Hen() {
  <path class="line" d="M42 82v14m-5 0h12M56 82v14m-4 0h12"/>
  <path fill="#8d3426" d="M28 60q-24-2-23-16q4-3 9 0q-8-12-1-18q7-1 11 8q0-11 7-10q7 8 5 28z"/>
  <path fill="#e5293c" d="M58 24q-7-11 1-12q3 0 4 3q0-10 6-9q4 1 3 8q7-6 9 0q0 5-5 10z"/>
  <path fill="#e5293c" d="M78 40q10 5 7 12q-6 5-10-4z"/>
  <path d="M20 46q16 8 28 2q4-4 5-14q2-14 15-14q14 1 13 18q-1 8 2 18q2 28-32 29q-31 0-31-39z"/>
  <path fill="#ffcf3f" d="M80 30l14 6l-13 5z"/>
  <path fill="#f8dcb4" d="M34 58q16-4 30 0q2 16-14 16q-6 0-5-4q-8 0-6-5q-6-1-5-7z"/>
  <Eye x={71} y={32}/>
}

view Goose() {
  <path fill={orange} d="M37 82v9l-5 5h16l-6-5v-9zM53 82v9l-4 5h17l-8-5v-9z"/>
  <path d="M5 52q14 6 26 2q14-5 26 0q5-2 3-16q-2-12-2-20q1-14 13-14q11 1 11 12q-1 8-9 10q0 8 5 20q7 14 4 23q-5 16-34 17q-33 0-43-34z"/>
  <path fill={orange} d="M80 10l17 9l-18 4q-3-6 1-13z"/>
  <path fill="#dfe3e6" d="M22 62q18-4 38 1q1 14-14 14q-15 0-24-15z"/>
  <Eye x={71} y={14}/>
}

view Moose() {
  <path fill="#6f4529" d="M22 70h9v26h-9zM54 70h9v26h-9z"/>
  <path d="M12 54q-7 1-7 8q5 0 7-3v37h9l2-19q10 3 20 1l1 18h9l2-21q12-6 13-24l-10-14q-8-2-16 6q-28-2-30 11z"/>
  <path
    fill="#f4deb0"
    d="M60 28q-26 2-30-17q4-3 8 4q-2-11 3-11q3 2 5 10q1-8 6-8q2 3 1 11q7 2 10 8zM69 27q24 0 27-16q-4-3-8 3q2-10-3-10q-3 2-5 9q-1-7-5-7q-2 3-1 11q-6 2-8 8z"
  />
  <path d="M56 33q-10-4-13 2q5 6 12 4z"/>
  <path d="M54 38q0-14 13-14q9 0 13 10q17 3 17 15q-1 11-15 11q-5 0-9-2q-1 10-6 9q-3-4-3-13q-10-5-10-16z"/>
  <path class="line" d="M89 44v2M77 52q5 4 11 2"/>
  <Eye x={70} y={37}/>
}

view Cat() {
  <path d="M32 94q-26 0-25-24q1-10 4-16q2-6-2-9q-3-6 4-7q10 2 8 15q-6 14-4 21q2 10 15 10z"/>
  <path d="M28 96q-6-34 22-46h22q8 20 4 38q6 2 4 8z"/>
  <path d="M39 30l-1-22l17 10q8-2 15 0l17-10l-1 22q8 28-23 28q-32 0-24-28z"/>
  <path class="flat" fill="#f9abbb" d="M43 16l7 5l-7 5zM82 16l-7 5l7 5zM60 41h9l-4.5 5z"/>
  <path class="line" d="M52 96v-14m13 14v-16M44 42l-13-2m14 7l-12 3M84 42l12-2m-13 7l11 3"/>
  <ellipse class="flat" fill="#fff3a6" cx="54" cy="34" rx="5.5" ry="6"/>
  <ellipse class="flat" fill="#fff3a6" cx="74" cy="34" rx="5.5" ry="6"/>
  <Eye x={55} y={34}/>
  <Eye x={75} y={34}/>
}

view Rat() {
  <path fill="#f9abbb" d="M24 88q-22-2-20-22q2-12 10-18q5-6 0-14q12 7 4 17q-8 6-9 16q0 14 15 14z"/>
  <path fill="#f9abbb" d="M30 88v8h14l-4-8zM56 88v8h14l-5-8z"/>
  <circle cx="72" cy="46" r="10"/>
  <path d="M19 78q0-28 30-27q12 0 20 3q14 5 24 18q-6 10-20 11q-6 8-26 8q-28 1-28-13z"/>
  <circle cx="57" cy="48" r="13"/>
  <circle class="flat" fill="#f9abbb" cx="57" cy="48" r="7.5"/>
  <circle fill="#f9abbb" cx="93" cy="71" r="4"/>
  <path class="line" d="M83 75l-3 12m6-12l4 11"/>
  <Eye x={76} y={66}/>
}

view Pig() {
  <path class="line" d="M14 56q-10 1-9-6q3-5 5 0q0 4-6 8"/>
  <path fill="#e98ba0" d="M34 80h10v16h-10zM64 78h10v18h-10z"/>
  <path d="M13 62q0-28 37-28q32 0 37 22q2 22-24 28v12h-11v-10q-10 1-20-2v12h-11v-17q-8-6-8-17z"/>
  <path fill="#e98ba0" d="M56 42q-4-14 2-18q12 2 14 15z"/>
  <rect fill="#e98ba0" x="79" y="52" width="17" height="18" rx="7"/>
  <path class="line" d="M85 59v4m6-4v4M66 67q4 5 9 4"/>
  <Eye x={71} y={52}/>
}
