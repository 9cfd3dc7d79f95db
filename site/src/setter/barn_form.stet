// The barn that a puzzle may have, and the count of tests that it makes.
import ../art/creatures { Token }
import ../rules/animals { Animal, Row }
import ../rules/barns { max_beginning, max_following }
import ../rules/challenges { max_trials }
import ../rules/setting { Plan }
import ../saved

pub view BarnForm() {
  live plan = saved.setting.plan
  live barn = @plan.barn

  // Choosing nobody for the first place moves the second animal up.
  fn set_beginning(place: Int, name: Str) {
    chosen = Animal.from_name(name)
    saved.change_setting(it => {
      was = it.plan.barn.beginning
      it.plan.barn.beginning = List
        .filled_by(max_beginning, at => if at == place { chosen } else { was.get(at) })
        .filter_map(animal => animal)
    })
  }

  fn toggle(kind: Animal) {
    saved.change_setting(it => {
      was = it.plan.barn.kinds
      it.plan.barn.kinds = Animal.all.filter(other => was.has(other) != (other == kind))
    })
  }

  <div class="barn">
    <label class="switch">
      <input
        type="checkbox"
        role="switch"
        checked={@plan.has_barn}
        on.change={saved.change_setting(it => it.plan.has_barn = checked)}
      />
      "Add a barn"
    </label>
    if @plan.has_barn {
      <div class="line">
        "Its rows begin with"
        for place in 0..min(@barn.beginning.size + 1, max_beginning) {
          <select
            aria-label="Animal {place + 1} of the beginning"
            value={Text(@barn.beginning.get(place)?.name else "nobody")}
            on.change={set_beginning(place, value)}
          >
            <option value="nobody">"nobody"</option>
            for animal in Animal.all { <option value={animal.name}>{animal.name}</option> }
          </select>
        }
      </div>
      <div class="line">
        "and then have up to"
        <select
          aria-label="How many may follow"
          value={@barn.following}
          on.change={saved.change_setting(it => it.plan.barn.following = value)}
        >
          for count in 0..=max_following { <option value={count}>{count}</option> }
        </select>
        "of these:"
      </div>
      <div class="kinds" role="group" aria-label="The kinds that may follow">
        for kind in Animal.all {
          <button
            class="plain"
            aria-label="Let {kind.plural} follow"
            aria-pressed={@barn.kinds.has(kind)}
            on.click={toggle(kind)}
          >
            <Token animal={kind}/>
          </button>
        }
      </div>
    } else {
      <p>"A barn has more rows, which your friend sees only when a spell gets one wrong."</p>
    }
    <p class="count" class.over={@plan.test_count() > max_trials} role="status">
      {count_text(@plan)}
    </p>
  </div>
}

fn count_text(plan: Plan) -> Text {
  tests = plan.test_count().with_noun("test", "tests")
  if plan.test_count() <= max_trials { return "{tests} in all." }
  "{tests} are too many. A puzzle can have {max_trials} at most."
}
