// The title, the request and the par of a puzzle that's being set, and who will read it.
import ../art/people { Portrait }
import ../rules/challenges { max_par, max_request, max_title, readers_with }
import ../rules/readers { Reader }
import ../saved

pub view Words() {
  fn choose(reader: Reader, is_chosen: Bool) {
    saved.change_setting(it => {
      others = it.plan.readers.filter(other => other != reader)
      it.plan.readers = readers_with(if is_chosen { others + [reader] } else { others })
    })
  }

  // The fields have no maxlength, which would count an emoji as two, and cut a paste short unseen.
  <section class="brief paper">
    <header>
      <h1>"Set a puzzle"</h1>
      <label>
        <span>"Par"</span>
        <select
          aria-label="Par"
          value={saved.setting.chosen_par}
          on.change={saved.change_setting(it => it.chosen_par = value)}
        >
          <option value="">"Same as my spell"</option>
          for par in 1..=max_par { <option value={par}>{par}</option> }
        </select>
      </label>
    </header>
    <label>
      <Caption name="Title" text={saved.setting.title} most={max_title}/>
      <input
        aria-label="Title"
        aria-invalid={saved.setting.title.char_count() > max_title}
        dir="auto"
        value={saved.setting.title}
        on.input={saved.change_setting(it => it.title = copy value)}
      />
    </label>
    <label>
      <Caption name="Request" text={saved.setting.request} most={max_request}/>
      <textarea
        aria-label="Request"
        aria-invalid={saved.setting.request.char_count() > max_request}
        dir="auto"
        value={saved.setting.request}
        on.input={saved.change_setting(it => it.request = copy value)}
      ></textarea>
    </label>
    <div class="apprentices" role="group" aria-label="Apprentices">
      <span>"The wizard and"</span>
      for reader in Reader.all if reader != :wizard {
        <label data-tip="{reader.title} {reader.habit}">
          <input
            type="checkbox"
            aria-label="{reader.title} reads too"
            checked={saved.setting.plan.readers.has(reader)}
            on.change={choose(reader, checked)}
          />
          <Portrait reader={reader}/>
          {reader.title}
        </label>
      }
    </div>
  </section>
}

view Caption(name: Str, text: Str, most: Int) {
  <span class="caption">
    {name}
    <small class.over={text.char_count() > most}>"{text.char_count()}/{most}"</small>
  </span>
}
