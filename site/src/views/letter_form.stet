// The fields in which a letter and its postscripts are typed.
import icons { Icon }
import ../rules/draft { Afterthought, Draft }
import ../rules/letter { Subject, label, longest_body }
import ../writing

pub view LetterFields() {
  live typed = writing.current
  live room = longest_body - @typed.body.char_count()

  <label>
    "Greeting"
    <input
      value={@typed.greeting}
      placeholder="Dear …,"
      on.input={writing.change(it => it.greeting = copy value)}
    />
  </label>
  <label>
    <span class="caption">
      "Letter"
      <small class.danger={@room < 0}>
        if @room < 0 { "{-@room} too many" } else { "{@room} left" }
      </small>
    </span>
    <textarea
      aria-label="Letter"
      rows="4"
      value={@typed.body}
      on.input={writing.change(it => it.body = copy value)}
    ></textarea>
  </label>
  <div class="pair">
    <label>
      "Closing"
      <input
        value={@typed.closing}
        placeholder="Love,"
        on.input={writing.change(it => it.closing = copy value)}
      />
    </label>
    <label>
      "Your name"
      <input value={@typed.name} on.input={writing.change(it => it.name = copy value)}/>
    </label>
  </div>
}

pub view PostscriptFields() {
  fn add() {
    writing.change(it => it.add())
    Window.focus("afterthought-{writing.current.afterthoughts.size - 1}")
  }

  <ul aria-label="Postscripts" tabindex="-1">
    for index, afterthought in writing.current.afterthoughts {
      <PostscriptRow typed={writing.current} index={index} afterthought={afterthought}/>
    }
  </ul>
  <button type="button" class="add" disabled={not writing.current.can_add()} on.click={add()}>
    <Icon name={icons.plus}/>"Add a postscript"
  </button>
}

view PostscriptRow(typed: Draft, index: Int, afterthought: Afterthought) {
  live choices = typed.choices(index)
  live chosen = @choices.find_where(it => it.0 == typed.subject_of(index)) else -1

  fn retype(text: Str) {
    id = afterthought.id
    writing.change(it => {
      for edit other in it.afterthoughts {
        if other.id == id { other.text = text }
      }
    })
  }

  fn choose(number: Int) {
    (id, topic) = (afterthought.id, typed.topic_for((@choices.get(number) else return).0))
    writing.change(it => {
      for edit other in it.afterthoughts {
        if other.id == id { other.topic = topic }
      }
    })
  }

  fn remove() {
    id = afterthought.id
    writing.change(it => it.remove(id))
  }

  <li>
    <b aria-hidden="true">{label(index)}</b>
    <input
      id="afterthought-{index}"
      aria-label={label(index)}
      value={afterthought.text}
      on.input={retype(value)}
    />
    <button
      type="button"
      class="ghost icon"
      aria-label="Remove the {label(index)}"
      on.click={remove()}
    >
      <Icon name={icons.x}/>
    </button>
    <small aria-hidden="true">"about"</small>
    <select aria-label="What the {label(index)} is about" value={@chosen} on.change={choose(value)}>
      <option value="-1" disabled>"Choose a passage"</option>
      for number, choice in @choices key number { <option value={number}>{choice.1}</option> }
    </select>
  </li>
}
