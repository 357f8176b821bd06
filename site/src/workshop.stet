// Where a ford is made: its picture, beside the form that sets it.
import icons { Icon }
import ./pile { SlabSample }
import ./play/draft { Draft, Entry }
import ./play/words { describe_flaw }
import ./rules/design { Design, most_rocks, most_slabs }
import ./stage { Preview }
import ./state/making { Job }
import ./state/sharing
import ./toolbar { IconButton }

pub view Workshop(job: Job) {
  var draft = Draft(Design(job.ford))
  live sketch = @draft.sketch()
  live flaw = @draft.flaw()

  <div class="workshop">
    <section class="stage">
      <hgroup>
        <h2>{@sketch.name}</h2>
        if job.is_change {
          <p>"Changing anything but its name makes this ford untried."</p>
        } else {
          <p>"A new ford of your own."</p>
        }
        if sharing.is_link_waiting { <p>"The link will open once you keep or cancel this."</p> }
      </hgroup>
      <Preview site={@sketch.site()}/>
    </section>
    <form aria-label="The ford's settings" on.submit={making.keep(@draft)}>
      <div class="settings" tabindex="-1">
        <label>
          "Name"
          <input
            autofocus
            autocomplete="off"
            aria-invalid={@flaw == :bad_name}
            value={edit @draft.name}
          />
        </label>
        <div class="pair">
          <Stepper label="Footsteps" entry={edit @draft.footsteps}/>
          <Stepper label="Donkey's weight on each pair of hooves" entry={edit @draft.hoof_weight}/>
          <Stepper label="Near bank's length" entry={edit @draft.near_length}/>
          <Stepper label="Far bank's length" entry={edit @draft.far_length}/>
          <Stepper label="Near bank's height" entry={edit @draft.near_height}/>
          <Stepper label="Far bank's height" entry={edit @draft.far_height}/>
        </div>
        <Rocks draft={edit @draft}/>
        <Slabs draft={edit @draft}/>
      </div>
      <footer>
        <p role="status" class="news bad-news">{@flaw.map(describe_flaw) else ""}</p>
        <button type="button" on.click={making.close()}>"Cancel"</button>
        <button class="primary" disabled={@flaw is not none}>"Keep"</button>
      </footer>
    </form>
  </div>
}

view Rocks(edit draft: Draft) {
  for index in 0..@draft.rocks.size {
    part = "Rock {index + 1}"
    <Part name={part} on.remove={_ = @draft.rocks.remove(index)}>
      <div class="pair">
        <Stepper part={part} label="First footstep" entry={edit @draft.rocks[index].footstep}/>
        <Stepper part={part} label="Width" entry={edit @draft.rocks[index].width}/>
      </div>
    </Part>
  }
  <button type="button" disabled={@draft.rocks.size >= most_rocks} on.click={@draft.add_rock()}>
    <Icon name={icons.plus}/>"Add a rock (up to {most_rocks})"
  </button>
}

view Slabs(edit draft: Draft) {
  for index, slab in @draft.sketch().site().pile key index {
    part = "Slab {index + 1}"
    <Part name={part} on.remove={_ = @draft.slabs.remove(index)}>
      <SlabSample slab={slab}/>
      <div class="trio">
        <Stepper part={part} label="Width" entry={edit @draft.slabs[index].width}/>
        <Stepper part={part} label="Height" entry={edit @draft.slabs[index].height}/>
        <Stepper part={part} label="Weight" entry={edit @draft.slabs[index].weight}/>
      </div>
    </Part>
  }
  <button type="button" disabled={@draft.slabs.size >= most_slabs} on.click={@draft.add_slab()}>
    <Icon name={icons.plus}/>"Add a slab (up to {most_slabs})"
  </button>
}

view Part(name: Str, children: view(), on.remove) {
  <div class="part" role="group" aria-label={name}>
    <b>{name}</b>
    children()
    <IconButton type="button" label="Remove {name}" on.click={on.remove()}>
      <Icon name={icons.x}/>
    </IconButton>
  </div>
}

// The Tab key passes over the buttons, since Up and Down do the same.
view Stepper(label: Str, edit entry: Entry, part: Str = "") {
  live name = if part.is_empty() { "{label}" } else { "{part}: {label}" }

  <div class="stepper">
    <span aria-hidden="true">{label}</span>
    <button
      type="button"
      class="icon"
      tabindex="-1"
      aria-label="{@name}, less"
      on.click={@entry.step(-1)}
    >
      <Icon name={icons.minus}/>
    </button>
    <input
      inputmode="numeric"
      autocomplete="off"
      aria-label={@name}
      aria-invalid={not @entry.is_allowed()}
      value={@entry.text}
      on.input={@entry.enter(value)}
      on.keydown.up.prevent={@entry.step(1)}
      on.keydown.down.prevent={@entry.step(-1)}
    />
    <button
      type="button"
      class="icon"
      tabindex="-1"
      aria-label="{@name}, more"
      on.click={@entry.step(1)}
    >
      <Icon name={icons.plus}/>
    </button>
  </div>
}
