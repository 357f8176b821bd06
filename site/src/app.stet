// Dry Feet at the Ford: a game of stacking loose slabs across a stream.
import icons { Icon }
import widgets/dialog
import widgets/tabs
import widgets/tooltips
import ./help { Help }
import ./pile { Pile }
import ./play/building { Building }
import ./route { FordTabs, Triumph }
import ./rules/link
import ./stage { Stage }
import ./state/holding
import ./state/keys
import ./state/making
import ./state/moves
import ./state/pointing
import ./state/saves
import ./state/sound
import ./state/trial
import ./state/works
import ./toolbar { IconButton, Toolbar }
import ./workshop { Workshop }
import ./yours { YourFords }

// No handler goes around the proved move, which leaves what's built alone if it topples.
claim never uses Building.replace except [Building.move_slab, works.start_over]

// Nothing is saved in any other way, so no other handler can give stars or wipe them.
claim never uses Storage.set except [
  saves.record_win,
  saves.keep_stack,
  saves.record_visit,
  saves.make,
  saves.receive,
  saves.change,
  saves.delete,
  sound.toggle,
]

// No stack is saved but the one in view.
claim never uses saves.keep_stack except [works.save]

// No hint or fall outlasts the opening of a ford.
claim never uses works.open except [moves.open]

// No ford is received but from a link that has passed its checks, and no link is copied unchecked.
claim before saves.receive(parcel) { link.unpack returned parcel }
claim before Clipboard.write(_) { link.pack returned _ }

// No ford is deleted without asking.
claim before saves.delete(_) { dialog.confirm returned true }

// No slab is picked up while the pointer keeps its hold on another.
claim never uses holding.pick_up except [pointing.pick_up]

view Page() {
  var shows_help = false

  <main
    class="light"
    class.making={making.is_open}
    on.keydown={if not making.is_open { keys.press(event) }}
  >
    <header>
      <h1>"Dry Feet " <i>"at the"</i> " Ford"</h1>
      if not making.is_open { <FordTabs/> }
      <div class="buttons">
        <IconButton label={if sound.is_on { "Mute" } else { "Unmute" }} on.click={sound.toggle()}>
          <Icon name={if sound.is_on { icons.volume_2 } else { icons.volume_x }}/>
        </IconButton>
        <IconButton label="How to play" on.click={@shows_help = true}>
          <Icon name={icons.circle_question_mark}/>
        </IconButton>
      </div>
    </header>
    if making.job is some(job) { <Workshop job={job}/> } else { <Game/> }
    if @shows_help { <Help on.close={@shows_help = false}/> }
    <dialog.ConfirmDialog/>
    <tooltips.Tooltips/>
  </main>
}

view Game() {
  live used = works.built.layout.laid.size.with_noun("slab", "slabs")
  live goal = if works.ford.is_untried() {
    "untried"
  } else {
    "three stars for {works.ford.plan.size}"
  }

  <YourFords/>
  <tabs.Panel id={if works.ford.origin == :village { "fords" } else { "yours" }} class="ford">
    <section class="stage">
      <hgroup>
        <h2>{works.ford.name}</h2>
        if works.ford.origin == :village { <p>{works.ford.story}</p> }
        <p class="tally">"{@used} laid · {@goal}"</p>
        <p class="donkey">
          "The donkey has " <b>"{works.ford.site.hoof_weight}"</b> " on each pair of hooves."
        </p>
      </hgroup>
      <Stage/>
      if trial.won is some(won) { <Triumph won={won}/> }
    </section>
    <section class="yard">
      <Toolbar/>
      <Pile/>
    </section>
  </tabs.Panel>
}
