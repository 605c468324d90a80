import icons { Icon }
import widgets/toasts
import ./editor { Editor, open_editor }
import ./focus
import ./following { Followed, RiderSearch }
import ./picture { Picture }
import ./poster
import ./replay
import ./report { Crossings, Ledger }
import ./riders { Riders }
import ./state
import ./tally { tally }
import ./words { headline }

view Page() {
  <div
    class="page dark"
    on.keydown.escape={if replay.progress is none { focus.step_back() } else { replay.finish() }}
  >
    <Masthead/>
    <main>
      if state.is_unreadable {
        <p id="unreadable" class="danger">
          "Your saved times can’t be read, so this is the sample. Edit the times to see why."
        </p>
      }
      <div class="heading">
        <hgroup>
          <div class="row">
            <h2>{state.title}</h2> if state.is_sample {
              <span class="badge">"A made-up sample"</span>
            }
          </div>
          <p id="headline">{headline(state.story)}</p>
          <p id="tally">{tally(state.lines)}</p>
        </hgroup>
        <GapSlider/>
        <RiderSearch/>
      </div>
      <figure id="picture">
        <Picture/>
        if focus.followed is some(rider) { <Followed number={rider}/> }
        <Legend/>
      </figure>
      if not state.notes.is_empty() { <p id="notes" class="muted">{state.notes.join(" ")}</p> }
      <div class="report"><Crossings/><Ledger/></div>
      <Riders key={(state.entry.times, state.entry.choices)}/>
    </main>
    <Editor/>
    <toasts.ToastList/>
  </div>
}

view Masthead() {
  <header class="masthead">
    <h1><Icon name={icons.wind}/>"How the Pack Broke"</h1>
    <button
      class="ghost"
      on.click={if replay.progress is none { replay.play() } else { replay.finish() }}
    >
      if replay.progress is none {
        <Icon name={icons.play}/>"Replay"
      } else {
        <Icon name={icons.square}/>"Stop"
      }
    </button>
    <button class="ghost" on.click={poster.save_poster()}>
      <Icon name={icons.image_down}/>"Save picture"
    </button>
    <button id="edit" class="primary" on.click={open_editor()}>
      <Icon name={icons.clipboard_paste}/>
      if state.is_sample and not state.is_unreadable {
        "Paste your times"
      } else {
        "Edit the times"
      }
    </button>
  </header>
}

view GapSlider() {
  <label class="gap">
    <span>"A pack breaks at a gap over " <strong>"{state.gap_seconds} s"</strong></span>
    <input
      type="range"
      aria-label="Longest gap within a pack, in seconds"
      min="0"
      max={state.longest_gap}
      value={state.gap_seconds}
      on.input={state.set_gap(value)}
    />
  </label>
}

view Legend() {
  <figcaption class="legend">
    <span><i class="key-width"></i>"Width is riders"</span>
    <span><i class="key-time"></i>"Open road is time behind"</span>
    <span><i class="key-missing"></i>"Missing: no time here"</span>
    <span><Icon name={icons.x} class="key-out"/>"Out: marked DNF"</span>
    <label>
      <input
        type="checkbox"
        role="switch"
        checked={state.spacing == :magnified}
        on.change={state.magnify(checked)}
      />
      "Magnify the front"
    </label>
    <span class="hint">
      if focus.pinned is none {
        "Point at a ribbon to see its riders. Click or tap to pin them."
      } else {
        "Pick a rider to follow, or anywhere else to close."
      }
    </span>
  </figcaption>
}
