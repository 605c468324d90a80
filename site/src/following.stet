// Choosing a rider to follow, and what the page says about them.
import icons { Icon }
import text_search
import widgets/combobox
import ./focus
import ./state
import ./words { checkpoint_name, situation_name, standing }

const most_suggestions = 12

fn riders_matching(query: Str) -> List<Size> {
  var found = List<Size>()
  for number, rider in state.race.riders {
    if text_search.contains("{rider.name} {rider.team}", query.trim()) { found.push(number) }
  }

  found.truncate(most_suggestions)
  found
}

pub view RiderSearch() {
  var query = ""

  <div class="search">
    <combobox.Combobox
      aria-label="Follow a rider"
      placeholder="Follow a rider…"
      text={@query}
      options={riders_matching(@query)}
      mode={:auto_highlight}
      no_options="No rider or team has that name."
      on.input={@query = value}
      on.pick={
        focus.follow(value)
        @query = ""
      }
    >
      view row(number) {
        if state.race.riders.get(number) is some(rider) {
          "{rider.name} " <small class="muted">{rider.team}</small>
        }
      }
    </combobox.Combobox>
  </div>
}

// A rider's name, which follows them and brings the picture into view.
pub view RiderButton(rider: Size, name: Str) {
  <button
    class="link rider"
    aria-label="Follow {name}"
    on.click={
      focus.follow(rider)
      Window.scroll_into_view("picture")
    }
  >
    {name}
  </button>
}

pub view Followed(number: Size) {
  rider = state.race.riders.get(number) else return

  <section id="followed" aria-label="The rider you're following">
    <header>
      <h3>{rider.name}</h3>
      <span class="muted">{rider.team}</span>
      <button class="ghost small" on.click={focus.stop_following()}>
        <Icon name={icons.x}/>"Stop following"
      </button>
    </header>
    <ol>
      for at, stage in state.story.stages key at {
        <li>
          <small>{checkpoint_name(state.story, at)}</small>
          <strong>{standing(stage, number)}</strong>
          if stage.situations[number] is :pack(_) {
            <span>{situation_name(stage, stage.situations[number]).trim_prefix("the ")}</span>
          }
        </li>
      }
    </ol>
  </section>
}
