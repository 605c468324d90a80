// The race in words, below the picture.
import icons { Icon }
import ./following { RiderButton }
import ./ledger { events_at }
import ./state
import ./words { checkpoint_detail, checkpoint_name, deed, doubt, route }

pub view Crossings() {
  <section id="crossings">
    <h3>"Solo moves"</h3>
    if state.crossings.is_empty() {
      <p class="muted">"With this gap, nobody was seen to cross alone between two groups."</p>
    }
    <ul>
      for index, crossing in state.crossings key index {
        <li>
          match crossing.way {
            :bridged => <Icon name={icons.trending_up} class="forward"/>
            :dropped_back => <Icon name={icons.trending_down}/>
            :crossed => <Icon name={icons.move_right}/>
          }
          <p>
            <RiderButton rider={crossing.rider} name={state.race.riders[crossing.rider].name}/>
            " {deed(crossing.way)} {route(state.story, crossing)}"
            if doubt(state.story, crossing) is some(doubt) { <small>{doubt}</small> }
          </p>
        </li>
      }
    </ul>
  </section>
}

pub view Ledger() {
  <section id="ledger">
    <h3>"Checkpoint by checkpoint"</h3>
    <ol>
      for at in 0..state.story.stages.size {
        events = events_at(state.story, at)
        <li>
          <h4>
            {checkpoint_name(state.story, at)}<small>{checkpoint_detail(state.story, at)}</small>
          </h4>
          if not events.is_empty() {
            <div>
              for index, sentence in events key index { <p>{sentence}</p> }
            </div>
          } else if at == 0 {
            <p class="muted">"Everyone has a time."</p>
          } else {
            <p class="muted">"No pack split or merged."</p>
          }
        </li>
      }
    </ol>
  </section>
}
