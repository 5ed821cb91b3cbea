// The bars of buttons above and below the picture.
import icons { Icon }
import ./challenges { Challenge }
import ./cloud { Weather }
import ./drafting
import ./playback
import ./pointing
import ./saving
import ./scenes { Scene }
import ./session
import ./sound
import ./street { Street }
import ./tally { Count, Tally }
import ./tools { Tool }
import ./wins
import ./wording

table icon_for(tool: Tool) -> icons.Drawing {
  :dig   => icons.shovel
  :fill  => icons.brick_wall
  :lid   => icons.disc
  :grate => icons.columns_4
  :vent  => icons.fan
}

pub view TopBar(figures: Tally) {
  <header>
    <h1>"Dancing Manhole Covers"</h1>
    <select
      aria-label="Street"
      value={Text(drafting.street.name())}
      on.change={session.pick(Street.named(value) else panic("the picker has no other names"))}
    >
      <optgroup label="Free play">
        for scene in Scene.all { <option value={scene.name}>{scene.title}</option> }
      </optgroup>
      <optgroup label="Challenges">
        for challenge in Challenge.all {
          record = wins.record_of(challenge, saving.all_wins)
          <option value={challenge.name}>{wording.title(challenge, record)}</option>
        }
      </optgroup>
    </select>
    <button
      class="ghost icon"
      aria-label="Start over"
      data-tip="Start over"
      on.click={session.start_over()}
    >
      <Icon name={icons.rotate_ccw}/>
    </button>
    <button
      class="ghost icon"
      aria-label="Pump out"
      data-tip={if playback.is_on_trial { "Call off the trial, and pump out" } else { "Pump out" }}
      data-tip-keys="o"
      on.click={playback.pump_out()}
    >
      <Icon name={icons.droplet_off}/>
    </button>
    <button
      class="ghost icon"
      aria-label="Pause"
      data-tip="Pause"
      data-tip-keys="p"
      aria-pressed={playback.is_paused}
      on.click={playback.toggle_pause()}
    >
      <Icon name={if playback.is_paused { icons.play } else { icons.pause }}/>
    </button>
    <dl class="figures">
      <div class="water"><dt>"Water"</dt><dd>{sum(figures.water)}</dd></div>
      <div class="air"><dt>"Air"</dt><dd>{sum(figures.air)}</dd></div>
      <div class="trapped"><dt>"Trapped air"</dt><dd>{figures.trapped.with_commas()}</dd></div>
      <div class="hops"><dt>"Hops"</dt><dd>{figures.hops.with_commas()}</dd></div>
      <div class="turns">
        <dt>"In turn"</dt><dd>"{figures.in_turn}, best {figures.longest_run}"</dd>
      </div>
    </dl>
  </header>
}

fn sum(count: Count) -> Text {
  "{count.entered.with_commas()} in − {count.left.with_commas()} out = {count.here.with_commas()}"
}

pub view ToolBar() {
  <footer>
    <div class="segmented" role="group" aria-label="Tool">
      for tool in Tool.all {
        <button
          aria-pressed={tool == pointing.tool}
          data-tip={tool.label}
          data-tip-keys={tool.key}
          on.click={pointing.choose_tool(tool)}
        >
          <Icon name={icon_for(tool)}/>{tool.label}
        </button>
      }
    </div>
    <button
      class="ghost icon"
      aria-label="Undo"
      data-tip="Undo"
      disabled={not session.can_undo}
      on.click={session.undo()}
    >
      <Icon name={icons.undo_2}/>
    </button>
    <button
      class="ghost icon"
      aria-label="Redo"
      data-tip="Redo"
      disabled={not session.can_redo}
      on.click={session.redo()}
    >
      <Icon name={icons.redo_2}/>
    </button>
    <p class="hint">
      <span>
        {
          if drafting.challenge is some(challenge) {
            wording.hint(challenge)
          } else {
            drafting.scene.note()
          }
        }
      </span>
      <span class="muted">{pointing.tool.hint}</span>
    </p>
    <select
      aria-label="Weather"
      disabled={playback.is_on_trial}
      value={playback.weather}
      on.change={playback.choose_weather(value)}
    >
      for weather in Weather.all { <option value={weather.name}>{weather.label}</option> }
    </select>
    <button
      class="ghost icon"
      aria-label="Sound"
      data-tip="Hear the lids"
      aria-pressed={sound.is_on}
      on.click={sound.toggle()}
    >
      <Icon name={if sound.is_on { icons.volume_2 } else { icons.volume_x }}/>
    </button>
  </footer>
}
