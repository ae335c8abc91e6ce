// Plays the family's history on the tree and the sentences, from the ancestor to the present.
import icons { Icon }
import ../rules/family { ScriptId }
import ../rules/timeline { Stage, stage_at, total_generations }
import ../studio

// This is none while the page shows the present.
var rewound_to: Int? = none
var is_playing = false

live present = total_generations(studio.family)
live time = min(@rewound_to else @present, @present)

// Until a script has begun, it's shown as the forebear that will become it.
pub fn stage_of(id: ScriptId) -> Stage { stage_at(studio.family, id, @time) }

task play {
  run while @is_playing

  while @time < @present {
    await sleep(500ms)
    @rewound_to = @time + 1
  }

  @is_playing = false
}

// An edit would seem to do nothing if the page stayed in a time before it takes effect.
task return_to_present {
  restart on studio.family

  @is_playing = false
  @rewound_to = none
}

fn toggle() {
  if not @is_playing and @time == @present { @rewound_to = 0 }
  @is_playing = not @is_playing
}

fn go_to(generation: Int) {
  @is_playing = false
  @rewound_to = generation
}

pub view Controls() {
  <div class="replay">
    if @present == 0 {
      <span>"Press + under the ancestor to hand it down to its first daughter."</span>
    } else {
      <button class="small" on.click={toggle()}>
        if @is_playing {
          <Icon name={icons.pause}/>"Pause"
        } else {
          <Icon name={icons.play}/>"Watch it drift"
        }
      </button>
      <input
        type="range"
        aria-label="Time"
        min="0"
        max={@present}
        value={@time}
        on.input={go_to(value)}
      />
      <span>"Generation {@time} of {@present}"</span>
    }
  </div>
}
