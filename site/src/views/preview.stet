// The light table, which shows one frame of the shot and plays it.
import icons { Icon }
import ../rules/frames { Frame }
import ../rules/shot { Layer, Shot }
import ../rules/subtitle
import ../state/commands
import ../state/hearing
import ../state/playback
import ../state/project
import ../state/retiming
import ../state/selection
import ../state/sketching
import ./stage { Stage }

pub view Preview() {
  live shot = retiming.shown_shot

  <section class="preview dark" aria-label="Preview">
    <div class="screen">
      <div class="paper">
        <Stage shot={@shot} frame={playback.frame}/>
        if sketching.is_sketching {
          <PencilBar/>
        } else {
          <Subtitle shot={@shot} frame={playback.frame}/>
        }
      </div>
      <ul class="cards" aria-label="Drawings on this frame">
        for layer in @shot.layers { <Card layer={layer} frame={playback.frame}/> }
      </ul>
    </div>
    <Transport shot={@shot}/>
  </section>
}

view Subtitle(shot: Shot, frame: Frame) {
  <p class="subtitle">
    for syllable in subtitle.line_at(shot.dialogue, frame) {
      <span class.spoken={syllable.frame <= frame}>{syllable.text}</span>
      if not syllable.text.ends_with("-") { " " }
    }
  </p>
}

view PencilBar() {
  <div class="pencil-bar light">
    if sketching.target is some(target) and project.shot.layers.get(target.layer) is some(layer) {
      <span>"Sketching " <b>"{layer.name} {target.drawing}"</b></span>
      <button
        class="small"
        disabled={not layer.sketches.has(target.drawing)}
        on.click={sketching.wipe()}
      >
        "Wipe"
      </button>
    } else {
      <span>"Put the cursor on a drawing to sketch it."</span>
    }
  </div>
}

view Card(layer: Layer, frame: Frame) {
  exposure = layer.track.exposure_at(frame)
  drawing = layer.track.drawing_at(frame)

  <li
    class="cel ink-{layer.id}"
    class.pinned={exposure?.is_pinned else false}
    class.bare={drawing is none}
  >
    <small>"{layer.name} "</small>
    <b>{drawing.map(number => "{number}") else "–"}</b>
    if exposure?.is_pinned else false { <Icon name={icons.pin}/> }
  </li>
}

view Transport(shot: Shot) {
  <div class="transport">
    <button
      class="primary"
      data-tip="Play or pause"
      data-tip-keys="Space"
      on.click={commands.run(:play)}
    >
      if playback.is_playing {
        <Icon name={icons.pause}/> "Pause"
      } else {
        <Icon name={icons.play}/> "Play"
      }
    </button>
    <input
      type="range"
      aria-label="Frame"
      min="1"
      max={shot.length}
      value={Int(playback.frame + 1)}
      on.input={selection.go_to_frame(value - 1)}
    />
    <span id="counter">"{playback.frame + 1} / {shot.length}"</span>
    if shot.recording is not none {
      <label class="mute" data-tip="Silence the recording" data-tip-keys="M">
        <input
          type="checkbox"
          role="switch"
          checked={hearing.is_muted}
          on.change={commands.run(:mute)}
        />
        "Mute"
      </label>
    }
    <button
      aria-pressed={sketching.has_pencil}
      data-tip="Draw on the paper"
      data-tip-keys="S"
      on.click={commands.run(:sketch)}
    >
      <Icon name={icons.pencil}/>"Sketch"
    </button>
  </div>
}
