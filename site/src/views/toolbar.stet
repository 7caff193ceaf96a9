// The bar along the top of the page, and the tools above the sheet.
import icons { Icon }
import uploads
import widgets/menus
import ../example/example
import ../rules/shot { Shot }
import ../state/commands { Action }
import ../state/files
import ../state/focus
import ../state/project
import ../state/typing

pub view TopBar() {
  <header class="top-bar">
    <Icon name={icons.clapperboard}/>
    <span class="brand-name wide-only">"Exposure Sheet"</span>
    <hgroup>
      <h1>{project.shot.title}</h1>
      <p>
        "{project.shot.length.with_noun("frame", "frames")} at {project.shot.frame_rate} a second"
      </p>
    </hgroup>
    <Tool id={:recording} class="recording" aria-label="Recording">
      <Icon name={icons.audio_lines}/>
      <span class="wide-only">{project.shot.recording?.name else "Recording"}</span>
    </Tool>
    <Tool id={:undo} class="icon" aria-label="Undo"><Icon name={icons.undo_2}/></Tool>
    <Tool id={:redo} class="icon" aria-label="Redo"><Icon name={icons.redo_2}/></Tool>
    <FileButtons/>
    <Tool id={:help} class="icon" aria-label="Help"><Icon name={icons.circle_question_mark}/></Tool>
  </header>
}

view FileButtons() {
  <uploads.FileButton
    class="ghost icon"
    aria-label="Open a file"
    data-tip="Open a saved shot"
    accept=".json"
    multiple={false}
    on.files={for file in value { files.open(file) }}
  >
    <Icon name={icons.folder_open}/>
  </uploads.FileButton>
  <menus.Menu class="ghost" aria-label="Shot">
    view label() { "Shot" <Icon name={icons.chevron_down}/> }
    <menus.MenuItem on.click={commands.run(:settings)}>"Title, length and rate…"</menus.MenuItem>
    <menus.MenuItem on.click={commands.run(:add_frames)}>"Add frames…"</menus.MenuItem>
    <menus.MenuItem on.click={commands.run(:cut_frames)}>"Cut frames…"</menus.MenuItem>
    <menus.MenuItem on.click={commands.run(:slide)}>"Slide the dialogue…"</menus.MenuItem>
    <menus.MenuItem on.click={files.save()}>"Save as a file"</menus.MenuItem>
    <menus.MenuItem on.click={files.export_csv()}>"Export for a spreadsheet"</menus.MenuItem>
    <menus.MenuItem on.click={files.start(Shot("Untitled shot", 72))}>
      "Start a blank shot"
    </menus.MenuItem>
    <menus.MenuItem on.click={files.start(example.hello_frog())}>"Load the example"</menus.MenuItem>
  </menus.Menu>
}

pub view Toolbar() {
  <div class="toolbar" role="group" aria-label="Tools">
    <Tool id={:retime}><Icon name={icons.unfold_vertical}/>"Retime"</Tool>
    <Tool id={:cycle}><Icon name={icons.repeat}/>"Cycle"</Tool>
    <Tool id={:pin}>
      if commands.is_on_pin {
        <Icon name={icons.pin_off}/> "Unpin"
      } else {
        <Icon name={icons.pin}/> "Pin"
      }
    </Tool>
    <Tool id={:cross}><Icon name={icons.x}/>"Empty"</Tool>
    <Tool id={:clear}><Icon name={icons.eraser}/>"Rub out"</Tool>
    <Tool id={:layers}><Icon name={icons.layers}/>"Layers"</Tool>
    <select
      aria-label="Typing step"
      data-tip="How far Enter moves down"
      value={typing.step}
      on.change={
        typing.set_step(value)
        focus.give_to_sheet()
      }
    >
      <option value="1">"On ones"</option>
      <option value="2">"On twos"</option>
      <option value="3">"On threes"</option>
      <option value="4">"On fours"</option>
    </select>
  </div>
}

view Tool(id: Action, children: view(), ...button) {
  <button
    class="ghost"
    disabled={not commands.is_available(id)}
    data-tip={id.label}
    data-tip-keys={if id.keys.size == 1 { some(id.keys.upper_ascii()) } else { none }}
    on.click={commands.run(id)}
    ...
  >
    children()
  </button>
}
