// The form for the shot's title, length and frame rate.
import unicode
import ../rules/frames { FrameCount, max_frames }
import ../rules/rehearsal { Outcome, rehearse }
import ../rules/shot { FrameRate, Name, Shot }
import ../state/commands
import ../state/project
import ./form_parts { FormDialog, NumberField, Problem }

pub view SettingsForm() {
  var title: Text = project.shot.title
  var length: Int? = project.shot.length
  var frame_rate: Int? = project.shot.frame_rate

  live outcome = outcome_of(project.shot, @title, @length, @frame_rate)

  fn accept() {
    :done(changed) = @outcome else return
    project.change(shot => shot = changed)
    commands.close_dialog()
  }

  <FormDialog
    title="Shot settings"
    accept="Apply"
    can_accept={@outcome is :done(_)}
    on.accept={accept()}
  >
    <label>"Title" <input autocomplete="off" maxlength="40" value={edit @title}/></label>
    <div class="row">
      <NumberField label="Length in frames" number={edit @length}/>
      <NumberField label="Frames a second" number={edit @frame_rate}/>
    </div>
    match @outcome {
      :done(shot) => if shot.length < project.shot.length {
        <p class="alert warning">"Anything after frame {shot.length} will be cut."</p>
      }
      :refused(reason) => <Problem reason={reason}/>
    }
  </FormDialog>
}

fn outcome_of(shot: Shot, title: Str, length: Int?, frame_rate: Int?) -> Outcome {
  name = Name.of(unicode.trim(title)) else return :refused("Give the shot a short title.")
  frames = FrameCount.of(length else 0) else return :refused("A shot has 1 to {max_frames} frames.")
  rate = FrameRate.of(frame_rate else 0) else return :refused("The rate has to be from 1 to 60.")
  rehearse(shot, it => {
    it.title = name
    it.set_frame_rate(rate)
    it.set_length(frames)
  })
}
