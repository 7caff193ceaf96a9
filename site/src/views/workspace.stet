// Lays out the sheet beside the preview and the work list, or on a phone as two tabs.
import extra/panes { Pane, Panes }
import widgets/tabs
import ../state/focus
import ./preview { Preview }
import ./sheet { Sheet }
import ./status_bar { StatusBar }
import ./toolbar { Toolbar }
import ./work_list { WorkList }

const layout = [
  Pane { label: "Sheet", least: 400 },
  Pane { label: "Preview and work list", least: 340 },
]

var is_narrow = has_narrow_window()

task follow_window {
  loop {
    await Window.wait_for(["resize"])
    @is_narrow = has_narrow_window()
  }
}

fn has_narrow_window() -> Bool { Window.size().0 < 760 }

pub view Workspace() {
  <div class="workspace">
    if @is_narrow {
      <tabs.Panel id="halves" class="panel"><Half index={focus.open_half}/></tabs.Panel>
      <tabs.Tabs
        id="halves"
        class="switcher"
        aria-label="Show"
        items={[0, 1]}
        selected={focus.open_half}
        on.select={focus.open(value)}
      >
        view label(index) { {layout[index].label} }
      </tabs.Tabs>
    } else {
      <Panes panes={layout}>
        view pane(index) { <Half index={index}/> }
      </Panes>
    }
  </div>
}

view Half(index: Int) {
  <div class="half">
    if index == 0 { <Toolbar/> <Sheet/> <StatusBar/> } else { <Preview/> <WorkList/> }
  </div>
}
