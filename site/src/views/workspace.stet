// Lays out the sheet beside the preview and the work list, or on a phone as two tabs.
import extra/panes { Pane, Panes }
import widgets/tabs
import ../state/focus { Half }
import ./preview { Preview }
import ./sheet { Sheet }
import ./status_bar { StatusBar }
import ./toolbar { Toolbar }
import ./work_list { WorkList }

table pane_for(half: Half) -> Pane {
  :sheet   => Pane { label: "Sheet", least: 400 }
  :preview => Pane { label: "Preview and work list", least: 340 }
}

const layout = Half.all.map(pane_for)

var is_narrow = has_narrow_window()

task follow_window {
  loop {
    await Window.wait_for(["resize"])
    @is_narrow = has_narrow_window()
  }
}

fn has_narrow_window() -> Bool { Window.size().0 < 760 }

pub view Workspace() {
  <div class="workspace">
    if @is_narrow {
      <tabs.Panel id="halves" class="panel"><Contents half={focus.open_half}/></tabs.Panel>
      <tabs.Tabs
        id="halves"
        class="switcher"
        aria-label="Show"
        items={Half.all}
        selected={focus.open_half}
        on.select={focus.open(value)}
      >
        view label(half) { {pane_for(half).label} }
      </tabs.Tabs>
    } else {
      <Panes panes={layout}>
        view pane(index) { <Contents half={Half.all[index]}/> }
      </Panes>
    }
  </div>
}

view Contents(half: Half) {
  <div class="half">
    if half == :sheet { <Toolbar/> <Sheet/> <StatusBar/> } else { <Preview/> <WorkList/> }
  </div>
}
