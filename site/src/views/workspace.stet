// Lays out the sheet, with the preview and the work list beside it.
import extra/panes { Pane, Panes }
import ./preview { Preview }
import ./sheet { Sheet }
import ./status_bar { StatusBar }
import ./toolbar { Toolbar }
import ./work_list { WorkList }

const layout = [
  Pane { label: "Sheet", least: 400 },
  Pane { label: "Preview and work list", least: 340 },
]

pub view Workspace() {
  <div class="workspace">
    <Panes panes={layout}>
      view pane(index) {
        <div class="column">
          if index == 0 { <Toolbar/> <Sheet/> <StatusBar/> } else { <Preview/> <WorkList/> }
        </div>
      }
    </Panes>
  </div>
}
