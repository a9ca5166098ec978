import icons { Icon }
import widgets/dialog
import widgets/tabs
import widgets/toasts
import widgets/tooltips
import ./job
import ./screens { Screen }
import ./views/cables_screen { CablesScreen }
import ./views/diagram_screen { DiagramScreen }
import ./views/find_screen { FindScreen }
import ./views/plan_screen { PlanScreen }
import ./views/splice_screen { SpliceScreen }

view Page() {
  <div class="page">
    <header class="top">
      <img src="icon.svg" alt="" width="40" height="40"/>
      <hgroup>
        <p>"Fiber Splicing Guide"</p>
        <h1>{job.joint.settings.name}</h1>
      </hgroup>
      <button
        class="ghost icon"
        aria-label="Undo"
        data-tip="Undo"
        disabled={not job.can_undo}
        on.click={job.travel(:back)}
      >
        <Icon name={icons.undo_2}/>
      </button>
      // It isn't called Redo, which here means making a splice again.
      <button
        class="ghost icon"
        aria-label="Restore"
        data-tip="Restore what was undone"
        disabled={not job.can_redo}
        on.click={job.travel(:forward)}
      >
        <Icon name={icons.redo_2}/>
      </button>
    </header>
    <nav>
      <tabs.Tabs
        id="screens"
        aria-label="Steps"
        items={Screen.all}
        selected={screens.shown}
        on.select={screens.show(value)}
      >
        view label(screen) { {screen.label} }
      </tabs.Tabs>
    </nav>
    <main>
      <tabs.Panel id="screens" class="screen">
        match screens.shown {
          :cables => <CablesScreen/>
          :plan => <PlanScreen/>
          :splice => <SpliceScreen/>
          :diagram => <DiagramScreen/>
          :find => <FindScreen/>
        }
      </tabs.Panel>
    </main>
    <dialog.ConfirmDialog/>
    <tooltips.Tooltips/>
    <toasts.ToastList/>
  </div>
}
