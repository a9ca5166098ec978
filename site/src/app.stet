import icons { Icon }
import site
import widgets/dialog
import widgets/tabs
import widgets/toasts
import widgets/tooltips
import ./changes
import ./files
import ./job
import ./light_test { DeviceClock, WallClock }
import ./other_tabs
import ./questions
import ./rules/joint { Joint }
import ./screens { Screen }
import ./undoing
import ./unread
import ./views/break_dialog { BreakDialog }
import ./views/cables_screen { CablesScreen }
import ./views/diagram_screen { DiagramScreen }
import ./views/find_screen { FindScreen }
import ./views/joint_menu { ExampleNotice, JointMenu }
import ./views/not_ready { NotReady }
import ./views/plan_screen { PlanScreen }
import ./views/splice_screen { SpliceScreen }
import ./views/unread_notices { UnreadNotices }
import ./views/unsaved_warning { UnsavedWarning }
import ./words

with WallClock = DeviceClock {}

// There's often no signal beside the road.
const config = site.Config { base: "./", offline: site.Offline { files: ["icon.svg"] } }

// On every screen, it takes a yes about those very strands to mark them dark.
claim before Joint.mark_dark(_, ends) { questions.confirm_dark(ends) returned true }

// A try counts as tested for light only if the answer for its own splice still stands.
claim before Joint.fuse(_, slot, _, is_tested) {
  if is_tested { light_test.is_tested(slot) returned true }
}

// So does the opening of an existing splice.
claim before Joint.open_existing(_, slot, is_tested) {
  if is_tested { light_test.is_tested(slot) returned true }
}

// A plan is changed a whole run at a time, which is when provisional splices are settled.
claim never uses Joint.plan except [Joint.plan_run]

// Another joint never takes this one's place without the check for work that would be lost.
claim before changes.open(_, _) { files.confirm_close returned true }

// Every question is asked by the function that sees whether the joint has changed meanwhile.
claim never uses dialog.confirm except [questions.confirm]

// The joint is saved only by the function that looks for a newer one first.
claim never uses Storage.set except [other_tabs.save_unless_behind, screens.show, unread.discard]

// It takes a yes to discard a joint that can't be read.
claim before unread.discard(_, _) { questions.confirm returned true }

view Page() {
  <div class="page">
    <header class="top">
      <img src="icon.svg" alt="" width="40" height="40"/>
      <hgroup>
        <p>"Fiber Splicing Guide"</p>
        <h1>{words.title(job.joint)}</h1>
      </hgroup>
      <button
        class="ghost icon"
        aria-label="Undo"
        data-tip="Undo"
        disabled={not undoing.can_undo}
        on.click={undoing.travel(:back)}
      >
        <Icon name={icons.undo_2}/>
      </button>
      // It isn't called Redo, which here means making a splice again.
      <button
        class="ghost icon"
        aria-label="Restore"
        data-tip="Restore what was undone"
        disabled={not undoing.can_redo}
        on.click={undoing.travel(:forward)}
      >
        <Icon name={icons.redo_2}/>
      </button>
      <JointMenu/>
    </header>
    <UnreadNotices/>
    if job.is_example { <ExampleNotice/> }
    <nav>
      <tabs.Tabs
        id="screens"
        aria-label="Steps"
        items={Screen.all}
        selected={screens.shown}
        on.select={screens.show(value)}
      >
        view label(screen) { {screen.label} }
      </tabs.Tabs>
    </nav>
    if job.is_unsaved { <UnsavedWarning/> }
    <main>
      <tabs.Panel id="screens" class="screen">
        match screens.shown {
          :splice | :diagram if not job.joint.has_any_splice() => <NotReady/>
          :find if job.joint.cables.is_empty() => <NotReady/>
          :cables => <CablesScreen/>
          :plan => <PlanScreen/>
          :splice => <SpliceScreen/>
          :diagram => <DiagramScreen/>
          :find => <FindScreen/>
        }
      </tabs.Panel>
    </main>
    <BreakDialog/>
    <dialog.ConfirmDialog/>
    <tooltips.Tooltips/>
    <toasts.ToastList/>
  </div>
}
