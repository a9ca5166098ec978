import widgets/toasts
import ./job
import ./views/splice_screen { SpliceScreen }

view Page() {
  <div class="page">
    <header class="top">
      <img src="icon.svg" alt="" width="40" height="40"/>
      <hgroup>
        <p>"Fiber Splicing Guide"</p>
        <h1>{job.joint.settings.name}</h1>
      </hgroup>
    </header>
    <main><SpliceScreen/></main>
    <toasts.ToastList/>
  </div>
}
