// What a screen shows until it has something to work on.
import ../job
import ../screens

pub view NotReady() {
  <div class="empty card">
    if job.joint.cables.is_empty() {
      <p>"This joint has no cables yet."</p>
      <button class="primary" on.click={screens.show(:cables)}>"Enter the cables"</button>
    } else {
      <p>"No splices are planned yet."</p>
      <button class="primary" on.click={screens.show(:plan)}>"Plan the splices"</button>
    }
  </div>
}
