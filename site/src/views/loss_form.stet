import ../rules/route { Loss }
import ../typed_loss { loss_in, what_is_accepted }

pub view LossForm(id: HtmlName, label: Str, verb: Str, on.enter: Loss) {
  var typed = ""
  var is_refused = false

  fn enter() {
    loss = loss_in(@typed)
    @is_refused = loss is none
    if not @is_refused { @typed = "" }
    on.enter(loss else return)
  }

  <form on.submit={enter()}>
    <label for={id}>{label}</label>
    <span class="input">
      <input id={id} inputmode="decimal" autocomplete="off" required value={edit @typed}/>
      "dB"
    </span>
    <button class="primary">{verb}</button>
    if @is_refused {
      <p class="problem danger" role="alert">{what_is_accepted}</p>
    }
  </form>
}
