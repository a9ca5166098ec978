import ../rules/route { Loss }
import ../typed_loss { TypedLoss }

pub view LossForm(id: HtmlName, label: Str, verb: Str, on.enter: Loss) {
  var typed: TypedLoss? = none

  fn enter() {
    loss = replace(edit @typed, none)?.loss else return
    on.enter(loss)
  }

  <form on.submit={enter()}>
    <label for={id}>{label}</label>
    <span class="input">
      <input id={id} inputmode="decimal" autocomplete="off" required value={edit @typed}/>
      "dB"
    </span>
    <button class="primary">{verb}</button>
  </form>
}
