import ../rules/route { Loss }

pub view LossForm(id: HtmlName, label: Str, verb: Str, on.enter: Loss) {
  var typed: Loss? = none

  fn enter() {
    loss = replace(edit @typed, none) else return
    on.enter(loss)
  }

  <form on.submit={enter()}>
    <label for={id}>{label}</label>
    <span class="input">
      <input id={id} inputmode="decimal" autocomplete="off" required value={edit @typed}/>
      "dB"
    </span>
    <button class="primary">{verb}</button>
  </form>
}
