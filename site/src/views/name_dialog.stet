import widgets/dialog

pub view NameDialog(title: Str, first_name: Str = "", accept: Str, on.name: Text, on.close) {
  var name: Text = first_name

  fn finish() {
    on.name(@name.trim())
    on.close()
  }

  <dialog.Dialog aria-label={title} on.close={on.close()}>
    <form on.submit={finish()}>
      <h2>{title}</h2>
      <label>
        "What’s being counted?"
        <input autofocus maxlength="80" placeholder="Flood insurance claims" value={edit @name}/>
      </label>
      <footer>
        <button type="button" on.click={on.close()}>"Cancel"</button>
        <button class="primary" disabled={@name.is_blank()}>{accept}</button>
      </footer>
    </form>
  </dialog.Dialog>
}
