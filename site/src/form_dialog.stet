import widgets/dialog

// A dialog with a form in it. A click outside doesn't close it, so that no typing is lost.
pub view FormDialog(title: Str, accept: Str, problem: Str?, children: view(), on.submit, on.close) {
  <dialog.AlertDialog aria-label={title} role="dialog" class="form-dialog" on.close={on.close()}>
    <form autocomplete="off" spellcheck="false" on.submit={on.submit()}>
      <h2>{title}</h2>
      children()
      if problem is some(text) { <p class="form-problem" role="alert">{text}</p> }
      <footer>
        <button type="button" on.click={on.close()}>"Cancel"</button>
        <button class="primary">{accept}</button>
      </footer>
    </form>
  </dialog.AlertDialog>
}
