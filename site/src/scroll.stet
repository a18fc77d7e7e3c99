import icons { Icon }
import widgets/dialog

// A wide dialog with something to read in it.
pub view Scroll(title: Str, children: view(), on.close) {
  <dialog.Dialog class="scroll" aria-label={title} on.close={on.close()}>
    <header>
      <h2>{title}</h2>
      <button class="ghost icon" aria-label="Close" on.click={on.close()}>
        <Icon name={icons.x}/>
      </button>
    </header>
    children()
  </dialog.Dialog>
}
