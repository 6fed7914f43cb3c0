import icons { Icon }
import widgets/dialog { ConfirmDialog, Dialog }
import ./board

// A dialog with a title and a button that closes it.
pub view Sheet(title: Str, children: view(), on.close) {
  <Dialog aria-label={title} on.close={on.close()} on.pointerup={board.note_press_in_dialog(event)}>
    <div class="leaf">
      <header>
        <h2>{title}</h2>
        <button class="ghost icon" aria-label="Close" on.click={on.close()}>
          <Icon name={icons.x}/>
        </button>
      </header>
      children()
    </div>
  </Dialog>
}

// Shows the questions that `dialog.confirm` asks.
pub view Questions() {
  <div on.pointerup={board.note_press_in_dialog(event)} style.display="contents">
    <ConfirmDialog/>
  </div>
}
