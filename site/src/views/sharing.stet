// The button that copies a made town's link, and shows it if the browser won't copy it.
import icons { Icon }
import widgets/dialog
import ../link { Copier }
import ../made_town { MadeTown }
import ../notice

pub view CopyLink(made: MadeTown, ...button) {
  var uncopied: Text? = none

  action copy_link() {
    skip if running

    address = link.link_to(made)
    if await Copier.write(address) == :copied {
      notice.show("The link is copied.", kind: :success)
    } else {
      @uncopied = address
    }
  }

  <button ... on.click={copy_link()}><Icon name={icons.link}/>"Copy link"</button>
  if @uncopied is some(address) {
    <dialog.Dialog aria-label="The town's link" on.close={@uncopied = none}>
      <label>
        "The link couldn't be copied, so here it is."
        <textarea readonly autofocus value={address}></textarea>
      </label>
      <button on.click={@uncopied = none}>"Done"</button>
    </dialog.Dialog>
  }
}
