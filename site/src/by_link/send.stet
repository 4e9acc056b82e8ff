// The button that copies a link for the friend, whenever there's something to send.
import icons { Icon }
import widgets/toasts
import ../copier { Copier }
import ../rules/link { Link }
import ../sharing

pub view Send(link: Link) {
  var uncopied: Text? = none

  action copy_address() {
    skip if running

    address = sharing.address_of(link)
    @uncopied = if await Copier.write(address) is :copied { none } else { address }
    if @uncopied is none {
      toasts.show("Copied. Now send it to your friend.", kind: :success)
    }
  }

  <button class="primary" on.click={copy_address()}>
    <Icon name={icons.link}/>"Copy the link for {link.side().title}"
  </button>
  if @uncopied is some(address) {
    <div class="tile uncopied" role="alert">
      <p>"This browser wouldn't copy it. Send your friend this address:"</p>
      <code>{address}</code>
    </div>
  }
}
