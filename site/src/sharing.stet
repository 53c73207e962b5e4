// Sending a street as a link, and taking in one that arrives. The puzzle is in the link's fragment,
// which no server sees.
import browser
import router
import widgets/dialog
import ./notice
import ./rules/link { Rejection, Unready }
import ./streets
import ./workshop

const marker = "street="

var shared: Text? = none
var outcome = ""

table missing(why: Unready) -> Str {
  :never_dry   => "This street has to be kept dry first. Find a rig that does it, and let the rain come."
  :already_dry => "The present rig has to let the rain in, since your friend starts with it. Spoil it a little. Your best rig is safe."
}

table wrong(why: Rejection) -> Str {
  :unreadable    => "It can’t be read. Part of it may have been cut off."
  :beyond_limits => "Its street or one of its rigs breaks the limits."
  :starts_dry    => "Its street is dry already, so there’s nothing to solve."
  :wet_solution  => "Its solution doesn’t keep the street dry."
}

pub action share() {
  restart if running

  workshop.catch_up()
  if workshop.is_lost { return }
  code = link.write(workshop.draft else return) catch why {
    return notice.show("It isn’t ready to share", missing(why))
  }

  address = "{browser.window.origin}/#{marker}{code}"
  @shared = address
  @outcome = ""
  @outcome = if await Clipboard.write(address) {
    "The link is copied."
  } else {
    "This browser wouldn’t copy the link, so select it and copy it yourself."
  }
}

pub view ShareDialog() {
  if @shared is some(address) {
    <dialog.Dialog aria-label="Share this street" on.close={@shared = none}>
      <h2>"Share this street"</h2>
      <p>"The link holds the whole puzzle as it is now. Later edits won’t change it."</p>
      <label>"Link" <input readonly value={address}/></label>
      <p role="status">{@outcome}</p>
      <footer><button class="primary" on.click={@shared = none}>"Done"</button></footer>
    </dialog.Dialog>
  }
}

task open_links {
  restart on router.fragment()

  fragment = router.fragment()
  code = fragment.strip_prefix(marker) else return
  receive(code)

  // Otherwise a reload would add the street again after it had been deleted.
  router.replace("/")
}

fn receive(code: Str) {
  @shared = none
  notice.close()
  challenge = link.read(code) catch why {
    return notice.show("That link was refused", "{wrong(why)} Nothing has been changed.")
  }

  _ = streets.add(challenge.key(), :received(challenge))
}
