// Keeps the setup in the page's address, so that it lasts through a reload and can be sent to a
// friend.
import browser
import icons { Icon }
import router
import widgets/toasts
import ./garage
import ./setup { Setup, first_setup }

live setup = Setup.of_bike(garage.bike)

var has_started = false
var in_address = first_setup

task set_up_from_address {
  code = router.query("bike") else first_setup.code()
  found = Setup.parse(code)
  if found is none {
    toasts.show("That link is damaged, so here's a new bike.", kind: :warning)
  }

  garage.set_up(found else first_setup)
  @has_started = true
}

// Browsers limit how often an address may change, so this rests after each time.
task follow_in_address {
  run while @has_started

  loop {
    write_address()
    await sleep(300ms)
    await until @setup != @in_address
  }
}

fn write_address() {
  @in_address = @setup
  if @setup == first_setup { router.replace("?") } else { router.replace("?bike={@setup.code()}") }
}

action copy_link() {
  skip if running

  write_address()
  if await Clipboard.write(window.location.href) {
    toasts.show("Copied a link to these spokes and cards.", kind: :success)
  } else {
    toasts.show(
      "This browser wouldn't copy it, but the link is in the address bar.",
      kind: :warning,
    )
  }
}

pub view ShareButton() {
  <button class="ghost" on.click={copy_link()}>
    <Icon name={icons.link}/><span class="button-words">"Copy link"</span>
  </button>
  <toasts.ToastList/>
}
