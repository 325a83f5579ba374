// Handing an appeal to someone else, by link, file or paper, and taking in one of theirs.
import browser { window }
import icons { Icon }
import router
import uploads { FileButton }
import widgets/dialog { Dialog }
import widgets/toasts
import ../desk
import ../rules/appeal { Appeal }
import ../rules/exchange
import ../wording
import ./stage

const link_marker = "appeal="

var is_open = false

pub view Sharing() {
  // The appeal is in the fragment, which a browser never sends to the site's host.
  task open_link {
    restart on router.fragment()

    code = router.fragment().strip_prefix(link_marker) else return
    receive(
      exchange.from_link_code(code),
      "That link is damaged or cut short, so it couldn’t be opened.",
    )
    router.replace("#")
  }

  <button class="ghost" aria-label="Share" on.click={@is_open = true}>
    <Icon name={icons.share_2}/><span class="wide-only">"Share"</span>
  </button>
  if @is_open { <SharingDialog/> }
}

view SharingDialog() {
  <Dialog aria-label="Share" on.close={@is_open = false}>
    <h2>"Share " <i>{wording.case_name(desk.appeal)}</i></h2>
    <p>
      "Appeals are kept only in this browser. A link or a file holds a copy of this one, with every judge’s views."
    </p>
    <div class="row">
      <button class="primary" on.click={copy_link()}><Icon name={icons.link}/>"Copy a link"</button>
      <button on.click={download()}><Icon name={icons.download}/>"Save a file"</button>
      <button on.click={print()}><Icon name={icons.printer}/>"Print"</button>
    </div>
    <footer>
      <FileButton
        class="ghost"
        accept=".json"
        multiple={false}
        on.files={for file in value { open_file(file) }}
      >
        <Icon name={icons.folder_open}/>"Open a saved file"
      </FileButton>
      <button on.click={@is_open = false}>"Close"</button>
    </footer>
  </Dialog>
}

action copy_link() {
  skip if running

  (page, _) = router.url.cut('#')
  if await Clipboard.write(
    "{window.origin}{page}#{link_marker}{exchange.to_link_code(desk.appeal)}"
  ) {
    toasts.show("The link is copied.", kind: :success)
  } else {
    toasts.show("This browser wouldn’t copy the link. Save a file instead.", kind: :error)
  }
}

fn download() {
  Files.download(File([exchange.to_file(desk.appeal)], "{wording.case_name(desk.appeal)}.json"))
}

action print() {
  skip if running

  @is_open = false
  stage.show(:tally)
  await next_draw()
  Window.print()
}

action open_file(file: File) {
  queue if running

  text = await Files.read_text(file) else ""
  receive(exchange.from_file(text), "That file isn’t an appeal that was saved from this page.")
}

// An appeal that's already on the docket is opened, and not added again.
fn receive(arrived: Appeal?, complaint: Str) {
  appeal = arrived else return toasts.show(complaint, kind: :error)
  if desk.entries.first_where(entry => entry.appeal == appeal) is some(entry) {
    desk.open(entry.id)
  } else {
    desk.add(appeal)
    toasts.show("Added {wording.case_name(appeal)} to your appeals.", kind: :success)
  }

  @is_open = false
  stage.show(:tally)
}
