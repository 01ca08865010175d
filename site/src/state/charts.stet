// Charts on their way in and out, as text, files and links.
import browser
import codec
import router
import widgets/dialog
import widgets/toasts
import ../rules/chart { Chart }
import ../rules/reading
import ../rules/writing
import ./playing
import ./setup

// A full chart is about 84 KB, so a file that's larger than this is something else.
const largest_file = 100_000

// Loads a chart, or returns false if the person would rather keep their own.
pub fn offer(offered: Chart) -> Bool {
  if not await may_replace_with(offered) { return false }
  load(offered)
  true
}

fn may_replace_with(offered: Chart) -> Bool {
  claim if result {
    setup.would_be_lost_to(offered) returned false or dialog.confirm returned true
  }

  if not setup.would_be_lost_to(offered) { return true }
  await dialog.confirm(
    "Load “{offered.title}”?",
    detail: "It will take the place of your own objects, roll and title.",
    accept: "Load it",
    decline: "Keep mine",
  )
}

fn load(loaded: Chart) {
  playing.damp_strings()
  setup.select(none)
  setup.change(it => it = loaded)
  count = loaded.preparation.things.size.with_noun("object", "objects")
  toasts.show("Loaded “{loaded.title}”, with {count}.")
}

pub fn text_in(file: File) -> Text? {
  if Files.size(file) > largest_file { return none }
  await Files.read_text(file)
}

pub fn download() {
  Files.download(File([writing.write(setup.current)], "{setup.current.title}.txt"))
}

pub action copy_link() {
  skip if running

  code = codec.base64_url(writing.write(setup.current))
  if await Clipboard.write("{window.location.origin}{window.location.pathname}#chart={code}.end") {
    toasts.show("Copied a link to this chart.")
  } else {
    toasts.show("This browser wouldn't copy the link. Save the chart instead.", kind: :warning)
  }
}

task follow_link {
  restart on router.url

  fragment = router.fragment()
  code = fragment.strip_prefix("chart=") else return
  if chart_in(code) is some(linked) {
    _ = await offer(linked)
  } else {
    toasts.show("That link's chart is damaged, so it wasn't loaded.", kind: :warning)
  }

  // Otherwise a reload would bring the chart back over any later work.
  router.replace("#")
}

// A link that has been cut short is refused, since the rows that are left might still be readable.
fn chart_in(code: Str) -> Chart? {
  bytes = try codec.from_base64(try code.strip_suffix(".end"))
  reading.parse(try bytes.utf8()) catch _ { return none }
}
