// Gives the page's notices, so that none comes and goes while it can't be seen.
import browser
import widgets/toasts { Kind }

// The words of the notices that may be showing, and will go by themselves.
var brief = Map<Text, Kind>()

// A notice that `stays`, or is given out of view, is there until it's dismissed.
pub action give(words: Text, kind: Kind = :info, stays: Bool = false) {
  overlap if running

  // Drawing the painting again can take longer than a notice lasts.
  await next_draw()
  if is_in_view() and not stays {
    toasts.show(words, kind: kind)
    @brief[words] = kind
  } else {
    toasts.show(words, kind: kind, duration: 0s)
  }
}

// Another window may cover the page without hiding it, and the full screen covers the notices.
fn is_in_view() -> Bool {
  Window.is_visible() and document.has_focus() and document.fullscreen_element is none
}

// Leaving can cause a notice before it hides the page, as a call does by taking a touch away.
task keep_for_coming_back {
  loop {
    await Window.wait_for(["visibilitychange", "blur", "fullscreenchange"])
    if not is_in_view() { keep_those_showing() }
  }
}

// A toast's time can't be changed, so each is swapped for one that stays. The oldest is last.
fn keep_those_showing() {
  for index, (words, _) in reverse Window.find(".toast span", "") {
    kind = @brief.get(words) else continue
    Window.click_match(".toast button", index)
    give(words, kind: kind, stays: true)
  }

  @brief.clear()
}
