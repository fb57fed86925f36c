// A decision's result brings other buttons under the finger, and nobody can know what a second
// press was meant for. So the spot that was pressed takes none for a while, whatever is drawn
// there.
import browser
import router
import runs
import widgets/dialog

const rest = 2s

// A finger doesn't land twice on one pixel, so a spot reaches this many beyond its button.
const margin = 12.0

// Where the button was when it was pressed, in the window and not on the page, which may scroll.
data Spot { button: Element, box: DOMRect }

var last_pressed: Spot? = none
var held: List<Spot> = []

task drop_second_presses { window.on_click(event => hear(event), capture: true) }

fn hear(event: MouseEvent) {
  target = event.target_element else return
  pressed = target.closest("button") else target
  if @held.any(spot => spot.is_hit(pressed, event)) {
    event.prevent_default()
    event.stop_immediate_propagation()
  } else {
    // It's measured now, since a dialog's button has gone by the time that its decision is sent.
    @last_pressed = Spot { button: pressed, box: pressed.get_bounding_client_rect() }
  }
}

fn Spot.is_hit(self, pressed: Element, event: MouseEvent) -> Bool {
  // A key's press has no point of its own.
  (x, y) = if event.detail == 0 { middle_of(pressed) } else { (event.client_x, event.client_y) }
  pressed == @button
    or (@box.left - margin <= x <= @box.right + margin
      and @box.top - margin <= y <= @box.bottom + margin)
}

fn middle_of(element: Element) -> (F64, F64) {
  box = element.get_bounding_client_rect()
  (box.left + box.width / 2.0, box.top + box.height / 2.0)
}

// Holds the spot that has just been pressed until the handler that calls this has ended, and for
// `rest` after that. So a second press can't get past a refusal either.
pub fn hold_spot() { hold(runs.current() else panic("a handler is a run")) }

// Asks before a decision, and holds the spot of a yes as `hold_spot` does.
pub fn confirm_and_hold(
  title: Str,
  detail: Str,
  accept: Str,
  decline: Str? = none,
  is_destructive: Bool = false,
) -> Bool {
  hold(none)  // The dialog's own buttons may be drawn where the one that opened it was.
  is_sure =
    await dialog.confirm(title, detail, accept, decline: decline, is_destructive: is_destructive)
  if is_sure { hold_spot() }
  is_sure
}

action hold(handler: runs.Run?) {
  overlap if running

  spot = @last_pressed else return
  @held.push(spot)
  if handler is some(run) { await run.wait() }
  await until router.shown_url() == router.url  // The result may be on another screen.
  _ = await Window.next_frame()
  await sleep(rest)
  @held.retain(other => other != spot)
}
