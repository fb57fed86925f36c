// The mark on a relative who is only pencilled in.
import icons { Icon }

pub view PencilMark(by: Text?) {
  name = by else return

  <span class="pencil-mark"><Icon name={icons.pencil}/>"Pencilled in by {name}"</span>
}
