// The badge that says how an area stands against its cap.
import ./figures { mills }

pub view Standing(excess: Int) {
  if excess > 0 {
    <span class="badge danger">"{mills(excess)} over"</span>
  } else if excess == 0 {
    <span class="badge success">"At cap"</span>
  } else {
    <span class="badge">"{mills(-excess)} under"</span>
  }
}
