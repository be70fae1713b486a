// A swipe's finding, and what it used to be.
import ../../src/swipe_list { NamedFinding, ShownSwipe }

pub view SwipeFinding(swipe: ShownSwipe) {
  <div class="lines">
    <strong class.danger={swipe.finding.found is :lost}>{describe(swipe.finding)}</strong>
    if swipe.was is some(was) { <small class="muted">"Was: {describe(was)}"</small> }
  </div>
}

fn describe(finding: NamedFinding) -> Text {
  who = finding.worker?.label() else "nobody"
  match finding.found {
    :held(_) => "With {who}"
    :uncleared(_) => "Returned by {who}, and not cleared"
    :lost => "Lost"
    :at_desk => "At the desk"
  }
}
