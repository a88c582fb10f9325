// The dialogs that say why something couldn't be done.
import widgets/dialog
import ../rules/layout { Flaw, narrowest, widest }
import ../rules/shelf { Refusal, most_kept }

table reason_for(flaw: Flaw) -> Text {
  :malformed      => "The link is malformed. Some of it may have been lost on the way."
  :outside_widths => "Its creek is outside the widths, which go from {narrowest} to {widest} spots."
  :no_round_trip  => "Its creek has no round trip, so nobody could bring the lunchbox home."
}

pub view BadLink(flaw: Flaw, on.close) {
  <WhyNot title="That link can't be played" reason={reason_for(flaw)} on.close={on.close()}/>
}

pub table why_refused(refusal: Refusal) -> Text {
  :full              => "My creeks is full, at {most_kept}. Delete one to make room."
  :same_stones(name) => "You already have these stones, as “{name}”."
}

pub view NotKept(refusal: Refusal, on.close) {
  <WhyNot title="This creek can't be kept" reason={why_refused(refusal)} on.close={on.close()}/>
}

pub view NotSwapped(on.close) {
  <WhyNot
    title="These banks can't be swapped"
    reason="From the other bank this creek has no round trip, so nobody could bring the lunchbox home."
    on.close={on.close()}
  />
}

view WhyNot(title: Str, reason: Str, on.close) {
  <dialog.Dialog aria-label={title} aria-describedby="reason" on.close={on.close()}>
    <header><h2>{title}</h2></header>
    <p id="reason">{reason}</p>
    <footer><button class="primary" on.click={on.close()}>"Close"</button></footer>
  </dialog.Dialog>
}
