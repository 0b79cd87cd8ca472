// What she has to cook with, whichever party it is.
import ./pantry { Pantry }
import ./pots { Pots }

pub view Kitchen() {
  <hgroup>
    <h1>"Your kitchen"</h1>
    <p>"The pots that you own, and the measures that your market sells in."</p>
  </hgroup>
  <Pots/>
  <Pantry/>
}
