// What she has to cook with, whichever party it is.
import ./fires { Fires }
import ./pantry { Pantry }
import ./pots { Pots }

pub view Kitchen() {
  <hgroup>
    <h1>"Your kitchen"</h1>
    <p>"The fires and pots that you own, and the measures that your market sells in."</p>
  </hgroup>
  <Fires/>
  <Pots/>
  <Pantry/>
}
