// Where the learner chooses how many corrections he wants on each message.
import ../../src/corrections

pub view UsualPicker(usual: Int) {
  <section class="stack">
    <h3>"Corrections per message"</h3>
    <div class="segmented" role="group" aria-label="Corrections per message">
      for count in 0..=5 {
        <button
          aria-pressed={count == usual}
          aria-label="{count} per message"
          on.click={await Server.corrections.set_usual(count)}
        >
          if count == 0 { "None" } else { "{count}" }
        </button>
      }
    </div>
    <p class="muted note">
      if usual == 0 {
        "Just chat for now. Your relatives' versions will keep."
      } else {
        "You'll never see more than {usual} on a message, unless you ask for more there."
      }
    </p>
  </section>
}
